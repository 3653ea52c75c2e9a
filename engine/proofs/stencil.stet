// Follows the rounding errors through a run of steps.

part of stencil

// Each pair of steps leaves at least about a quarter of the scale.
pub spec fn least_scale(pairs: Int) -> F64 {
  claim 0.0 <= result <= 1.0

  if pairs <= 0 { 1.0 } else { least_scale(pairs - 1) * 0.249 }
}

proof fn scale_stays_in_range(pairs: Int) {
  require 0 <= pairs < max_run
  decreases max_run - pairs

  claim least_scale(pairs) >= 5e-39

  if pairs < max_run - 1 { scale_stays_in_range(pairs + 1) }
}

pub proof fn start_keeps_up(stencil: Stencil, start: [F64]) {
  claim stencil.keeps_up(start, 0, start, 1.0)
}

// A pair of the stencil's steps keeps up with two plain ones, if the scale is shrunk once.
pub proof fn pair_keeps_up(stencil: Stencil, start: [F64], pairs: Int, values: [F64], scale: F64) {
  require 0 <= pairs < max_run, least_scale(pairs) <= scale <= 1.0
  require stencil.keeps_up(start, 2 * pairs, values, scale)

  spec after = scale * stencil.shrink
  claim least_scale(pairs + 1) <= after <= 1.0
  claim stencil.keeps_up(start, 2 * pairs + 2, stencil.step(stencil.step(values)), after)

  scale_stays_in_range(pairs)
  halfway = scale * stencil.weights.stay
  prove is_shrunk(stencil.weights, scale, halfway) and is_shrunk(stencil.weights, halfway, after)
  prove every top: F64 {
    if are_under(start, top) {
      tracks(
        stencil.step(stencil.step(values)),
        after,
        plain_steps(stencil.weights, start, 2 * pairs + 2),
        top,
        2 * pairs + 2,
      )
    }
  } by {
    step_keeps_track(stencil, values, scale, halfway, start, top, 2 * pairs)
    step_keeps_track(stencil, stencil.step(values), halfway, after, start, top, 2 * pairs + 1)
  }
}

pub proof fn shrinking_keeps_up(
  stencil: Stencil,
  start: [F64],
  count: Int,
  values: [F64],
  scale: F64,
  shrunk: [F64],
) {
  require 0 <= count <= 2 * max_run,
    0.0 <= scale <= 1.0,
    stencil.keeps_up(start, count, values, scale)
  require shrunk.size == values.size
  require every level in 0..values.size { identical(shrunk[level], values[level] * scale) }

  claim stencil.keeps_up(start, count, shrunk, 1.0)
}

// `after` is the scale `before`, shrunk for one step.
spec fn is_shrunk(weights: Weights, before: F64, after: F64) -> Bool {
  1e-39 <= before <= 1.0
    and 1e-39 <= after <= 1.0
    and (after - before * weights.stay).abs() <= 1e-15 * before
}

proof fn step_keeps_track(
  stencil: Stencil,
  values: [F64],
  before: F64,
  after: F64,
  start: [F64],
  top: F64,
  count: Int,
) {
  require 0 <= count < 2 * max_run, 1e-10 <= top <= 1e18, is_shrunk(stencil.weights, before, after)
  require tracks(values, before, plain_steps(stencil.weights, start, count), top, count)

  claim tracks(
    stencil.step(values),
    after,
    plain_steps(stencil.weights, start, count + 1),
    top,
    count + 1,
  )

  plain = plain_steps(stencil.weights, start, count)
  error = 1e-13 * F64(count) * top
  next_error = 1e-13 * F64(count + 1) * top
  prove may_grow(top, error, next_error)
  prove every level in 0..values.size {
    is_tracking(
      stencil.step_at(values, level),
      after,
      plain_step_at(stencil.weights, plain, level),
      top,
      next_error,
    )
  } by {
    below = max(level - 1, 0)
    above = min(level + 1, values.size - 1)
    if level == 0 or level == values.size - 1 {
      edge_keeps_track(
        stencil.weights,
        values[level],
        values[if level == 0 { above } else { below }],
        plain[level],
        before,
        after,
        top,
        error,
        next_error,
      )
    } else {
      inner_keeps_track(
        stencil.weights,
        Three { below: values[below], middle: values[level], above: values[above] },
        Three { below: plain[below], middle: plain[level], above: plain[above] },
        before,
        after,
        top,
        error,
        next_error,
      )
    }
  }
}

// There's room for one more step's rounding between the two errors.
spec fn may_grow(top: F64, error: F64, next_error: F64) -> Bool {
  1e-10 <= top <= 1e18
    and 0.0 <= error <= 1e-9 * top
    and error + 9e-14 * top <= next_error <= 1e-9 * top
}

data Three { below: F64, middle: F64, above: F64 }

spec fn Three.average(self, weights: Weights) -> F64 {
  weights.down * @below + weights.stay * @middle + weights.up * @above
}

spec fn Three.is_under(self, top: F64) -> Bool {
  0.0 <= @below <= top and 0.0 <= @middle <= top and 0.0 <= @above <= top
}

spec fn Three.times(self, scale: F64) -> Three {
  Three { below: @below * scale, middle: @middle * scale, above: @above * scale }
}

spec fn Three.mixed(self, weights: Weights) -> F64 {
  mix(weights.down / weights.stay, weights.up / weights.stay, @below, @middle, @above)
}

proof fn inner_keeps_track(
  weights: Weights,
  values: Three,
  plain: Three,
  before: F64,
  after: F64,
  top: F64,
  error: F64,
  next_error: F64,
) {
  require weights.is_stable(), is_shrunk(weights, before, after), may_grow(top, error, next_error)
  require is_tracking(values.below, before, plain.below, top, error)
  require is_tracking(values.middle, before, plain.middle, top, error)
  require is_tracking(values.above, before, plain.above, top, error)

  claim is_tracking(values.mixed(weights), after, plain.average(weights), top, next_error)

  prove weights.down <= 0.51 and weights.up <= 0.51
  prove values.times(before).is_under(1.1 * top) and plain.is_under(1.1 * top)

  shrinking_gives_the_average(weights, values, before, after, top)
  averages_stay_close(weights, values.times(before), plain, top, error)
  average_stays_under(weights, plain, top + error)
  prove 0.0 <= values.mixed(weights) <= 4e58
  sum_keeps_track(
    values.mixed(weights),
    after,
    values.times(before).average(weights),
    plain.average(weights),
    top,
    error,
    next_error,
  )
}

proof fn sum_keeps_track(
  value: F64,
  scale: F64,
  between: F64,
  plain: F64,
  top: F64,
  error: F64,
  next_error: F64,
) {
  require may_grow(top, error, next_error),
    0.0 <= value <= 4e58,
    1e-39 <= scale <= 1.0,
    0.0 <= between <= 1e19
  require 0.0 <= plain <= (top + error) + 2e-14 * (top + error)
  require (value * scale - between).abs() <= 4e-14 * top,
    (between - plain).abs() <= error + 2e-14 * top

  claim is_tracking(value, scale, plain, top, next_error)

  prove value * scale <= 2e18
}

proof fn shrinking_gives_the_average(
  weights: Weights,
  values: Three,
  before: F64,
  after: F64,
  top: F64,
) {
  require weights.is_stable(),
    weights.down <= 0.51,
    weights.up <= 0.51,
    is_shrunk(weights, before, after)
  require 1e-10 <= top <= 1e18, values.is_under(1e58), values.times(before).is_under(1.1 * top)

  claim (values.mixed(weights) * after - values.times(before).average(weights)).abs() <= 4e-14 * top
}

proof fn averages_stay_close(weights: Weights, a: Three, b: Three, top: F64, error: F64) {
  require weights.is_stable(), weights.down <= 0.51, weights.up <= 0.51
  require 1e-10 <= top <= 1e18,
    0.0 <= error <= 1e-9 * top,
    a.is_under(1.1 * top),
    b.is_under(1.1 * top)
  require (a.below - b.below).abs() <= error,
    (a.middle - b.middle).abs() <= error,
    (a.above - b.above).abs() <= error

  claim (a.average(weights) - b.average(weights)).abs() <= error + 2e-14 * top

  prove (weights.down * a.below - weights.down * b.below).abs()
    <= weights.down * error + 1e-15 * top
  prove (weights.stay * a.middle - weights.stay * b.middle).abs()
    <= weights.stay * error + 1e-15 * top
  prove (weights.up * a.above - weights.up * b.above).abs() <= weights.up * error + 1e-15 * top
  prove weights.down * error + weights.stay * error + weights.up * error <= error + 1e-15 * top
}

proof fn average_stays_under(weights: Weights, values: Three, top: F64) {
  require weights.is_stable(), weights.down <= 0.51, weights.up <= 0.51
  require 1e-10 <= top <= 2e18, values.is_under(top)

  claim 0.0 <= values.average(weights) <= top + 2e-14 * top
}

proof fn edge_keeps_track(
  weights: Weights,
  value: F64,
  neighbor: F64,
  plain: F64,
  before: F64,
  after: F64,
  top: F64,
  error: F64,
  next_error: F64,
) {
  require weights.is_stable(), is_shrunk(weights, before, after), may_grow(top, error, next_error)
  require is_tracking(value, before, plain, top, error), 0.0 <= neighbor <= 1e58

  spec both = weights.down / weights.stay + weights.up / weights.stay
  claim is_tracking(mix(both, 0.0, value, value, neighbor), after, plain, top, next_error)
  claim is_tracking(mix(0.0, both, neighbor, value, value), after, plain, top, next_error)

  prove weights.down <= 0.51 and weights.up <= 0.51
  prove value * before <= 1.1 * top
  prove (mix(both, 0.0, value, value, neighbor) * after - value * before).abs() <= 4e-14 * top
  prove (mix(0.0, both, neighbor, value, value) * after - value * before).abs() <= 4e-14 * top
  sum_keeps_track(
    mix(both, 0.0, value, value, neighbor),
    after,
    value * before,
    plain,
    top,
    error,
    next_error,
  )
  sum_keeps_track(
    mix(0.0, both, neighbor, value, value),
    after,
    value * before,
    plain,
    top,
    error,
    next_error,
  )
}
