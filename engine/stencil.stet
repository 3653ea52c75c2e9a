// The form of a step that the vector code takes, and why it's as good as a plain one.

part proofs/stencil

import ./steps { Weights }

// A step's weights, divided by the middle one, which saves the step a multiplication. Multiplying
// by `shrink` makes up for that in a pair of steps.
pub type Stencil {
  pub readonly down: F64,
  pub readonly up: F64,
  pub readonly shrink: F64,
  pub readonly weights: ProofOnly<Weights>,
}
  claim @weights.is_stable()
  claim identical(@down, @weights.down / @weights.stay)
    and identical(@up, @weights.up / @weights.stay)
  claim identical(@shrink, @weights.stay * @weights.stay)

pub fn Stencil.new(weights: Weights) -> Stencil {
  proved require weights.is_stable()

  claim identical(result.weights, weights)

  Weights { down, stay, up } = weights
  Stencil { down: down / stay, up: up / stay, shrink: stay * stay, weights: proof_only(weights) }
}

// The values after one step, before they're shrunk. An edge level is its own only neighbor.
pub spec fn Stencil.step(self, values: [F64]) -> [F64] {
  claim result.size == values.size

  range_list(0, values.size).map(level => @step_at(values, level))
}

pub spec fn Stencil.step_at(self, values: [F64], level: Int) -> F64 {
  require 0 <= level < values.size

  below = values[max(level - 1, 0)]
  above = values[min(level + 1, values.size - 1)]
  if level == 0 { return mix(@down + @up, 0.0, below, values[level], above) }
  if level == values.size - 1 { return mix(0.0, @down + @up, below, values[level], above) }
  mix(@down, @up, below, values[level], above)
}

spec fn mix(down: F64, up: F64, below: F64, middle: F64, above: F64) -> F64 {
  up.mul_add(above, down.mul_add(below, middle))
}

// The values after some plain steps, in which each but the two edges becomes an average of three.
pub spec fn plain_steps(weights: Weights, values: [F64], count: Int) -> [F64] {
  claim result.size == values.size

  if count <= 0 { return values }
  before = plain_steps(weights, values, count - 1)
  range_list(0, before.size).map(level => plain_step_at(weights, before, level))
}

spec fn plain_step_at(weights: Weights, values: [F64], level: Int) -> F64 {
  require 0 <= level < values.size

  if level == 0 or level == values.size - 1 { return values[level] }
  weights.down * values[level - 1] + weights.stay * values[level] + weights.up * values[level + 1]
}

// The most pairs of steps that may be taken before the values are shrunk. They grow by less than
// 1e39 in that many, which keeps any real amount within the range where rounding can be followed.
pub const max_run = 64

// No value is negative or above `top`. The prover only follows rounding for a moderate `top`.
pub spec fn are_under(values: [F64], top: F64) -> Bool {
  1e-10 <= top <= 1e18 and every value in values { 0.0 <= value <= top }
}

// If the values at the start were under some amount, then these, times `scale`, are what that many
// plain steps would have made of them. Each step may add an error of 1e-13 of that amount.
pub spec fn Stencil.keeps_up(self, start: [F64], count: Int, values: [F64], scale: F64) -> Bool {
  every top: F64 {
    if are_under(start, top) {
      tracks(values, scale, plain_steps(@weights, start, count), top, count)
    }
  }
}

spec fn tracks(values: [F64], scale: F64, plain: [F64], top: F64, count: Int) -> Bool {
  values.size == plain.size and every level in 0..values.size {
    is_tracking(values[level], scale, plain[level], top, 1e-13 * F64(count) * top)
  }
}

// The value is close to the plain one, and neither is negative or anywhere near overflowing.
spec fn is_tracking(value: F64, scale: F64, plain: F64, top: F64, error: F64) -> Bool {
  0.0 <= value <= 1e58 and 0.0 <= plain <= top + error and (value * scale - plain).abs() <= error
}
