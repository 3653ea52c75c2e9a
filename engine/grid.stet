// The policy's value at each fund level, and the vector code that moves it back in time.
//
// The levels are cut into eight runs, one for each lane, so level `lane * rows + row` is kept in
// that lane of that row. A row's neighbors are then simply the rows before and after it. A pass
// loads each row once and works in place, and only has to shift lanes at its two ends.

import ./steps { Steps, Weights }

const lanes = 8
pub const min_levels = 4 * lanes

type Row = [F64; lanes]

// What leaving pays: a share of the fund, or a fixed floor if that's more.
pub data Payout { share: F64, floor: F64 }

pub inline fn Payout.amount(self, fund: F64) -> F64 { larger(@share * fund, @floor) }

// Unlike `max`, this has no rule for NaNs, so it takes one instruction.
inline fn larger(a: F64, b: F64) -> F64 {
  if a > b { a } else { b }
}

// A level's fund is its multiple times the fund at the center, which changes from date to date.
pub type Grid { values: List<Row>, multiples: List<Row> }
  where values.size == multiples.size and values.size >= min_levels / lanes

// Rounds a number of levels up to one that fills whole rows.
pub fn whole_rows(levels: u32) -> Size { Int(levels).round_up(lanes) }

// Every value starts at 0. `spacing` is the logarithm of the ratio between neighboring funds.
pub fn Grid.new(levels: Size, spacing: F64) -> Grid {
  require levels >= min_levels, levels % lanes == 0

  rows = levels / lanes
  var multiples = List.filled(rows, [0.0; lanes])
  for row in 0..rows {
    for lane in 0..lanes {
      multiples[row][lane] = (F64(lane * rows + row - levels / 2) * spacing).exp()
    }
  }

  Grid { values: List.filled(rows, [0.0; lanes]), multiples }
}

pub fn Grid.levels(self) -> Int { @values.size * lanes }

// The level whose multiple is exactly 1.
pub fn Grid.center(self) -> Int { @levels() / 2 }

pub fn Grid.value(self, level: Int) -> F64 {
  require 0 <= level < @levels()

  @values[level % @values.size][level / @values.size]
}

pub fn Grid.multiple(self, level: Int) -> F64 {
  require 0 <= level < @levels()

  @multiples[level % @values.size][level / @values.size]
}

// Raises each value that's below the payout for its fund.
pub simd fn Grid.raise_to(edit self, payout: Payout, center_fund: F64) {
  claim every level in 0..@levels() {
    not @value(level) < payout.amount(center_fund * @multiple(level))
  }

  for row in 0..@values.size {
    invariant every done in 0..row {
      every lane in 0..lanes {
        not @values[done][lane] < payout.amount(center_fund * @multiples[done][lane])
      }
    }

    multiples = load(@multiples[row])
    var values = load(@values[row])
    for lane in 0..lanes {
      values[lane] = larger(values[lane], payout.amount(center_fund * multiples[lane]))
    }

    @values[row] = values
  }
}

// Takes the steps backward, and multiplies by `discount` once for each pair of them. The lowest and
// highest levels are only discounted, which is exact wherever value is linear in the fund.
pub simd fn Grid.step_back(edit self, steps: Steps, discount: F64) {
  // The first step of a pair is divided by its middle weight, which saves it a multiplication. The
  // second step makes up for that.
  Weights { down, stay, up } = steps.weights
  first = Ratios { down: down / stay, up: up / stay }
  scale = stay * discount
  second = Weights { down: down * scale, stay: stay * scale, up: up * scale }
  edge_scale = 1.0 / stay

  edit rows = @values
  last = rows.size - 1
  var lowest = rows[0][0], highest = rows[last][lanes - 1]
  for _ in 0..steps.pairs {
    // The ends wrap around to each other, so what they need is read before it's overwritten. Names
    // that begin with `half` are for values after the first step.
    bottom = load(rows[0])
    top = load(rows[last])
    next = load(rows[1])
    half_bottom = with_lowest(first.mix(from_lane_below(top), bottom, next), lowest * edge_scale)
    half_top = with_highest(
      first.mix(load(rows[last - 1]), top, from_lane_above(bottom)),
      highest * edge_scale,
    )

    lowest *= discount
    highest *= discount

    var behind = next, here = load(rows[2])
    var half_behind = half_bottom, half_here = first.mix(bottom, next, here)
    rows[0] = with_lowest(mix(second, from_lane_below(half_top), half_behind, half_here), lowest)
    for row in 3..rows.size {
      ahead = load(rows[row])
      half_ahead = first.mix(behind, here, ahead)
      rows[row - 2] = mix(second, half_behind, half_here, half_ahead)
      behind = here
      here = ahead
      half_behind = half_here
      half_here = half_ahead
    }

    rows[last - 1] = mix(second, half_behind, half_here, half_top)
    rows[last] =
      with_highest(mix(second, half_here, half_top, from_lane_above(half_bottom)), highest)
  }
}

// Weights whose middle one is 1.
type Ratios { down: F64, up: F64 }

inline fn Ratios.mix(self, below: Row, middle: Row, above: Row) -> Row {
  var out = [0.0; lanes]
  for k in 0..lanes {
    out[k] = @up.mul_add(above[k], @down.mul_add(below[k], middle[k]))
  }

  out
}

inline fn mix(weights: Weights, below: Row, middle: Row, above: Row) -> Row {
  Weights { down, stay, up } = weights
  var out = [0.0; lanes]
  for k in 0..lanes {
    out[k] = up.mul_add(above[k], down.mul_add(below[k], stay * middle[k]))
  }

  out
}

// Copying lane by lane keeps the row in registers. With AVX2, a plain copy goes through the stack.
inline fn load(row: Row) -> Row {
  var out = [0.0; lanes]
  for k in 0..lanes { out[k] = row[k] }
  out
}

// In these two, the lane that wraps around only feeds an edge level, which is then replaced.
inline fn from_lane_below(r: Row) -> Row { [r[7], r[0], r[1], r[2], r[3], r[4], r[5], r[6]] }
inline fn from_lane_above(r: Row) -> Row { [r[1], r[2], r[3], r[4], r[5], r[6], r[7], r[0]] }

inline fn with_lowest(row: Row, value: F64) -> Row {
  var out = [0.0; lanes]
  for k in 0..lanes {
    out[k] = if k == 0 { value } else { row[k] }
  }

  out
}

inline fn with_highest(row: Row, value: F64) -> Row {
  var out = [0.0; lanes]
  for k in 0..lanes {
    out[k] = if k == lanes - 1 { value } else { row[k] }
  }

  out
}
