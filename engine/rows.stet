// A stretch of levels that's laid out for vector code, and the code that moves it back in time.
//
// The levels are cut into eight runs, one for each lane, so level `lane * rows + row` is kept in
// that lane of that row. A row's neighbors are then simply the rows before and after it. A pass
// loads each row once and works in place, and only has to shift lanes at its two ends.

part proofs/rows

import ./floats { larger }
import ./line { Line }
import ./payout { Payout }
import ./split { Split }
import ./stencil {
  Stencil, least_scale, max_run, pair_keeps_up, shrinking_keeps_up, start_keeps_up,
}

pub const lanes = 8
pub const min_rows = 4

type Row = [F64; lanes]

pub type Rows { values: List<Row>, multiples: List<Row> }
  where values.size == multiples.size and values.size >= min_rows

// There's room to lay out `most` levels without allocating again.
pub fn Rows.new(values: [F64], multiples: [F64], most: Size) -> Rows {
  require values.size == multiples.size, values.size >= min_rows * lanes, values.size % lanes == 0

  claim result.holds(values, multiples)

  var rows = Rows { values: blank(most), multiples: blank(most) }
  rows.lay_out(values, multiples)
  rows
}

fn blank(most: Size) -> List<Row> {
  claim result.size == min_rows

  var rows = List<Row>()
  rows.reserve_exact(most / lanes)
  rows.grow_by(min_rows, [0.0; lanes])
  rows
}

pub inline fn Rows.levels(self) -> Int { @values.size * lanes }

pub inline fn Rows.value(self, level: Int) -> F64 {
  require 0 <= level < @levels()

  @values[level % @values.size][level / @values.size]
}

pub spec fn Rows.multiple(self, level: Int) -> F64 {
  require 0 <= level < @levels()

  @multiples[level % @values.size][level / @values.size]
}

// The rows' values, in the order of their levels.
spec fn in_order(rows: [Row]) -> [F64] {
  claim result.size == rows.size * lanes

  range_list(0, rows.size * lanes).map(level => rows[level % rows.size][level / rows.size])
}

// Each level has the value and the multiple at its own position in these lists.
pub spec fn Rows.holds(self, values: [F64], multiples: [F64]) -> Bool {
  @levels() == values.size and @levels() == multiples.size and every level in 0..@levels() {
    identical(@value(level), values[level]) and identical(@multiple(level), multiples[level])
  }
}

pub spec fn Rows.has_multiples_of(self, other: Rows) -> Bool {
  identical(@multiples, other.multiples)
}

// Replaces all of the levels with these.
pub simd fn Rows.lay_out(edit self, values: [F64], multiples: [F64]) {
  require values.size == multiples.size, values.size >= min_rows * lanes, values.size % lanes == 0

  claim @holds(values, multiples)

  deal(values, edit @values)
  deal(multiples, edit @multiples)
}

// The first `done` rows hold the same numbers as `levels` does.
spec fn matches(rows: [Row], levels: [F64], done: Int) -> Bool {
  levels.size == rows.size * lanes and every row in 0..min(done, rows.size) {
    every lane in 0..lanes { identical(rows[row][lane], levels[lane * rows.size + row]) }
  }
}

inline fn deal(levels: [F64], edit rows: List<Row>) {
  proved require levels.size >= min_rows * lanes, levels.size % lanes == 0

  claim matches(rows, levels, rows.size)

  count = levels.size / lanes
  rows.truncate(count)
  rows.grow_to(count, [0.0; lanes])

  // The last block may overlap the one before it.
  for next in 0..count by block {
    // An overlap only writes the same numbers again.
    invariant matches(rows, levels, next)

    first = min(next, count - block)
    var runs = [[0.0; lanes]; block]
    for i in 0..block {
      low = levels[i * count + first..][..block]
      high = levels[(i + block) * count + first..][..block]
      runs[i] = [low[0], low[1], low[2], low[3], high[0], high[1], high[2], high[3]]
    }

    turned = transpose_halves(runs)
    for i in 0..block { rows[first + i] = turned[i] }
  }
}

// Writes the values in the order of their levels.
pub simd fn Rows.write_values(self, edit out: [F64]) {
  require out.size == @levels()

  claim every level in 0..@levels() { identical(out[level], @value(level)) }

  count = @values.size
  for next in 0..count by block {
    invariant matches(@values, out, next)

    first = min(next, count - block)
    var rows = [[0.0; lanes]; block]
    for i in 0..block { rows[i] = load(@values[first + i]) }
    runs = transpose_halves(rows)
    for i in 0..block {
      edit low = out[i * count + first..][..block]
      for k in 0..block { low[k] = runs[i][k] }
      edit high = out[(i + block) * count + first..][..block]
      for k in 0..block { high[k] = runs[i][k + block] }
    }
  }
}

// Levels are laid out four rows at a time.
const block = lanes / 2

// Transposes the 4 by 4 square in the rows' lower halves, and the one in their upper halves.
inline fn transpose_halves(rows: [Row; block]) -> [Row; block] {
  (a, b) = (even_lanes(rows[0], rows[1]), odd_lanes(rows[0], rows[1]))
  (c, d) = (even_lanes(rows[2], rows[3]), odd_lanes(rows[2], rows[3]))
  [even_pairs(a, c), even_pairs(b, d), odd_pairs(a, c), odd_pairs(b, d)]
}

inline fn even_lanes(a: Row, b: Row) -> Row { [a[0], b[0], a[2], b[2], a[4], b[4], a[6], b[6]] }
inline fn odd_lanes(a: Row, b: Row) -> Row { [a[1], b[1], a[3], b[3], a[5], b[5], a[7], b[7]] }
inline fn even_pairs(a: Row, b: Row) -> Row { [a[0], a[1], b[0], b[1], a[4], a[5], b[4], b[5]] }
inline fn odd_pairs(a: Row, b: Row) -> Row { [a[2], a[3], b[2], b[3], a[6], a[7], b[6], b[7]] }

// Raises each value that's below the payout for its multiple.
pub simd fn Rows.raise_to(edit self, payout: Payout) {
  claim @has_multiples_of(old self)
  claim every level in 0..@levels() {
    identical(@value(level), larger((old self).value(level), payout.amount(@multiple(level))))
  }

  for row in 0..@values.size {
    invariant every done in 0..row {
      every lane in 0..lanes {
        identical(
          @values[done][lane],
          larger((old @values)[done][lane], payout.amount(@multiples[done][lane])),
        )
      }
    }

    multiples = load(@multiples[row])
    var values = load(@values[row])
    for lane in 0..lanes {
      values[lane] = larger(values[lane], payout.amount(multiples[lane]))
    }

    @values[row] = values
  }
}

// Pays some of the holders at each level the payout for its multiple.
pub simd fn Rows.blend_with(edit self, payout: Payout, split: Split) {
  claim @has_multiples_of(old self)
  claim every level in 0..@levels() {
    identical(@value(level), split.blend((old self).value(level), payout.amount(@multiple(level))))
  }

  for row in 0..@values.size {
    invariant every done in 0..row {
      every lane in 0..lanes {
        identical(
          @values[done][lane],
          split.blend((old @values)[done][lane], payout.amount(@multiples[done][lane])),
        )
      }
    }

    multiples = load(@multiples[row])
    var values = load(@values[row])
    for lane in 0..lanes {
      values[lane] = split.blend(values[lane], payout.amount(multiples[lane]))
    }

    @values[row] = values
  }
}

spec fn Rows.is_beaten(self, level: Int, line: Line, margin: F64) -> Bool {
  require 0 <= level < @levels()

  line.gain(@multiple(level), @value(level), margin) > 0.0
}

// Returns the lowest and highest levels whose values the line beats by more than the margin.
pub simd fn Rows.beaten_by(self, line: Line, margin: F64) -> (Int, Int)? {
  claim if result is some((lowest, highest)) {
    0 <= lowest <= highest < @levels()
      and @is_beaten(lowest, line, margin)
      and @is_beaten(highest, line, margin)
  }

  claim every level in 0..@levels() {
    if @is_beaten(level, line, margin) {
      result is some((lowest, highest)) and lowest <= level <= highest
    }
  }

  count = @values.size
  var first_rows = [count; lanes], last_rows = [-1; lanes]
  for row in 0..count {
    invariant every lane in 0..lanes {
      if last_rows[lane] < 0 {
        first_rows[lane] == count
      } else {
        0 <= first_rows[lane] <= last_rows[lane] < row
          and line.gain(@multiples[first_rows[lane]][lane], @values[first_rows[lane]][lane], margin)
            > 0.0
          and line.gain(@multiples[last_rows[lane]][lane], @values[last_rows[lane]][lane], margin)
            > 0.0
      }
    }

    invariant every done in 0..row {
      every lane in 0..lanes {
        if line.gain(@multiples[done][lane], @values[done][lane], margin) > 0.0 {
          first_rows[lane] <= done <= last_rows[lane]
        }
      }
    }

    multiples = load(@multiples[row])
    values = load(@values[row])
    for lane in 0..lanes {
      wins = line.gain(multiples[lane], values[lane], margin) > 0.0
      first_rows[lane] = min(first_rows[lane], if wins { row } else { count })
      last_rows[lane] = if wins { row } else { last_rows[lane] }
    }
  }

  low_lane = try last_rows.find_where(row => row >= 0)
  high_lane = try last_rows.find_last_where(row => row >= 0)
  (low_lane * count + first_rows[low_lane], high_lane * count + last_rows[high_lane])
}

// Takes pairs of steps backward. The lowest and highest levels keep their values, which is exact
// wherever value is linear in the fund.
//
// Only the last pair shrinks the values. Until then they may grow 4 times with each pair, and a
// float has to hold them. The claim shows that it does, for values up to 1e18.
pub simd fn Rows.step_back(edit self, stencil: Stencil, pairs: Int) {
  require pairs >= 1
  proved require pairs <= max_run

  spec start = in_order(old @values)
  claim stencil.keeps_up(start, 2 * pairs, in_order(@values), 1.0)
  claim @has_multiples_of(old self)

  pass = Pass.new(stencil)
  var scale = stencil.shrink
  spec var scale_so_far = 1.0
  edit rows = @values
  proof start_keeps_up(stencil, start)
  for pair in 1..pairs {
    // If they were shrunk now, the values would be those of the plain steps so far.
    invariant stencil.keeps_up(start, 2 * (pair - 1), in_order(rows), scale_so_far)
    invariant least_scale(pair - 1) <= scale_so_far <= 1.0
      and identical(scale, scale_so_far * stencil.shrink)

    spec before = in_order(rows)
    pass.step_twice(edit rows, row => row)
    proof rows_give_their_levels(rows, stencil.step(stencil.step(before)))
    proof pair_keeps_up(stencil, start, pair - 1, before, scale_so_far)
    spec scale_so_far = scale
    scale *= stencil.shrink
  }

  spec unshrunk = stencil.step(stencil.step(in_order(rows)))
  proof pair_keeps_up(stencil, start, pairs - 1, in_order(rows), scale_so_far)
  pass.step_twice(edit rows, row => times(row, scale))
  proof rows_give_their_levels_times(rows, unshrunk, scale)
  proof shrinking_keeps_up(stencil, start, 2 * pairs, unshrunk, scale, in_order(rows))
}

// For each lane, the weights of the neighbors when the middle one is 1.
type Ratios { down: Row, up: Row }

// The first and last rows each hold an edge level, which is given itself as its only neighbor.
type Pass { first: Ratios, inner: Ratios, last: Ratios, stencil: ProofOnly<Stencil> }

inline fn Pass.new(stencil: Stencil) -> Pass {
  Stencil { down, up, .. } = stencil
  inner = Ratios { down: [down; lanes], up: [up; lanes] }
  Pass {
    first: Ratios { down: with_lowest(inner.down, down + up), up: with_lowest(inner.up, 0.0) },
    inner,
    last: Ratios { down: with_highest(inner.down, 0.0), up: with_highest(inner.up, down + up) },
    stencil: proof_only(stencil),
  }
}

// Names that begin with `half` are for values after the first step.
inline fn Pass.step_twice(self, edit rows: [Row], finish: pure fn(Row) -> Row) {
  require rows.size >= min_rows
  proved require identical(self, Pass.new(@stencil))

  spec levels = in_order(old rows)
  spec half = @stencil.step(levels)
  spec whole = @stencil.step(half)
  claim every row in 0..rows.size { identical(rows[row], finish(row_of(whole, row))) }

  proof rows_hold_their_levels(rows)
  proof rows_mix_to_a_step(@stencil, levels)
  proof rows_mix_to_a_step(@stencil, half)

  // The ends wrap around to each other, so what they need is read before it's overwritten.
  last = rows.size - 1
  bottom = load(rows[0])
  top = load(rows[last])
  next = load(rows[1])
  half_bottom = @first.mix(below_first(bottom, top), bottom, next)
  half_top = @last.mix(load(rows[last - 1]), top, above_last(bottom, top))

  here = load(rows[2])
  half_here = @inner.mix(bottom, next, here)
  rows[0] = finish(@first.mix(below_first(half_bottom, half_top), half_bottom, half_here))

  // Taking four rows at once saves most of the moves between registers, which AVX2 would feel.
  var held = Held { behind: next, here, half_behind: half_bottom, half_here }, row = 3
  while row + 4 <= rows.size {
    invariant held.is_at(row, levels, half)

    // The finished rows trail two behind the ones that have been read.
    invariant every done in 0..row - 2 { identical(rows[done], finish(row_of(whole, done))) }

    // Working in place is safe, since no row is overwritten before it's read.
    invariant every left in row..rows.size { identical(rows[left], row_of(levels, left)) }

    for k in 0..4 {
      invariant held.is_at(row + k, levels, half)
      invariant every done in 0..row + k - 2 { identical(rows[done], finish(row_of(whole, done))) }
      invariant every left in row + k..rows.size { identical(rows[left], row_of(levels, left)) }

      rows[row + k - 2] = finish(held.advance(@inner, load(rows[row + k])))
    }

    row += 4
  }

  for rest in row..rows.size {
    invariant held.is_at(rest, levels, half)
    invariant every done in 0..rest - 2 { identical(rows[done], finish(row_of(whole, done))) }
    invariant every left in rest..rows.size { identical(rows[left], row_of(levels, left)) }

    rows[rest - 2] = finish(held.advance(@inner, load(rows[rest])))
  }

  prove identical(@inner.mix(held.half_behind, held.half_here, half_top), row_of(whole, last - 1))
  prove identical(
    @last.mix(held.half_here, half_top, above_last(half_bottom, half_top)),
    row_of(whole, last),
  )
  rows[last - 1] = finish(@inner.mix(held.half_behind, held.half_here, half_top))
  rows[last] = finish(@last.mix(held.half_here, half_top, above_last(half_bottom, half_top)))
}

// The last two rows that a pass has read, and the last two that it has taken one step.
type Held { behind: Row, here: Row, half_behind: Row, half_here: Row }

// Takes in the next row, and returns the one two before it, after both steps.
inline fn Held.advance(edit self, ratios: Ratios, ahead: Row) -> Row {
  half_ahead = ratios.mix(@behind, @here, ahead)
  done = ratios.mix(@half_behind, @half_here, half_ahead)
  self = Held { behind: @here, here: ahead, half_behind: @half_here, half_here: half_ahead }
  done
}

inline fn Ratios.mix(self, below: Row, middle: Row, above: Row) -> Row {
  var out = [0.0; lanes]
  for k in 0..lanes {
    out[k] = @up[k].mul_add(above[k], @down[k].mul_add(below[k], middle[k]))
  }

  out
}

inline fn times(row: Row, factor: F64) -> Row {
  claim every k in 0..lanes { identical(result[k], row[k] * factor) }

  var out = [0.0; lanes]
  for k in 0..lanes { out[k] = row[k] * factor }
  out
}

// Copying lane by lane keeps the row in registers. With AVX2, a plain copy goes through the stack.
inline fn load(row: Row) -> Row {
  claim identical(result, row)

  var out = [0.0; lanes]
  for k in 0..lanes { out[k] = row[k] }
  out
}

// The levels just below those of the first row. The lowest stands in for its own neighbor.
inline fn below_first(first: Row, last: Row) -> Row {
  [first[0], last[0], last[1], last[2], last[3], last[4], last[5], last[6]]
}

// The levels just above those of the last row. The highest stands in for its own neighbor.
inline fn above_last(first: Row, last: Row) -> Row {
  [first[1], first[2], first[3], first[4], first[5], first[6], first[7], last[7]]
}

inline fn with_lowest(row: Row, value: F64) -> Row {
  var out = [0.0; lanes]
  for k in 0..lanes {
    out[k] = if k == 0 { value } else { row[k] }
  }

  out
}

inline fn with_highest(row: Row, value: F64) -> Row {
  var out = [0.0; lanes]
  for k in 0..lanes {
    out[k] = if k == lanes - 1 { value } else { row[k] }
  }

  out
}
