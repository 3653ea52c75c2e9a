// The policy's value at each fund level. Values are in today's money, so a step has nothing to
// discount.
//
// Far enough down and far enough up, a policy's value is a straight line in its fund. Steps don't
// change those values, so only a window of levels is stored and stepped.

import ./line { Line }
import ./outline { Outline }
import ./payout { Payout }
import ./rows { Rows, lanes, min_rows }
import ./scale { Fineness, Scale }
import ./side { Bent, Side }
import ./split { Split }
import ./stencil { Stencil, max_run }

pub const min_levels = min_rows * lanes

// Counts the pairs of steps that a grid has taken.
pub spec data Taken { pairs: Int }

pub type Grid {
  // A level's fund is its multiple times the fund at the center, which changes from date to date.
  multiples: List<F64>,
  pub readonly scale: Scale,

  // The value outside the window.
  pub readonly outline: Outline,

  window: Rows,
  first: Size,  // The window's lowest level.

  // Holds the values in the order of their levels while the window moves.
  scratch: List<F64>,

  // The work that's been spent on needless levels since the window last moved, in rows times pairs.
  waste: Int = 0,

  pub readonly taken: ProofOnly<Taken> = proof_only(Taken { pairs: 0 }),
}
  claim @multiples.size >= min_levels and @multiples[@multiples.size / 2] == 1.0

  // Each level of the window has its own fund, wherever the window has moved.
  claim @first + @window.levels() <= @multiples.size and every level in 0..@window.levels() {
    identical(@window.multiple(level), @multiples[@first + level])
  }

// No level, in the window or outside it, is worth less than the payout for its own fund.
pub spec fn Grid.covers(self, payout: Payout) -> Bool {
  every level in 0..@levels() { @value(level) >= payout.amount(@multiple(level)) }
}

// Rounds a number of levels up to one that fills whole rows.
pub fn whole_rows(levels: u32) -> Size { Int(levels).round_up(lanes) }

// Each value starts at the payout for its multiple.
pub fn Grid.new(scale: Scale, payout: Payout) -> Grid {
  require scale.levels >= min_levels, scale.levels % lanes == 0, payout.fixed_charge == 0.0

  claim result.levels() == scale.levels
  claim every level in 0..scale.levels {
    result.value(level) == payout.amount(result.multiple(level))
  }

  Scale { levels, spacing, .. } = scale
  multiples = ladder_of_multiples(levels, spacing)
  outline = Outline { share: payout.share, floor: payout.floor }
  prove every multiple: F64 { outline.amount(multiple) == payout.amount(multiple) }
  var scratch = List.filled(levels, 0.0)
  fill(edit scratch[..min_levels], multiples[..min_levels], outline)
  window = Rows.new(scratch[..min_levels], multiples[..min_levels], levels)
  Grid { multiples, scale, outline, window, first: 0, scratch }
}

// The same values, on a finer or a coarser grid.
pub fn Grid.at(self, fineness: Fineness) -> Grid {
  claim identical(result.taken, @taken)
  claim if @is_whole() { result.is_whole() }

  scale = @scale.at(fineness)
  if scale.levels >= @levels() { @refined(scale) } else { @coarsened(scale) }
}

// Between two of the old levels, the value is taken to be a straight line in the fund, so no money
// is made or lost.
fn Grid.refined(self, scale: Scale) -> Grid {
  require scale.levels >= @levels(), scale.levels % @levels() == 0

  claim result.levels() == scale.levels and identical(result.taken, @taken)
  claim if @is_whole() { result.is_whole() }

  ratio = scale.levels / @levels()
  size = min(@window.levels() + lanes, @levels())
  first = (@first - 1).clamp(0, @levels() - size)
  parts = List.filled_by(ratio, i => (scale.spacing * F64(i)).expm1() / @scale.spacing.expm1())
  @resampled(scale, first * ratio, size * ratio, (edit values) => {
    for at in 0..size {
      below = @value(first + at)
      rise = @rise_from(first + at)
      for i, edit value in values[at * ratio..][..ratio] { value = below + parts[i] * rise }
    }
  })
}

// Each level that's kept has the value that it had.
fn Grid.coarsened(self, scale: Scale) -> Grid {
  require scale.levels >= min_levels, @levels() % scale.levels == 0

  claim result.levels() == scale.levels and identical(result.taken, @taken)
  claim if @is_whole() { result.is_whole() }

  ratio = @levels() / scale.levels
  size = min(max(@window.levels().ceil_div(ratio), min_levels).round_up(lanes), scale.levels)
  first = min(@first.ceil_div(ratio), scale.levels - size)
  @resampled(scale, first, size, (edit values) => {
    for at, edit value in values { value = @value((first + at) * ratio) }
  })
}

// How much more the next level is worth. Past the highest, the last straight line carries on.
inline fn Grid.rise_from(self, level: Int) -> F64 {
  if level + 1 < @levels() { return @value(level + 1) - @value(level) }
  (@value(level) - @value(level - 1)) * @scale.spacing.exp()
}

// A grid that covers the same funds on another scale. `write` fills in its window.
inline fn Grid.resampled(
  self,
  scale: Scale,
  first: Size,
  size: Size,
  write: fn(edit [F64]),
) -> Grid {
  Scale { levels, spacing, .. } = scale
  multiples = ladder_of_multiples(levels, spacing)
  var scratch = List.filled(levels, 0.0)
  write(edit scratch[first..first + size])
  window = Rows.new(scratch[first..first + size], multiples[first..first + size], levels)
  Grid { multiples, scale, outline: @outline, window, first, scratch, taken: @taken }
}

// Each level's multiple. Most are the product of two exponentials, so that few have to be taken.
fn ladder_of_multiples(levels: Size, spacing: F64) -> List<F64> {
  claim result.size == levels and result[levels / 2] == 1.0

  block = levels.isqrt()
  center = levels / 2
  within_block = List.filled_by(block, i => (F64(i) * spacing).exp())
  var ladder = List.filled(levels, 0.0), start = 0
  while start < levels {
    // The first block is short, so that another starts at the center.
    end = min(start + block - (start - center).floor_mod(block), levels)
    first = (F64(start - center) * spacing).exp()
    for i, edit multiple in ladder[start..end] { multiple = first * within_block[i] }
    start = end
  }

  // It's 1 already, but a proof can't see into `exp`.
  ladder[center] = 1.0
  ladder
}

simd fn fill(edit values: [F64], multiples: [F64], outline: Outline) {
  require values.size == multiples.size

  claim every i in 0..values.size { identical(values[i], outline.amount(multiples[i])) }

  for i in 0..values.size { values[i] = outline.amount(multiples[i]) }
}

pub inline fn Grid.levels(self) -> Int { @multiples.size }

// The level whose multiple is exactly 1.
pub inline fn Grid.center(self) -> Int { @levels() / 2 }

pub inline fn Grid.multiple(self, level: Int) -> F64 {
  require 0 <= level < @levels()

  @multiples[level]
}

pub inline fn Grid.value(self, level: Int) -> F64 {
  require 0 <= level < @levels()

  if 0 <= level - @first < @window.levels() {
    @window.value(level - @first)
  } else {
    @outline.amount(@multiples[level])
  }
}

// The innermost level that's on this side of the amount's bends, or else the grid's outermost.
pub fn Grid.bend(self, side: Side, amount: any Bent, guess: Int) -> Int {
  claim 0 <= result < @levels()

  side.innermost(@levels(), guess, level => amount.is_past_bends(side, @multiple(level)))
}

// That level, or one further out if that's needed to pass the amount's bends.
pub inline fn Grid.past_bend(self, side: Side, amount: any Bent, level: Int) -> Int {
  if amount.is_past_bends(side, @multiple(level)) { return level }
  @bend(side, amount, level)
}

// Says whether the window holds every level.
pub inline fn Grid.is_whole(self) -> Bool { @window.levels() == @levels() }

// Makes the window hold every level, until some steps ask for fewer.
pub fn Grid.widen(edit self) {
  claim @is_whole() and identical(@multiples, old @multiples)
  claim every level in 0..@levels() { identical(@value(level), (old self).value(level)) }

  @move_window(0, @levels())
}

// Returns the lowest and highest levels whose values the line beats by more than the margin.
pub inline fn Grid.beaten_by(self, line: Line, margin: F64) -> (Int, Int)? {
  require @is_whole()

  @window.beaten_by(line, margin)
}

// Raises each value that's below the payout for its multiple.
pub inline fn Grid.raise_to(edit self, payout: Payout) {
  claim @covers(payout)

  // No level is lowered, and each keeps its fund.
  claim identical(@multiples, old @multiples)
  claim every level in 0..@levels() { not @value(level) < (old self).value(level) }

  @outline = @outline.raised_to(payout)
  @window.raise_to(payout)
}

// Pays some of the holders at each level the payout for its multiple.
pub inline fn Grid.blend_with(edit self, payout: Payout, split: Split) {
  claim if (old self).is_whole() { @is_whole() }

  // The outline won't be exact between the bends, so the window has to hold those levels.
  last = @first + @window.levels() - 1
  lowest = @past_bend(:low, payout, @past_bend(:low, @outline, @first))
  highest = @past_bend(:high, payout, @past_bend(:high, @outline, last))
  if lowest < @first or highest > last {
    size = (highest - lowest + 1).round_up(lanes)
    @move_window(min(lowest, @levels() - size), size)
  }

  @outline = @outline.blended_with(payout, split)
  @window.blend_with(payout, split)
}

// Takes pairs of steps backward, for at least the levels between `lowest` and `highest`. Those two
// may keep their values, as the grid's own lowest and highest always do. Any level beyond them may
// fall back to the outline.
pub inline fn Grid.step_back(edit self, stencil: Stencil, pairs: Int, lowest: Int, highest: Int) {
  require pairs >= 1, 0 <= lowest <= highest < @levels()
  proved require pairs <= max_run

  claim @taken.pairs == old @taken.pairs + pairs

  // The window that takes the steps holds every level that was asked for.
  claim @first <= lowest and highest < @first + @window.levels()
  claim before Rows.step_back(_, used, count) { identical(used, stencil) and count == pairs }
  claim Rows.step_back.calls.size == 1

  // Short runs mean frequent dates, each of which may ask for a slightly different window.
  slack = if pairs < short_run { lanes } else { 0 }
  size = min(max(highest - lowest + 1 + slack, min_levels).round_up(lanes), @levels())
  @waste += max(@window.levels() - size, 0) / lanes * pairs
  is_too_small = lowest < @first or highest >= @first + @window.levels()
  if is_too_small or @waste > move_cost * @window.levels() / lanes {
    @move_window(((lowest + highest + 1 - size) / 2).clamp(0, @levels() - size), size)
  }

  @window.step_back(stencil, pairs)
  @taken = proof_only(Taken { pairs: @taken.pairs + pairs })
}

const short_run = 8

// Moving the window takes about as long as this many pairs of steps.
const move_cost = 4

fn Grid.move_window(edit self, first: Size, size: Size) {
  // A level that's in the new window has the value that it had before.
  claim identical(@multiples, old @multiples) and identical(@outline, old @outline)
  claim @first == first and @window.levels() == size
  claim every level in first..first + size { identical(@value(level), (old self).value(level)) }

  end = first + size
  old_end = @first + @window.levels()
  @window.write_values(edit @scratch[@first..old_end])
  for (start, stop) in [(first, min(@first, end)), (max(old_end, first), end)] {
    if start < stop {
      fill(edit @scratch[start..stop], @multiples[start..stop], @outline)
    }
  }

  @window.lay_out(@scratch[first..end], @multiples[first..end])
  @first = first
  @waste = 0
}
