// The grid and its window, as they go from one stop back to the one before.

import time { Date }
import ./boundary { Boundary, Search }
import ./extent { Extent }
import ./grid { Grid }
import ./layout { Layout, RunLength }
import ./pace { Stride }
import ./payout { Payout }
import ./rows { Rows }
import ./scale { Fineness }
import ./split { Split }
import ./stencil { Stencil }
import ./stop { Stop }
import ./tail { Run }

pub type Sweep<E: Extent> {
  pub readonly grid: Grid,
  pub readonly day: ProofOnly<Int>,  // The day that the grid's values are for.
  extent: E,
  margin: F64,  // The share of a value that leaving has to win by.
  longest_run: RunLength,
}
  claim every method { @longest_run == old @longest_run }
  claim if E.is_whole_grid { @grid.is_whole() }

pub fn Sweep.new(shape: Layout, margin: F64, last: Stop) -> Sweep<E> {
  claim result.day == last.basis.day and result.grid.covers(last.payout)
  claim result.longest_run == shape.longest_run
  claim Rows.step_back never called

  var values = Grid.new(shape.uncut.at(last.fineness), last.payout)
  extent = E.start(edit values, last.time)
  Sweep {
    grid: values,
    day: proof_only(last.basis.day),
    extent,
    margin,
    longest_run: shape.longest_run,
  }
}

// Goes back from the last of the stops to the one before it, and counts the deaths between them. It
// steps on the period's own grid, and then changes to the one that the earlier stop is paid on.
pub inline fn Sweep.step_back(edit self, period: Stride, remaining: [Stop]) {
  require remaining.size >= 2

  // No period is skipped or given another's steps, and none starts without the cash-out pass.
  spec later = remaining[remaining.size - 1]
  spec earlier = remaining[remaining.size - 2]
  proved require @day == later.basis.day and period.days == later.basis.day - earlier.basis.day
  proved require not later.basis.has_offer or @grid.covers(later.payout)
  proved require period.days > 0 or later.deaths.paid == 0.0

  claim @day == earlier.basis.day

  // It takes all of the period's steps and no others, in runs that are too short to overflow.
  claim @grid.taken.pairs == old @grid.taken.pairs + period.pairs
  claim before Grid.step_back(_, stencil, pairs, _, _) {
    identical(stencil, period.stencil) and pairs <= old @longest_run
  }

  claim if period.days == 0 { identical(@grid, old @grid) }

  // The deaths are paid once, at the period's end.
  claim Grid.blend_with.calls.size == if later.deaths.paid == 0.0 { 0 } else { 1 }
  claim before Grid.blend_with(_, payout, split) {
    identical(payout, later.death_payout)
      and identical(split, later.deaths)
      and Grid.step_back never called
  }

  ahead = remaining[..remaining.size - 1]
  end = remaining[ahead.size]
  @pay_off(end.death_payout, end.deaths)
  if period.days > 0 {
    start = ahead[ahead.size - 1]
    whole = Run { from: end.time, until: start.time, stops: ahead }
    @use_grid(period.fineness)
    if period.pairs > @longest_run {
      @take_runs(period.stencil, period.pairs, whole)
    } else {
      @take_run(period.stencil, period.pairs, whole)
    }

    @use_grid(start.fineness)
  }

  @day = proof_only(earlier.basis.day)
}

// Cuts a long period into runs of about the same length. Daily dates seldom need this, and are
// slower if it's inline.
fn Sweep.take_runs(edit self, stencil: Stencil, all_pairs: Int, whole: Run) {
  proved require all_pairs >= 0

  claim @grid.taken.pairs == old @grid.taken.pairs + all_pairs

  start = whole.until
  var left = all_pairs, now = whole.from
  while left > 0 {
    invariant left >= 0 and @grid.taken.pairs == old @grid.taken.pairs + all_pairs - left

    pairs = left.ceil_div(left.ceil_div(@longest_run))
    until = if pairs == left { start } else { now - (now - start) * (F64(pairs) / F64(left)) }
    @take_run(stencil, pairs, Run { from: now, until, stops: whole.stops })
    left -= pairs
    now = until
  }
}

inline fn Sweep.take_run(edit self, stencil: Stencil, pairs: Int, run: Run) {
  proved require pairs <= @longest_run

  (lowest, highest) = @extent.levels_for(@grid, run, @margin)
  @grid.step_back(stencil, pairs, lowest, highest)
}

inline fn Sweep.use_grid(edit self, fineness: Fineness) {
  claim @day == old @day

  if fineness != @grid.scale.fineness { @regrid(fineness) }
}

fn Sweep.regrid(edit self, fineness: Fineness) {
  from = @grid.scale
  @grid = @grid.at(fineness)
  @extent.regrid(from, @grid.scale)
}

// Pays the lapses and lets the rest choose. Returns where leaving pays better than staying.
pub inline fn Sweep.cash_out(edit self, stop: Stop, date: Date) -> Boundary {
  proved require @day == stop.basis.day

  // A fixed charge is never left to the outline.
  proved require E.is_whole_grid or stop.basis.offered.fixed_charge == 0.0

  claim @grid.covers(stop.payout)
  claim @day == old @day and result.date == date

  // The lapses are paid once.
  claim Grid.blend_with.calls.size == if stop.lapses.paid == 0.0 { 0 } else { 1 }
  claim before Grid.blend_with(_, payout, split) {
    identical(payout, stop.payout) and identical(split, stop.lapses)
  }

  // A date takes no time, so only the periods take steps.
  claim Rows.step_back never called

  search = Search { reach: @grid.scale.reach, margin: @margin }
  (below, above, between) = @extent.thresholds(@grid, search, stop)

  // Those who lapse don't change which choice is better, so the choice can be made last.
  @pay_off(stop.payout, stop.lapses)
  @grid.raise_to(stop.payout)
  @extent.follow_bends(@grid, @grid.outline)
  Boundary {
    date,
    below,
    above,
    between,
    lowest_fund: stop.center_fund * @grid.multiple(@grid.center() - search.reach),
    highest_fund: stop.center_fund * @grid.multiple(@grid.center() + search.reach),
  }
}

inline fn Sweep.pay_off(edit self, payout: Payout, split: Split) {
  if split.paid == 0.0 { return }
  @grid.blend_with(payout, split)
  @extent.follow_bends(@grid, payout)
}
