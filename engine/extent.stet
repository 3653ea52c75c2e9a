// The two ways of working: stepping just a window of the grid, or stepping all of it.

import ./boundary { Search, Stretch, Threshold }
import ./grid { Grid }
import ./line { Line }
import ./scale { Scale, Time }
import ./side { Bent, Side }
import ./stop { Stop }
import ./tail { Run, Tail }

// Which levels are stepped, and how the funds at which leaving pays are found among them.
pub trait Extent {
  const is_whole_grid: Bool

  // Starts at a time when every value is on the grid's outline, and makes the grid ready.
  start(edit grid: Grid, now: Time) -> Self

  // The lowest and highest levels that a run has to step. `margin` is what leaving has to win by.
  levels_for(edit self, grid: Grid, run: Run, margin: F64) -> (Int, Int)

  // Returns a boundary's `below`, `above` and `between`.
  thresholds(
    edit self,
    staying: Grid,
    search: Search,
    stop: Stop,
  ) -> (Threshold, Threshold, Stretch)

  // The grid's values have taken on this amount's bends.
  follow_bends(edit self, grid: Grid, amount: any Bent)

  regrid(edit self, from: Scale, to: Scale)
}

// With no fixed charges, the grid's outline stands in for the levels beyond each tail.
pub type Window { low: Tail, high: Tail }

pub Window is Extent {
  is_whole_grid = false

  inline fn start(edit grid: Grid, now: Time) -> Window {
    Window { low: Tail.new(:low, grid, now), high: Tail.new(:high, grid, now) }
  }

  inline fn levels_for(edit self, grid: Grid, run: Run, margin: F64) -> (Int, Int) {
    lowest = @low.edge_for(:low, grid, run, margin)
    highest = @high.edge_for(:high, grid, run, margin)

    // If the edges have crossed, then no level both bends and matters.
    (min(lowest, highest), highest)
  }

  inline fn thresholds(
    edit self,
    staying: Grid,
    search: Search,
    stop: Stop,
  ) -> (Threshold, Threshold, Stretch) {
    below = settle(edit @low, :low, staying, search, stop)
    (below, settle(edit @high, :high, staying, search, stop), :nowhere)
  }

  inline fn follow_bends(edit self, grid: Grid, amount: any Bent) {
    @low.follow_bend(:low, grid, amount)
    @high.follow_bend(:high, grid, amount)
  }

  fn regrid(edit self, from: Scale, to: Scale) {
    @low.regrid(:low, from, to)
    @high.regrid(:high, from, to)
  }
}

// A fixed charge can bend the value at any fund, so every level is stepped. The low tail only says
// where the search for the floor's threshold starts.
pub type WholeGrid { low: Tail }

pub WholeGrid is Extent {
  is_whole_grid = true

  inline fn start(edit grid: Grid, now: Time) -> WholeGrid {
    grid.widen()
    WholeGrid { low: Tail.new(:low, grid, now) }
  }

  inline fn levels_for(edit self, grid: Grid, _run: Run, _margin: F64) -> (Int, Int) {
    (0, grid.levels() - 1)
  }

  inline fn thresholds(
    edit self,
    staying: Grid,
    search: Search,
    stop: Stop,
  ) -> (Threshold, Threshold, Stretch) {
    below = settle(edit @low, :low, staying, search, stop)

    // Taking off a fixed charge leaves rounding errors in proportion to the charge, however little
    // remains, so the margin is taken of that too.
    line = stop.payout.high_line()
    leaving = Line { ..line, base: line.base * (1.0 + search.margin) }
    (above, between) = search.stretch(staying, stop.center_fund, leaving)
    (below, above, between)
  }

  inline fn follow_bends(edit self, grid: Grid, amount: any Bent) {
    @low.follow_bend(:low, grid, amount)
  }

  fn regrid(edit self, from: Scale, to: Scale) { @low.regrid(:low, from, to) }
}

// Finds one side's threshold, from which its tail then starts again.
inline fn settle(
  edit end: Tail,
  side: Side,
  staying: Grid,
  search: Search,
  stop: Stop,
) -> Threshold {
  if not side.can_win(stop.payout, staying.outline, search.margin) { return :nowhere }
  leaving = side.line(stop.payout)
  (level, threshold) = search.threshold(side, staying, stop.center_fund, leaving, end.anchor)
  end.restart(level, stop.time)
  threshold
}
