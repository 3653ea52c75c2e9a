// Decides how far the window has to reach on one side.
//
// The value only departs from the best payout where that bends, and a bend spreads as the fund
// does. Past 7 standard deviations, what's left of it is smaller than the steps' rounding errors.
// On a date when a side's payout wins, that side is made straight again, and the spreading starts
// afresh.

import ./grid { Grid }
import ./payout { Payout }

const deviations = 7.0

// A floor wins below some fund, and a share of the fund wins above one.
pub table Side | outward: Int {
  low          | -1
  high         | 1
}

// The part of a payout that wins on this side.
pub inline fn Side.part(self, payout: Payout) -> Payout {
  match self {
    :low => Payout { ..payout, share: 0.0 }
    :high => Payout { ..payout, floor: 0.0 }
  }
}

// Says whether a payout beats the best later one by more than the margin, far out on this side. If
// it doesn't, it can't beat staying anywhere.
pub inline fn Side.can_win(self, payout: Payout, best: Payout, margin: F64) -> Bool {
  match self {
    :low => payout.floor > best.floor * (1.0 + margin)
    :high => payout.share > best.share * (1.0 + margin)
  }
}

// Says whether a level is on this side of a payout's bend.
inline fn Side.is_past_bend(self, payout: Payout, multiple: F64) -> Bool {
  match self {
    :low => payout.floor >= payout.share * multiple
    :high => payout.share * multiple >= payout.floor
  }
}

// Returns the innermost level that passes the test, or the grid's outermost if none does. Each
// level beyond one that passes must pass too. It's quickest if the answer is near the guess.
pub inline fn Side.innermost(self, levels: Int, guess: Int, passes: fn(Int) -> Bool) -> Int {
  require 0 <= guess < levels

  // Strides double until they cross the answer, and then halve.
  start_passes = passes(guess)
  direction = if start_passes { -@outward } else { @outward }
  var near = guess, far = guess, stride = 1
  loop {
    far = (near + direction * stride).clamp(0, levels - 1)
    if far == near { return near }
    if passes(far) != start_passes { break }
    near = far
    stride *= 2
  }

  while (far - near).abs() > 1 {
    middle = (near + far) / 2
    if passes(middle) == start_passes { near = middle } else { far = middle }
  }

  if start_passes { near } else { far }
}

// A day on which the policy may end. Its payout is in the grid's terms: today's money, for a
// level's multiple in place of its fund. Its time is the sum of `Steps.spread` from today.
pub data Stop { payout: Payout, time: F64 }

pub type Tail {
  // At the time `since`, the value was straight from this level outward.
  pub readonly anchor: Int,
  since: F64,
}

// Starts at a time when every value is the grid's best payout.
pub inline fn Tail.new(side: Side, grid: Grid, now: F64) -> Tail {
  Tail { anchor: bend(side, grid, grid.best, grid.center()), since: now }
}

inline fn bend(side: Side, grid: Grid, payout: Payout, guess: Int) -> Int {
  side.innermost(grid.levels(), guess, level => side.is_past_bend(payout, grid.multiple(level)))
}

// This side's payout has won from that level outward.
pub inline fn Tail.restart(edit self, level: Int, now: F64) {
  self = Tail { anchor: level, since: now }
}

// A cash-out may have moved the best payout's bend past the anchor.
pub inline fn Tail.follow_bend(edit self, side: Side, grid: Grid) {
  if not side.is_past_bend(grid.best, grid.multiple(@anchor)) {
    @anchor = bend(side, grid, grid.best, @anchor)
  }
}

// Returns a level that can be left as it is while the grid is stepped back to the time `until`.
pub inline fn Tail.edge(self, side: Side, grid: Grid, until: F64) -> Int {
  spread = max(@since - until, 0.0)

  // A bend can't move more than a level with each step.
  distance = min(3.0 * spread, deviations * spread.sqrt())
  levels = distance.to_int() else panic("a spread is under 2^57")
  (@anchor + side.outward * (levels + 2)).clamp(0, grid.levels() - 1)
}
