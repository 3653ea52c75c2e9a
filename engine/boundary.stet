// Finds where cashing out beats staying, on one date.
//
// The value of staying never falls as the fund rises, so a floor can only win below some fund. With
// no fixed charges, it never rises faster than in proportion to the fund, so a share of the fund
// can only win above one. Each of those two thresholds is sought from where it last was.
//
// With them, staying may catch up again at higher funds. Its slope never falls, so a straight line
// still wins over just one stretch.

import time { Date }
import ./grid { Grid }
import ./line { Line }
import ./side { Side }

// `nowhere` and `everywhere` only speak of the funds that were examined.
pub type Threshold = nowhere | at(F64) | everywhere

// From one fund to a higher one. The first is 0 if the stretch goes below those that were examined.
pub type Stretch = nowhere | funds(F64, F64)

pub data Boundary {
  date: Date,

  // Below this fund, the cash-out floor is worth more than staying.
  below: Threshold,

  // Above this fund, the fund less its charges is worth more than staying.
  above: Threshold,

  // This takes the place of `above` if staying is better again at higher funds. Only a fixed charge
  // on a later date can cause that.
  between: Stretch = :nowhere,

  // The range of funds that were examined.
  lowest_fund: F64,
  highest_fund: F64,
}

pub inline fn is_finite(boundary: Boundary) -> Bool {
  boundary.below.is_finite()
    and boundary.above.is_finite()
    and boundary.between.is_finite()
    and boundary.lowest_fund.is_finite()
    and boundary.highest_fund.is_finite()
}

inline fn Threshold.is_finite(self) -> Bool {
  if self is :at(fund) { fund.is_finite() } else { true }
}

inline fn Stretch.is_finite(self) -> Bool {
  if self is :funds(low, high) { low.is_finite() and high.is_finite() } else { true }
}

// Says whether cashing out beats staying, or returns none for a fund that wasn't examined.
pub fn Boundary.favors_leaving(self, fund: F64) -> Bool? {
  if not @lowest_fund <= fund <= @highest_fund { return none }
  floor_wins = match @below {
    :nowhere => false
    :at(threshold) => fund < threshold
    :everywhere => true
  }

  share_wins = match @above {
    :nowhere => false
    :at(threshold) => fund > threshold
    :everywhere => true
  }

  floor_wins or share_wins or (@between is :funds(low, high) and low < fund < high)
}

pub data Search {
  // How many levels to examine on each side of the center.
  reach: Size,

  // Leaving has to win by this share of the value, so that rounding can't turn a tie into a win.
  margin: F64,
}

// `staying` holds the value of staying on some date, and `leaving`, in its terms, is the line of a
// payout that can win on this side. Returns the innermost level at which it wins, and the threshold
// that goes with it. If it wins at no level, that's the outermost.
pub inline fn Search.threshold(
  self,
  side: Side,
  staying: Grid,
  center_fund: F64,
  leaving: Line,
  guess: Int,
) -> (Int, Threshold) {
  require @reach < staying.center()

  // From one date to the next, a threshold mostly stays between the same two levels.
  var crossing = @crossing_at(side, staying, leaving, guess)
  if not (crossing.gain > 0.0 and crossing.inner_gain <= 0.0) {
    crossing = @find_crossing(side, staying, leaving, guess)
  }

  (crossing.level, @place(side, staying, center_fund, crossing))
}

// Finds where `leaving` wins if there are fixed charges, as a boundary's `above` and `between`. As
// a `simd fn` it isn't inlined, which would slow the policies that never call it.
pub simd fn Search.stretch(
  self,
  staying: Grid,
  center_fund: F64,
  leaving: Line,
) -> (Threshold, Stretch) {
  require @reach < staying.center(), staying.is_whole()

  (lowest, highest) = @winning_levels(staying, leaving) else return (:nowhere, :nowhere)
  above = @place(:high, staying, center_fund, @crossing_at(:high, staying, leaving, lowest))
  below = @place(:low, staying, center_fund, @crossing_at(:low, staying, leaving, highest))
  match (above, below) {
    (:nowhere, _) | (_, :nowhere) => (:nowhere, :nowhere)
    (_, :everywhere) => (above, :nowhere)
    (:everywhere, :at(high)) => (:nowhere, :funds(0.0, high))
    (:at(low), :at(high)) => (:nowhere, :funds(low, high))
  }
}

// The lowest and highest levels at which `leaving` wins. Mostly it wins at the top of the grid,
// which saves looking at every level.
fn Search.winning_levels(self, staying: Grid, leaving: Line) -> (Int, Int)? {
  top = staying.levels() - 1
  if not @gain(staying, leaving, top) > 0.0 { return staying.beaten_by(leaving, @margin) }
  (Side.high.innermost(top + 1, staying.center(), it => @gain(staying, leaving, it) > 0.0), top)
}

// The threshold that goes with the innermost level at which leaving wins.
inline fn Search.place(
  self,
  side: Side,
  staying: Grid,
  center_fund: F64,
  crossing: Crossing,
) -> Threshold {
  Crossing { level, gain, inner_gain } = crossing
  distance = side.outward * (level - staying.center())
  if distance > @reach or not gain > 0.0 { return :nowhere }
  if distance <= -@reach { return :everywhere }

  // Between two neighboring levels, the gain is taken to be a straight line. The funds are averaged
  // and never subtracted, since one may be smaller than the other's rounding error.
  fund = center_fund * staying.multiple(level)
  inner_fund = center_fund * staying.multiple(level - side.outward)
  rise = gain - inner_gain
  :at(fund * (-inner_gain / rise) + inner_fund * (gain / rise))
}

// What leaving gains at a level, and at the next one inward, if there is one.
type Crossing { level: Int, gain: F64, inner_gain: F64 }

inline fn Search.crossing_at(
  self,
  side: Side,
  staying: Grid,
  leaving: Line,
  level: Int,
) -> Crossing {
  inner = if side is :low { min(level + 1, staying.levels() - 1) } else { max(level - 1, 0) }
  Crossing {
    level,
    gain: @gain(staying, leaving, level),
    inner_gain: @gain(staying, leaving, inner),
  }
}

fn Search.find_crossing(self, side: Side, staying: Grid, leaving: Line, guess: Int) -> Crossing {
  level = side.innermost(staying.levels(), guess, it => @gain(staying, leaving, it) > 0.0)
  @crossing_at(side, staying, leaving, level)
}

// What leaving gains over staying, at one level.
inline fn Search.gain(self, staying: Grid, leaving: Line, level: Int) -> F64 {
  leaving.gain(staying.multiple(level), staying.value(level), @margin)
}
