// Finds where cashing out beats staying, on one date.
//
// The value of staying never falls as the fund rises, and never rises faster than in proportion to
// it. So a floor can only win below some fund, and a share of the fund can only win above one. Each
// of those two thresholds is sought from where it last was.

import time { Date }
import ./grid { Grid }
import ./payout { Payout }
import ./side { Side }

// `nowhere` and `everywhere` only speak of the funds that were examined.
pub type Threshold = nowhere | at(F64) | everywhere

pub data Boundary {
  date: Date,

  // Below this fund, the cash-out floor is worth more than staying.
  below: Threshold,

  // Above this fund, the fund less its charge is worth more than staying.
  above: Threshold,

  // The range of funds that were examined.
  lowest_fund: F64,
  highest_fund: F64,
}

pub inline fn is_finite(boundary: Boundary) -> Bool {
  boundary.below.is_finite()
    and boundary.above.is_finite()
    and boundary.lowest_fund.is_finite()
    and boundary.highest_fund.is_finite()
}

inline fn Threshold.is_finite(self) -> Bool {
  if self is :at(fund) { fund.is_finite() } else { true }
}

// Says whether cashing out beats staying, or returns none for a fund that wasn't examined.
pub fn Boundary.favors_leaving(self, fund: F64) -> Bool? {
  if not @lowest_fund <= fund <= @highest_fund { return none }
  floor_wins = match @below {
    :nowhere => false
    :at(threshold) => fund < threshold
    :everywhere => true
  }

  share_wins = match @above {
    :nowhere => false
    :at(threshold) => fund > threshold
    :everywhere => true
  }

  floor_wins or share_wins
}

pub data Search {
  // How many levels to examine on each side of the center.
  reach: Size,

  // Leaving has to win by this share of the value, so that rounding can't turn a tie into a win.
  margin: F64,
}

// `staying` holds the value of staying on some date, and `payout` is in its terms. Returns the
// innermost level at which this side's part of the payout wins, and the threshold that goes with
// it. If it wins at no level, that's the outermost.
pub inline fn Search.threshold(
  self,
  side: Side,
  staying: Grid,
  center_fund: F64,
  payout: Payout,
  guess: Int,
) -> (Int, Threshold) {
  require @reach < staying.center()

  // From one date to the next, a threshold mostly stays between the same two levels.
  part = side.part(payout)
  var crossing = @crossing_at(side, staying, part, guess)
  if not (crossing.gain > 0.0 and crossing.inner_gain <= 0.0) {
    crossing = @find_crossing(side, staying, part, guess)
  }

  Crossing { level, gain, inner_gain } = crossing
  distance = side.outward * (level - staying.center())
  if distance > @reach or not gain > 0.0 { return (level, :nowhere) }
  if distance <= -@reach { return (level, :everywhere) }

  // Between two neighboring levels, the gain is taken to be a straight line. The funds are averaged
  // and never subtracted, since one may be smaller than the other's rounding error.
  fund = center_fund * staying.multiple(level)
  inner_fund = center_fund * staying.multiple(level - side.outward)
  rise = gain - inner_gain
  (level, :at(fund * (-inner_gain / rise) + inner_fund * (gain / rise)))
}

// What leaving gains at a level, and at the next one inward, if there is one.
type Crossing { level: Int, gain: F64, inner_gain: F64 }

inline fn Search.crossing_at(
  self,
  side: Side,
  staying: Grid,
  payout: Payout,
  level: Int,
) -> Crossing {
  inner = (level - side.outward).clamp(0, staying.levels() - 1)
  Crossing { level, gain: @gain(staying, payout, level), inner_gain: @gain(staying, payout, inner) }
}

fn Search.find_crossing(self, side: Side, staying: Grid, payout: Payout, guess: Int) -> Crossing {
  level = side.innermost(staying.levels(), guess, it => @gain(staying, payout, it) > 0.0)
  @crossing_at(side, staying, payout, level)
}

// What leaving gains over staying, at one level.
inline fn Search.gain(self, staying: Grid, payout: Payout, level: Int) -> F64 {
  payout.amount(staying.multiple(level)) - staying.value(level) * (1.0 + @margin)
}
