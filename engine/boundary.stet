// Finds where cashing out beats staying, on one date.
//
// The value of staying never falls as the fund rises, and never rises faster than in proportion to
// it. So a floor can only win below some fund, and a share of the fund can only win above one. Each
// of those two thresholds is sought from where it last was.

import time { Date }
import ./grid { Grid }
import ./payout { Payout }
import ./side { Side }

// `nowhere` and `everywhere` only speak of the funds that were examined.
pub type Threshold = nowhere | at(F64) | everywhere

pub data Boundary {
  date: Date,

  // Below this fund, the cash-out floor is worth more than staying.
  below: Threshold,

  // Above this fund, the fund less its charge is worth more than staying.
  above: Threshold,

  // The range of funds that were examined.
  lowest_fund: F64,
  highest_fund: F64,
}

// Says whether cashing out beats staying, or returns none for a fund that wasn't examined.
pub fn Boundary.favors_leaving(self, fund: F64) -> Bool? {
  if not @lowest_fund <= fund <= @highest_fund { return none }
  floor_wins = match @below {
    :nowhere => false
    :at(threshold) => fund < threshold
    :everywhere => true
  }

  share_wins = match @above {
    :nowhere => false
    :at(threshold) => fund > threshold
    :everywhere => true
  }

  floor_wins or share_wins
}

pub data Search {
  // How many levels to examine on each side of the center.
  reach: Size,

  // Leaving has to win by this share of the value, so that rounding can't turn a tie into a win.
  margin: F64,
}

// `staying` holds the value of staying on some date, and `payout` is in its terms. Returns the
// innermost level at which this side's part of the payout wins, and the threshold that goes with
// it. If it wins at no level, that's the outermost.
pub inline fn Search.threshold(
  self,
  side: Side,
  staying: Grid,
  center_fund: F64,
  payout: Payout,
  guess: Int,
) -> (Int, Threshold) {
  require @reach < staying.center()

  part = side.part(payout)
  level = side.innermost(staying.levels(), guess, it => @gain(staying, part, it) > 0.0)
  distance = side.outward * (level - staying.center())
  if distance > @reach { return (level, :nowhere) }
  gain = @gain(staying, part, level)
  if not gain > 0.0 { return (level, :nowhere) }
  if distance <= -@reach { return (level, :everywhere) }

  // Between two neighboring levels, the gain is taken to be a straight line.
  losing = level - side.outward
  (fund, losing_fund) =
    (center_fund * staying.multiple(level), center_fund * staying.multiple(losing))
  (level, :at(fund + (losing_fund - fund) * (gain / (gain - @gain(staying, part, losing)))))
}

// What leaving gains over staying, at one level.
inline fn Search.gain(self, staying: Grid, payout: Payout, level: Int) -> F64 {
  payout.amount(staying.multiple(level)) - staying.value(level) * (1.0 + @margin)
}
