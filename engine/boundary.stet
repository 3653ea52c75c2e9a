// Finds where cashing out beats staying, on one date.
//
// The value of staying never falls as the fund rises, and never rises faster than in proportion to
// it. So a floor can only win below some fund, and a share of the fund can only win above one. Each
// of those two thresholds takes a binary search.

import time { Date }
import ./grid { Grid }
import ./payout { Payout }

// `nowhere` and `everywhere` only speak of the funds that were examined.
pub type Threshold = nowhere | at(F64) | everywhere

pub data Boundary {
  date: Date,

  // Below this fund, the cash-out floor is worth more than staying.
  below: Threshold,

  // Above this fund, the fund less its charge is worth more than staying.
  above: Threshold,

  // The range of funds that were examined.
  lowest_fund: F64,
  highest_fund: F64,
}

// Says whether cashing out beats staying, or returns none for a fund that wasn't examined.
pub fn Boundary.favors_leaving(self, fund: F64) -> Bool? {
  if not @lowest_fund <= fund <= @highest_fund { return none }
  floor_wins = match @below {
    :nowhere => false
    :at(threshold) => fund < threshold
    :everywhere => true
  }

  share_wins = match @above {
    :nowhere => false
    :at(threshold) => fund > threshold
    :everywhere => true
  }

  floor_wins or share_wins
}

pub data Search {
  // How many levels to examine on each side of the center.
  reach: Size,

  // Leaving has to win by this share of the value, so that rounding can't turn a tie into a win.
  margin: F64,
}

// `staying` holds the value of staying on that date. `payout` is in the grid's terms.
pub fn Search.find(self, staying: Grid, center_fund: F64, date: Date, payout: Payout) -> Boundary {
  require @reach < staying.center()

  lowest = staying.center() - @reach
  highest = staying.center() + @reach
  Boundary {
    date,
    below: @threshold(staying, center_fund, Payout { ..payout, share: 0.0 }, lowest, highest),
    above: @threshold(staying, center_fund, Payout { ..payout, floor: 0.0 }, highest, lowest),
    lowest_fund: center_fund * staying.multiple(lowest),
    highest_fund: center_fund * staying.multiple(highest),
  }
}

// The payout does best against staying at the level `best`, and worst at the level `worst`.
fn Search.threshold(
  self,
  staying: Grid,
  center_fund: F64,
  payout: Payout,
  best: Int,
  worst: Int,
) -> Threshold {
  var winning = @compare(staying, center_fund, payout, best)
  if winning.gain <= 0.0 { return :nowhere }
  var losing = @compare(staying, center_fund, payout, worst)
  if losing.gain > 0.0 { return :everywhere }

  while (winning.level - losing.level).abs() > 1 {
    decreases (winning.level - losing.level).abs()

    middle = @compare(staying, center_fund, payout, (winning.level + losing.level) / 2)
    if middle.gain > 0.0 { winning = middle } else { losing = middle }
  }

  // Between two neighboring levels, the gain is taken to be a straight line.
  :at(winning.fund + (losing.fund - winning.fund) * (winning.gain / (winning.gain - losing.gain)))
}

// What leaving gains over staying, at one level.
type Comparison { level: Int, fund: F64, gain: F64 }

fn Search.compare(self, staying: Grid, center_fund: F64, payout: Payout, level: Int) -> Comparison {
  claim result.level == level

  multiple = staying.multiple(level)
  gain = payout.amount(multiple) - staying.value(level) * (1.0 + @margin)
  Comparison { level, fund: center_fund * multiple, gain }
}
