// Cuts a stretch of time into steps that are short enough to be stable.

import ./floats { larger }

// The variance of the fund's logarithm over some time, with the grid's spacing as its unit. A grid
// has fewer than 2^32 levels and spans 16 standard deviations, so this stays under 2^56.
pub type Variance = F64 where 0.0 <= it <= 1e17

pub type Share = F64 where 0.0 <= it <= 1.0

// The chances that, in one step, the fund falls a level, stays on its level or rises a level.
pub data Weights { down: F64, stay: F64, up: F64 }

// A stable step is an average, so it can't enlarge an error. It also leaves half of the weight in
// the middle, without which a kink in the payout would ripple between odd and even levels.
pub spec fn Weights.is_stable(self) -> Bool {
  @down >= 0.0
    and @up >= 0.0
    and 0.5 - 1e-14 <= @stay <= 1.0
    and (@down + @stay + @up - 1.0).abs() <= 1e-14
}

// A run of equal time steps. They come in pairs, since the grid takes two in each pass.
pub type Steps { pub readonly pairs: Int, pub readonly weights: Weights }
  claim @weights.is_stable()

// A step's variance is its chance of a move.
pub spec fn Steps.variance(self) -> F64 { 2.0 * F64(@pairs) * (@weights.down + @weights.up) }

// For a stretch that takes no time.
pub fn Steps.empty() -> Steps {
  claim result.pairs == 0

  Steps { pairs: 0, weights: Weights { down: 0.0, stay: 1.0, up: 0.0 } }
}

// Returns the fewest stable steps that add up to `variance`. Of the fund's moves, `up_share` are
// rises.
pub fn Steps.covering(variance: Variance, up_share: Share) -> Steps {
  claim result.pairs >= 1
  claim (result.variance() - variance).abs() <= 1e-14 * variance + 1e-30

  // A step's variance can be at most a half, or 1 for each pair.
  pairs = max(variance.ceil(), 1.0)
  moving = variance / pairs * 0.5
  weights = Weights { down: moving * (1.0 - up_share), stay: 1.0 - moving, up: moving * up_share }
  Steps { pairs: pairs.to_int() else panic("a Variance fits in an Int"), weights }
}

// The variance of a normal distribution whose tails are no thinner than those of these steps. Steps
// that seldom move have fat tails for their variance, so each counts for at least a third.
pub inline fn Steps.spread(self) -> F64 {
  2.0 * F64(@pairs) * larger(@weights.down + @weights.up, 1.0 / 3.0)
}
