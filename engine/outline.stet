// What a policy is worth far from its bends, where steps change nothing. Nearer to them, it's worth
// more than this.
//
// Fixed charges can bend the value at any height, and an outline doesn't follow that. With them,
// only its floor and its line for the lowest funds hold, and the grid has to step every level.

import ./floats { larger }
import ./line { Line }
import ./payout { Payout }
import ./split { Split }

pub data Outline {
  // The floor and the share of the fund that a holder can expect, by always choosing the best.
  best: Payout,

  // Holders who are paid off with no floor or fixed charge get a share of even the lowest fund. So
  // the value may still slope down there, along this line.
  slant: Line = Line { base: 0.0, slope: 0.0 },
}

// A payout with no floor or fixed charge is one straight line, and has no bend.
pub inline fn Outline.of(payout: Payout) -> Outline {
  slope = if payout.floor == 0.0 and payout.fixed_charge == 0.0 { payout.share } else { 0.0 }
  Outline { best: payout, slant: Line { base: 0.0, slope } }
}

pub inline fn Outline.amount(self, fund: F64) -> F64 {
  claim result >= @best.amount(fund) and not result < @slant.at(fund)
  claim if @slant.base == 0.0 and @slant.slope == 0.0 { result == @best.amount(fund) }

  larger(@slant.at(fund), @best.amount(fund))
}

// The straight line for the lowest funds.
pub inline fn Outline.low_line(self) -> Line {
  if @best.floor > @slant.base { Line { base: @best.floor, slope: 0.0 } } else { @slant }
}

// The holder may choose this payout.
pub inline fn Outline.raised_to(self, payout: Payout) -> Outline {
  Outline { ..self, best: @best.best_with(payout) }
}

// Some of the holders have to take this payout. The result is exact beyond the bends of both, and
// may be too low between them.
pub inline fn Outline.blended_with(self, payout: Payout, split: Split) -> Outline {
  Outline {
    best: Payout {
      share: split.blend(@best.share, payout.share),
      floor: split.blend(@best.floor, payout.floor),
    },
    slant: @low_line().blended_with(Outline.of(payout).low_line(), split),
  }
}
