// What a policy is worth far from its bends, where steps change nothing. Nearer to them, it's worth
// more than this.
//
// An outline holds no fixed charge, since one can bend the value at any height. If a policy has
// any, only its outline's floor and low line hold, and the grid has to step every level.

import ./floats { larger }
import ./line { Line }
import ./payout { Payout }
import ./split { Split }

pub data Outline {
  // The share of the fund and the floor that a holder can expect, by always choosing the best.
  share: F64,
  floor: F64,

  // Holders who are paid off with no floor or fixed charge get a share of even the lowest fund. So
  // the value may still slope down there, along this line.
  slant: Line = Line { base: 0.0, slope: 0.0 },
} where share >= 0.0 and floor >= 0.0

pub inline fn Outline.amount(self, fund: F64) -> F64 {
  claim result >= @floor and not result < @share * fund and not result < @slant.at(fund)
  claim if @slant.base == 0.0 and @slant.slope == 0.0 { result == larger(@share * fund, @floor) }

  larger(@slant.at(fund), larger(@share * fund, @floor))
}

// The straight line for the lowest funds.
pub inline fn Outline.low_line(self) -> Line {
  if @floor > @slant.base { Line { base: @floor, slope: 0.0 } } else { @slant }
}

// The holder may choose this payout.
pub inline fn Outline.raised_to(self, payout: Payout) -> Outline {
  claim every fund: F64 { result.amount(fund) >= @amount(fund) }
  claim every fund: F64 { result.amount(fund) >= payout.amount(fund) }

  Outline { ..self, share: larger(@share, payout.share), floor: larger(@floor, payout.floor) }
}

// Some of the holders have to take this payout. The result is exact beyond the bends of both, and
// may be too low between them.
pub inline fn Outline.blended_with(self, payout: Payout, split: Split) -> Outline {
  Outline {
    share: split.blend(@share, payout.share),
    floor: split.blend(@floor, payout.floor),
    slant: @low_line().blended_with(payout.low_line(), split),
  }
}
