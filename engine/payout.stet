import ./floats { larger }
import ./line { Line }

// What leaving pays: a share of the fund, or a fixed floor if that's more.
pub data Payout { share: F64, floor: F64 } where share >= 0.0 and floor >= 0.0

pub inline fn Payout.amount(self, fund: F64) -> F64 {
  claim result >= @floor and not result < @share * fund
  claim result == @floor or result == @share * fund

  larger(@share * fund, @floor)
}

// Whichever of its two straight pieces pays for this fund.
pub inline fn Payout.line_at(self, fund: F64) -> Line {
  if @share * fund >= @floor {
    Line { base: 0.0, slope: @share }
  } else {
    Line { base: @floor, slope: 0.0 }
  }
}

// Pays whichever of the two is more.
pub inline fn Payout.best_with(self, other: Payout) -> Payout {
  claim every fund: F64 { result.amount(fund) >= @amount(fund) }
  claim every fund: F64 { result.amount(fund) >= other.amount(fund) }

  Payout { share: larger(@share, other.share), floor: larger(@floor, other.floor) }
}
