import ./floats { larger }
import ./line { Line }

// What leaving pays: a share of the fund less a fixed charge, or a floor if that's more.
pub data Payout { share: F64, fixed_charge: F64 = 0.0, floor: F64 }
  where share >= 0.0 and fixed_charge >= 0.0 and floor >= 0.0

pub inline fn Payout.amount(self, fund: F64) -> F64 {
  claim result >= @floor and not result < @share * fund - @fixed_charge
  claim result == @floor or result == @share * fund - @fixed_charge

  larger(@share * fund - @fixed_charge, @floor)
}

// Whichever of its two straight lines pays for this fund.
pub inline fn Payout.line_at(self, fund: F64) -> Line {
  if @share * fund - @fixed_charge >= @floor {
    Line { base: -@fixed_charge, slope: @share }
  } else {
    Line { base: @floor, slope: 0.0 }
  }
}

// Pays whichever of the two would be more without its fixed charge.
pub inline fn Payout.best_with(self, other: Payout) -> Payout {
  claim every fund: F64 { result.amount(fund) >= @amount(fund) }
  claim every fund: F64 { result.amount(fund) >= other.amount(fund) }

  Payout { share: larger(@share, other.share), floor: larger(@floor, other.floor) }
}
