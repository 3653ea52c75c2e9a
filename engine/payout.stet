import ./floats { larger }
import ./line { Line }

// What leaving pays: a share of the fund less a fixed charge, or a floor if that's more.
pub data Payout { share: F64, fixed_charge: F64 = 0.0, floor: F64 }
  where share >= 0.0 and fixed_charge >= 0.0 and floor >= 0.0

pub inline fn Payout.amount(self, fund: F64) -> F64 {
  claim result >= @floor and not result < @share * fund - @fixed_charge
  claim result == @floor or result == @share * fund - @fixed_charge

  larger(@share * fund - @fixed_charge, @floor)
}

// Whichever of its two straight lines pays for this fund.
pub inline fn Payout.line_at(self, fund: F64) -> Line {
  if @share * fund - @fixed_charge >= @floor { return @high_line() }
  Line { base: @floor, slope: 0.0 }
}

// The straight line that it pays for the lowest funds. With no floor or fixed charge, it has no
// bend, so that's its share.
pub inline fn Payout.low_line(self) -> Line {
  if @floor > 0.0 { return Line { base: @floor, slope: 0.0 } }
  Line { base: 0.0, slope: if @fixed_charge == 0.0 { @share } else { 0.0 } }
}

pub inline fn Payout.high_line(self) -> Line { Line { base: -@fixed_charge, slope: @share } }
