import ./floats { larger }

// What leaving pays: a share of the fund, or a fixed floor if that's more.
pub data Payout { share: F64, floor: F64 }

pub inline fn Payout.amount(self, fund: F64) -> F64 { larger(@share * fund, @floor) }

// Pays whichever of the two is more.
pub inline fn Payout.best_with(self, other: Payout) -> Payout {
  Payout { share: larger(@share, other.share), floor: larger(@floor, other.floor) }
}
