// How the holders in force divide on some date, into those who are paid off and those who go on.

import ./steps { Share }

pub type Split { pub readonly paid: Share, pub readonly kept: Share }
  // Nobody is paid twice, and nobody is forgotten.
  claim (@paid + @kept - 1.0).abs() <= 1e-15

pub const nobody = Split.paying(0.0)

pub inline fn Split.paying(paid: Share) -> Split {
  claim identical(result.paid, paid)

  Split { paid, kept: 1.0 - paid }
}

// A share of e^`exponent` goes on. Whichever part is smaller is worked out first, so that it isn't
// lost in the other's rounding.
pub fn Split.keeping_exp(exponent: F64) -> Split {
  require exponent <= 0.0

  if exponent > -0.5 { return Split.paying(-exponent.expm1()) }
  kept: Share = exponent.exp()
  Split { paid: 1.0 - kept, kept }
}

// The average over all of the holders.
pub inline fn Split.blend(self, if_kept: F64, if_paid: F64) -> F64 {
  claim identical(result, @kept * if_kept + @paid * if_paid)

  // If both groups get the same amount, no money is made or lost.
  claim if if_kept == if_paid and 1e-10 <= if_kept <= 1e18 {
    (result - if_kept).abs() <= 1e-14 * if_kept
  }

  @kept * if_kept + @paid * if_paid
}
