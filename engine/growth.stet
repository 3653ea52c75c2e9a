// Compounds at a constant rate, for many days that lie close together.

import ./terms { years }

// It remembers the last exponential that it took in full, and finds nearby ones from that.
pub type Growth { rate: F64, known_day: Int, known: F64 }

pub fn Growth.new(rate: F64) -> Growth { Growth { rate, known_day: 0, known: 1.0 } }

// What 1 today grows to in that many days.
pub inline fn Growth.after(edit self, days: Int) -> F64 {
  claim if days == 0 { result == 1.0 }

  if days == 0 { return 1.0 }
  x = @rate * (1.0 / 365.0) * F64(days - @known_day)
  if x.abs() > 1.0 / 64.0 {
    @known_day = days
    @known = (@rate * years(days)).exp()
    return @known
  }

  // The first term of the series that's left out is under 2^-54.
  square = x * x
  high_terms = (1.0 / 24.0 + x * (1.0 / 120.0)) + square * (1.0 / 720.0)
  @known * (1.0 + (x + square * ((0.5 + x * (1.0 / 6.0)) + square * high_terms)))
}
