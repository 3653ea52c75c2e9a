// The measurements of a grid. Only this module turns one grid's into another's.
//
// Everywhere else, a level is one of the grid at hand, and a time means the same on every grid.

import ./steps { Variance }

pub const finest = 128

// How many levels take the place of each one of the uncut grid. It's a power of 2, so no
// conversion here rounds.
pub type Fineness = Int where 1 <= it <= finest

// Time is counted from today, by how far the steps can spread a bend and not in days. Its unit is a
// `Steps.spread` of 1 on the uncut grid.
pub type Time = F64

pub type Scale {
  pub readonly fineness: Fineness,
  pub readonly levels: Size,
  pub readonly spacing: F64,        // The logarithm of the ratio between neighboring funds.
  pub readonly reach: Size,         // How many levels on each side of the center are accurate.
  pub readonly variance: Variance,  // From today until the policy is over.
}

pub fn Scale.uncut(levels: Size, spacing: F64, reach: Size, variance: Variance) -> Scale {
  Scale { fineness: 1, levels, spacing, reach, variance }
}

// The scale of the grid that covers the same funds at another fineness.
pub inline fn Scale.at(self, fineness: Fineness) -> Scale {
  ratio = F64(fineness) / F64(@fineness)
  Scale {
    fineness,
    levels: @levels / @fineness * fineness,
    spacing: @spacing / ratio,
    reach: @reach / @fineness * fineness,
    variance: @variance * (ratio * ratio),
  }
}

// Where a level of the other grid falls on this one, which may be between two levels.
pub fn Scale.place_of(self, level: F64, other: Scale) -> F64 {
  level * (F64(@fineness) / F64(other.fineness))
}

// How far a bend spreads on this grid in that much time, as a variance in its levels.
pub inline fn Scale.spread_in(self, time: Time) -> F64 { time * F64(@fineness * @fineness) }

pub inline fn Scale.time_for(self, spread: F64) -> Time { spread / F64(@fineness * @fineness) }
