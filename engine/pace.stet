// Remembers the steps for the few lengths of period that a contract usually has.

import ./fineness { Fineness }
import ./stencil { Stencil }
import ./schedule { Period }
import ./steps { Steps, Variance }

// What the sweep needs to know about the steps for a period of so many days.
pub type Stride {
  pub readonly days: Int,
  pub readonly fineness: Fineness,
  pub readonly pairs: Int,
  pub readonly spread: F64,  // On the layout's own grid, whatever the fineness.
  pub readonly stencil: Stencil,
}
  // A period takes steps exactly when it takes time.
  claim @pairs >= 0 and (@pairs > 0) == (@days > 0)

fn Stride.new(days: Int, fineness: Fineness, spreading: Spreading) -> Stride {
  spec fresh = spreading.steps(days, fineness)
  claim result.days == days and result.fineness == fineness
  claim result.pairs == fresh.pairs and identical(result.stencil.weights, fresh.weights)

  taken = spreading.steps(days, fineness)
  spread = taken.spread() / F64(fineness * fineness)
  Stride { days, fineness, pairs: taken.pairs, spread, stencil: Stencil.new(taken.weights) }
}

// `variance` is the fund's over the `term`, in days, on a grid with this spacing.
pub data Spreading { term: Int, variance: Variance, spacing: F64 }

fn Spreading.steps(self, days: Int, fineness: Fineness) -> Steps {
  // A rise gains more than a fall loses. This share makes them cancel exactly, so that the grid
  // neither creates money nor loses it.
  up_share = 1.0 / (1.0 + (@spacing / F64(fineness)).exp())
  schedule.steps_for(days, @term, @variance * F64(fineness * fineness), up_share)
}

// Months, quarters and years each come in at most four lengths in a row.
const slots = 4

pub type Pace { spreading: Spreading, recent: [Stride; slots] }
  // A remembered stride is never stale.
  claim every slot in @recent {
    identical(slot, Stride.new(slot.days, slot.fineness, @spreading))
  }

pub fn Pace.new(spreading: Spreading) -> Pace {
  Pace { spreading, recent: [Stride.new(0, 1, spreading); slots] }
}

pub inline fn Pace.stride(edit self, period: Period, fineness: Fineness) -> Stride {
  require 0 <= period.start <= period.end

  claim result.days == period.end - period.start and result.fineness == fineness
  claim identical(result, Stride.new(result.days, fineness, @spreading))
  claim identical(self, Pace { ..old self, recent: @recent })

  days = Int(period.end - period.start)
  edit slot = @recent[days % slots]
  if slot.days != days or slot.fineness != fineness {
    slot = Stride.new(days, fineness, @spreading)
  }

  slot
}
