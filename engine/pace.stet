// Remembers the steps for the few lengths of period that a contract usually has.

import ./scale { Fineness, Scale, Time }
import ./schedule { Period }
import ./stencil { Stencil }
import ./steps { Steps }

// What the sweep needs to know about the steps for a period of so many days.
pub type Stride {
  pub readonly days: Int,
  pub readonly fineness: Fineness,
  pub readonly pairs: Int,
  pub readonly time: Time,
  pub readonly stencil: Stencil,
}
  // A period takes steps exactly when it takes time.
  claim @pairs >= 0 and (@pairs > 0) == (@days > 0)

fn Stride.new(days: Int, fineness: Fineness, spreading: Spreading) -> Stride {
  spec fresh = spreading.steps(days, fineness)
  claim result.days == days and result.fineness == fineness
  claim result.pairs == fresh.pairs and identical(result.stencil.weights, fresh.weights)

  taken = spreading.steps(days, fineness)
  time = spreading.uncut.at(fineness).time_for(taken.spread())
  Stride { days, fineness, pairs: taken.pairs, time, stencil: Stencil.new(taken.weights) }
}

// The fund spreads by the scale's variance over the `term`.
pub data Spreading { term: Int, uncut: Scale }

fn Spreading.steps(self, days: Int, fineness: Fineness) -> Steps {
  scale = @uncut.at(fineness)

  // A rise gains more than a fall loses. This share makes them cancel exactly, so that the grid
  // neither creates money nor loses it.
  up_share = 1.0 / (1.0 + scale.spacing.exp())
  schedule.steps_for(days, @term, scale.variance, up_share)
}

// Months, quarters and years each come in at most four lengths in a row.
const slots = 4

pub type Pace { spreading: Spreading, recent: [Stride; slots] }
  // A remembered stride is never stale.
  claim every slot in @recent {
    identical(slot, Stride.new(slot.days, slot.fineness, @spreading))
  }

pub fn Pace.new(spreading: Spreading) -> Pace {
  Pace { spreading, recent: [Stride.new(0, 1, spreading); slots] }
}

pub inline fn Pace.stride(edit self, period: Period, fineness: Fineness) -> Stride {
  require 0 <= period.start <= period.end

  claim result.days == period.end - period.start and result.fineness == fineness
  claim identical(result, Stride.new(result.days, fineness, @spreading))
  claim identical(self, Pace { ..old self, recent: @recent })

  days = Int(period.end - period.start)
  edit slot = @recent[days % slots]
  if slot.days != days or slot.fineness != fineness {
    slot = Stride.new(days, fineness, @spreading)
  }

  slot
}
