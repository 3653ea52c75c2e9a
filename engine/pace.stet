// Remembers the steps for the few lengths of period that a contract usually has.

import ./stencil { Stencil }
import ./schedule { Period }
import ./steps { Share, Variance }

// What the sweep needs to know about the steps for a period of so many days.
pub type Stride {
  pub readonly days: Int,
  pub readonly pairs: Int,
  pub readonly spread: F64,
  pub readonly stencil: Stencil,
}
  // A period takes steps exactly when it takes time.
  claim @pairs >= 0 and (@pairs > 0) == (@days > 0)

fn Stride.new(days: Int, term: Int, variance: Variance, up_share: Share) -> Stride {
  spec fresh = schedule.steps_for(days, term, variance, up_share)
  claim result.days == days
  claim result.pairs == fresh.pairs and identical(result.stencil.weights, fresh.weights)

  taken = schedule.steps_for(days, term, variance, up_share)
  Stride { days, pairs: taken.pairs, spread: taken.spread(), stencil: Stencil.new(taken.weights) }
}

// Months, quarters and years each come in at most four lengths in a row.
const slots = 4

pub type Pace { term: Int, variance: Variance, up_share: Share, recent: [Stride; slots] }
  // A remembered stride is never stale.
  claim every slot in @recent {
    identical(slot, Stride.new(slot.days, @term, @variance, @up_share))
  }

// `variance` is the fund's over the `term` days from today until maturity.
pub fn Pace.new(term: Int, variance: Variance, up_share: Share) -> Pace {
  Pace { term, variance, up_share, recent: [Stride.new(0, term, variance, up_share); slots] }
}

pub inline fn Pace.stride(edit self, period: Period) -> Stride {
  require 0 <= period.start <= period.end

  claim result.days == period.end - period.start
  claim identical(result, Stride.new(result.days, @term, @variance, @up_share))
  claim identical(self, Pace { ..old self, recent: @recent })

  days = Int(period.end - period.start)
  edit slot = @recent[days % slots]
  if slot.days != days { slot = Stride.new(days, @term, @variance, @up_share) }
  slot
}
