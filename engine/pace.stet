// Remembers the steps for the few lengths of period that a contract usually has.

import ./rows { Stencil }
import ./schedule { Period }
import ./steps { Share, Steps, Variance }

// What the sweep needs to know about the steps for a period of so many days.
pub data Stride { days: Int, pairs: Int, spread: F64, stencil: Stencil }

// Months, quarters and years each come in at most four lengths in a row.
const slots = 4

pub type Pace { term: Int, variance: Variance, up_share: Share, recent: [Stride; slots] }

// `variance` is the fund's over the `term` days from today until maturity.
pub fn Pace.new(term: Int, variance: Variance, up_share: Share) -> Pace {
  Pace { term, variance, up_share, recent: [stride_of(0, Steps.empty()); slots] }
}

pub inline fn Pace.stride(edit self, period: Period) -> Stride {
  require 0 <= period.start <= period.end

  days = Int(period.end - period.start)
  edit slot = @recent[days % slots]
  if slot.days != days {
    slot = stride_of(days, schedule.steps_for(days, @term, @variance, @up_share))
  }

  slot
}

fn stride_of(days: Int, taken: Steps) -> Stride {
  Stride { days, pairs: taken.pairs, spread: taken.spread(), stencil: Stencil.new(taken.weights) }
}
