// Cuts the time until maturity at each cash-out date, and then cuts each period into steps. Since
// the dates come first, none has to be moved to fit the steps.

import ./steps { Share, Steps, Variance }
import ./terms { CashOut, Market, Policy, Problem }

// `start` and `end` are days from today. The holder may have the right to leave as it starts.
pub data Period { start: Int, end: Int, steps: Steps, cash_out: CashOut? }

// The periods run from today to maturity with no gap or overlap, and take steps exactly when they
// take time.
spec fn fills(periods: [Period], term: Int) -> Bool {
  periods.size > 0
    and periods[0].start == 0
    and periods[periods.size - 1].end == term
    and (every i in 1..periods.size { periods[i].start == periods[i - 1].end })
    and every period in periods {
      period.start <= period.end and (period.steps.pairs > 0) == (period.start < period.end)
    }
}

spec fn has_repeat(cash_outs: [CashOut], market: Market) -> Bool {
  any cash_out in cash_outs {
    cash_outs.count(other => market.days_until(other.date) == market.days_until(cash_out.date)) > 1
  }
}

// Returns the period that starts today, and then one for each cash-out date that hasn't passed.
// `variance` is the fund's from today until maturity.
pub fn plan(policy: Policy, market: Market, variance: Variance, up_share: Share) -> List<Period>
    fails Problem {
  require market.days_until(policy.maturity) >= 0

  claim if fails {
    has_repeat(policy.cash_outs, market) or any late in policy.cash_outs {
      market.days_until(late.date) > market.days_until(policy.maturity)
    }
  }

  claim if succeeds { fills(result, market.days_until(policy.maturity)) }

  // No date is skipped.
  claim if succeeds {
    every cash_out in policy.cash_outs {
      market.days_until(cash_out.date) < 0
        or any period in result { identical(period.cash_out, some(cash_out)) }
    }
  }

  // No date is moved.
  claim if succeeds {
    every period in result {
      if period.cash_out is some(cash_out) { period.start == market.days_until(cash_out.date) }
    }
  }

  // No date is used twice, and no two share a step.
  claim if succeeds {
    result[0].cash_out is none and every i in 1..result.size {
      every j in i + 1..result.size { result[i].start < result[j].start }
    }
  }

  term = market.days_until(policy.maturity)
  if policy.cash_outs.first_where(it => market.days_until(it.date) > term) is some(late) {
    fail :after_maturity(late.date)
  }

  upcoming = upcoming_in_order(policy.cash_outs, market)
  List.filled_by(upcoming.size + 1, i => {
    cash_out: CashOut? = if i == 0 { none } else { upcoming[i - 1] }
    start = if i == 0 { 0 } else { market.days_until(upcoming[i - 1].date) }
    end = if i == upcoming.size { term } else { market.days_until(upcoming[i].date) }
    Period { start, end, steps: steps_for(end - start, term, variance, up_share), cash_out }
  })
}

// Two sets of terms for one date are refused, since either could be the one that was meant.
fn upcoming_in_order(cash_outs: [CashOut], market: Market) -> List<CashOut> fails Problem {
  claim if fails { has_repeat(cash_outs, market) }
  claim if succeeds {
    every cash_out in cash_outs {
      market.days_until(cash_out.date) < 0 or any kept in result { identical(kept, cash_out) }
    }
  }

  claim if succeeds {
    every kept in result {
      market.days_until(kept.date) >= 0 and any cash_out in cash_outs { identical(kept, cash_out) }
    }
  }

  claim if succeeds {
    every i in 0..result.size {
      every j in i + 1..result.size {
        market.days_until(result[i].date) < market.days_until(result[j].date)
      }
    }
  }

  var upcoming = cash_outs.filter(cash_out => market.days_until(cash_out.date) >= 0)
  upcoming.sort_by(cash_out => market.days_until(cash_out.date))
  for i in 1..upcoming.size {
    date = upcoming[i].date
    if market.days_until(date) == market.days_until(upcoming[i - 1].date) {
      fail :repeated_date(date)
    }
  }

  upcoming
}

fn steps_for(days: Int, term: Int, variance: Variance, up_share: Share) -> Steps {
  require 0 <= days <= term

  if days == 0 { return Steps.empty() }
  Steps.covering(variance * (F64(days) / F64(term)), up_share)
}
