// Cuts the time until maturity at each cash-out date, and then cuts each period into steps. Since
// the dates come first, none has to be moved to fit the steps.

import ./steps { Share, Steps, Variance }
import ./terms { CashOut, Market, Policy, Problem }

// `start` and `end` are days from today. The holder may have the right to leave as it starts, on
// the terms at that position in the policy's list.
pub data Period { start: i32, end: i32, cash_out: Size? }

// The periods run from today to maturity with no gap or overlap.
spec fn fills(periods: [Period], term: Int) -> Bool {
  periods.size > 0
    and periods[0].start == 0
    and periods[periods.size - 1].end == term
    and (every i in 1..periods.size { periods[i].start == periods[i - 1].end })
    and every period in periods { period.start <= period.end }
}

spec fn has_repeat(cash_outs: [CashOut], market: Market) -> Bool {
  any i in 0..cash_outs.size {
    any j in 0..cash_outs.size {
      i != j and market.days_until(cash_outs[i].date) == market.days_until(cash_outs[j].date)
    }
  }
}

// Returns the period that starts today, and then one for each cash-out date that hasn't passed.
pub fn plan(policy: Policy, market: Market) -> List<Period> fails Problem {
  require market.days_until(policy.maturity) >= 0

  tested claim if fails {
    has_repeat(policy.cash_outs, market) or any late in policy.cash_outs {
      market.days_until(late.date) > market.days_until(policy.maturity)
    }
  }

  tested claim if succeeds { fills(result, market.days_until(policy.maturity)) }

  // No date is skipped.
  tested claim if succeeds {
    every i in 0..policy.cash_outs.size {
      market.days_until(policy.cash_outs[i].date) < 0
        or any period in result { period.cash_out == i }
    }
  }

  // No date is moved.
  tested claim if succeeds {
    every period in result {
      if period.cash_out is some(i) {
        i < policy.cash_outs.size and period.start == market.days_until(policy.cash_outs[i].date)
      }
    }
  }

  // No date is used twice, and no two share a step.
  tested claim if succeeds {
    result[0].cash_out is none and every i in 1..result.size {
      every j in i + 1..result.size { result[i].start < result[j].start }
    }
  }

  term = i32(market.days_until(policy.maturity))
  var periods = List<Period>(), latest = -1, is_in_order = true
  periods.reserve_exact(policy.cash_outs.size + 1)
  periods.push(Period { start: 0, end: term, cash_out: none })
  for i, cash_out in policy.cash_outs {
    day = market.days_until(cash_out.date)
    if day > term { fail :after_maturity(cash_out.date) }
    if day < 0 { continue }
    if day < latest { is_in_order = false }
    latest = day
    periods.push(Period { start: i32(day), end: term, cash_out: i })
  }

  if not is_in_order { periods[1..].sort_by(period => period.start) }
  for i in 1..periods.size {
    // Two sets of terms for one date are refused, since either could be the one that was meant.
    if periods[i - 1].cash_out is some(earlier) and periods[i - 1].start == periods[i].start {
      fail :repeated_date(policy.cash_outs[earlier].date)
    }

    periods[i - 1].end = periods[i].start
  }

  periods
}

// `variance` is the fund's over the `term` days from today until maturity.
pub fn steps_for(days: Int, term: Int, variance: Variance, up_share: Share) -> Steps {
  require 0 <= days <= term

  tested claim (result.pairs > 0) == (days > 0)

  if days == 0 { return Steps.empty() }
  Steps.covering(variance * (F64(days) / F64(term)), up_share)
}
