// Cuts the term into periods at each cash-out date and each piece's end, and then cuts each period
// into steps. Since the dates come first, none has to be moved to fit the steps.

import ./mortality { BandEnd }
import ./steps { Share, Steps, Variance }
import ./terms { CashOut, Market, Policy, Problem }

// `start` and `end` are days from today. The holder may have the right to leave as it starts, on
// the terms at that position in the policy's list. `band` is likewise the one that it lies in.
pub data Period { start: i32, end: i32, cash_out: Size?, band: Size? = none }

// The periods run from today until the policy is over, with no gap or overlap.
pub spec fn fills(periods: [Period], term: Int) -> Bool {
  periods.size > 0
    and periods[0].start == 0
    and periods[periods.size - 1].end == term
    and (every i in 1..periods.size { periods[i].start == periods[i - 1].end })
    and every period in periods { period.start <= period.end }
}

pub spec fn starts_just_one(day: Int, periods: [Period]) -> Bool {
  any i in 0..periods.size {
    every j in 0..periods.size { (periods[j].start == day) == (j == i) }
  }
}

// Some date is after the last day, or is listed twice and hasn't passed.
pub spec fn has_bad_date(policy: Policy, market: Market, last_day: Int) -> Bool {
  has_repeat(policy.cash_outs, market)
    or any late in policy.cash_outs { market.days_until(late.date) > last_day }
}

spec fn has_repeat(cash_outs: [CashOut], market: Market) -> Bool {
  any i in 0..cash_outs.size {
    any j in 0..cash_outs.size {
      i != j
        and market.days_until(cash_outs[i].date) >= 0
        and market.days_until(cash_outs[i].date) == market.days_until(cash_outs[j].date)
    }
  }
}

// Returns the period that starts today, and then one for each cash-out date that hasn't passed.
pub fn cut_at_cash_outs(policy: Policy, market: Market, term: Int) -> List<Period> fails Problem {
  require term >= 0

  claim fails == has_bad_date(policy, market, term)
  claim if succeeds { fills(result, term) }

  // No date is skipped.
  claim if succeeds {
    every i in 0..policy.cash_outs.size {
      market.days_until(policy.cash_outs[i].date) < 0
        or any period in result { period.cash_out == i }
    }
  }

  // No date is moved.
  claim if succeeds {
    every period in result {
      if period.cash_out is some(i) {
        i < policy.cash_outs.size and period.start == market.days_until(policy.cash_outs[i].date)
      }
    }
  }

  // Each period but the first starts with a date.
  claim if succeeds {
    every i in 1..result.size { result[i].cash_out is not none }
  }

  // No date is used twice, and no two share a step.
  claim if succeeds {
    result[0].cash_out is none and every i in 1..result.size {
      every j in i + 1..result.size { result[i].start < result[j].start }
    }
  }

  claim if succeeds {
    every period in result { period.band is none }
  }

  var periods = open_periods(policy.cash_outs, market, i32(term))
  for i in 1..periods.size {
    // Two sets of terms for one date are refused, since either could be the one that was meant.
    if periods[i - 1].cash_out is some(earlier) and periods[i - 1].start == periods[i].start {
      fail :repeated_date(policy.cash_outs[earlier].date)
    }

    periods[i - 1].end = periods[i].start
  }

  prove every i in 1..periods.size {
    every j in i + 1..periods.size { periods[i].start < periods[j].start }
  }

  periods
}

// Returns the same periods as `cut_at_cash_outs`, except that each lasts to the term's end.
fn open_periods(cash_outs: [CashOut], market: Market, term: i32) -> List<Period> fails Problem {
  require term >= 0

  claim if fails {
    any late in cash_outs { market.days_until(late.date) > term }
  }

  claim if succeeds {
    result.size > 0 and result[0] == Period { start: 0, end: term, cash_out: none }
  }

  claim if succeeds {
    every k in 1..result.size {
      result[k].cash_out is some(i)
        and i < cash_outs.size
        and result[k].start == market.days_until(cash_outs[i].date)
        and 0 <= result[k].start <= term
        and result[k].end == term
        and result[k].band is none
    }
  }

  claim if succeeds {
    every i in 0..cash_outs.size {
      market.days_until(cash_outs[i].date) < 0
        or any k in 1..result.size { result[k].cash_out == i }
    }
  }

  claim if succeeds {
    every k in 1..result.size {
      every j in k + 1..result.size {
        result[k].start <= result[j].start and result[k].cash_out != result[j].cash_out
      }
    }
  }

  var periods = List<Period>(), latest = -1, is_in_order = true
  periods.reserve_exact(cash_outs.size + 1)
  periods.push(Period { start: 0, end: term, cash_out: none })
  for at, cash_out in cash_outs {
    invariant every k in 1..periods.size {
      periods[k].cash_out is some(i)
        and i < at
        and periods[k].start == market.days_until(cash_outs[i].date)
        and 0 <= periods[k].start <= term
        and periods[k].end == term
        and periods[k].band is none
    }

    invariant every k in 1..periods.size {
      every j in k + 1..periods.size { periods[k].cash_out != periods[j].cash_out }
    }

    invariant if is_in_order {
      every k in 1..periods.size {
        periods[k].start <= latest
          and every j in k + 1..periods.size { periods[k].start <= periods[j].start }
      }
    }

    day = market.days_until(cash_out.date)
    if day > term { fail :after_maturity(cash_out.date) }
    if day < 0 { continue }
    if day < latest { is_in_order = false }
    latest = day
    periods.push(Period { start: i32(day), end: term, cash_out: at })
  }

  if not is_in_order {
    spec before = periods
    periods[1..].sort_by(period => period.start)
    prove every k in 1..before.size { periods[1..].has(before[1..][k - 1]) }
  }

  periods
}

// The first period starts today with no date, and each of the others starts later than the last.
pub spec fn start_in_order(periods: [Period]) -> Bool {
  periods[0].cash_out is none and every i in 1..periods.size {
    every j in i + 1..periods.size { periods[i].start < periods[j].start }
  }
}

// Wherever one of the periods starts, a part starts on the same terms.
spec fn keeps_dates(parts: [Period], periods: [Period]) -> Bool {
  every period in periods {
    any part in parts {
      part.start == period.start and part.cash_out == period.cash_out
    }
  }
}

spec fn starts_on_a_date(part: Period, periods: [Period], ends: [BandEnd]) -> Bool {
  if part.cash_out is none {
    return any end in ends { end.day == part.start }
  }

  any period in periods {
    period.start == part.start and period.cash_out == part.cash_out
  }
}

// The band lasts to the part's end, and the one before it was over by the part's start.
spec fn lies_in_its_band(part: Period, ends: [BandEnd]) -> Bool {
  any k in 0..ends.size {
    part.band == ends[k].band
      and part.end <= ends[k].day
      and (k == 0 or ends[k - 1].day <= part.start)
  }
}

// Cuts those periods into parts wherever a piece of a band ends inside one. Each part is a period
// too, and is given its band.
pub fn cut_at_bands(
  take periods: List<Period>,
  ends: [BandEnd],
  term: ProofOnly<Int>,
) -> List<Period> {
  spec dated = old periods
  proved require fills(dated, term) and start_in_order(dated)
  proved require every i, period in dated {
    period.band is none and (i == 0 or period.cash_out is not none)
  }

  proved require mortality.are_in_order(ends)
    and (ends.size == 0 or ends[ends.size - 1].day >= term)

  // No two dates share a step.
  claim fills(result, term) and start_in_order(result)

  // No date is skipped or moved.
  claim keeps_dates(result, dated)
  claim every end in ends {
    end.day >= term or any part in result { part.start == end.day }
  }

  // There are no other cuts, and each part has its own band.
  claim every i in 1..result.size { starts_on_a_date(result[i], dated, ends) }
  claim every part in result {
    if ends.size == 0 { part.band is none } else { lies_in_its_band(part, ends) }
  }

  if ends.is_empty() { return periods }
  var parts = List<Period>(), next = 0
  parts.reserve_exact(periods.size + ends.size)
  for at, period in periods {
    invariant if at == 0 {
      parts.size == 0 and next == 0
    } else {
      fills(parts, periods[at - 1].end) and start_in_order(parts)
    }

    // No date so far has been skipped, and no cut has been made without one.
    invariant keeps_dates(parts, periods[..at])
    invariant every k in 0..next {
      ends[k].day < periods[at - 1].end and any part in parts { part.start == ends[k].day }
    }

    invariant at == 0 or ends[next].day >= periods[at - 1].end
    invariant every i in 1..parts.size { starts_on_a_date(parts[i], periods, ends) }

    var rest = period
    while ends[next].day < period.end {
      invariant 0 <= next < ends.size and rest.end == period.end and ends[next].day >= rest.start
      invariant rest == period or (period.start < rest.start < rest.end and rest.cash_out is none)
      invariant if parts.size == 0 {
        at == 0 and rest == period
      } else {
        fills(parts, rest.start) and start_in_order(parts) and starts_on_a_date(rest, periods, ends)
      }

      invariant parts.size <= 1 or parts[parts.size - 1].start < rest.start

      // Once this period has been cut, its own date is among the parts too.
      invariant keeps_dates(parts, periods[..at])
        and (rest == period or any part in parts {
          part.start == period.start and part.cash_out == period.cash_out
        })

      invariant next == 0 or ends[next - 1].day <= rest.start
      invariant every part in parts { lies_in_its_band(part, ends) }

      // A piece that ends on a cash-out date needs no cut of its own.
      if ends[next].day > rest.start {
        day = i32(ends[next].day)
        parts.push(Period { ..rest, end: day, band: ends[next].band })
        rest = Period { start: day, end: period.end, cash_out: none }
      }

      next += 1
    }

    parts.push(Period { ..rest, band: ends[next].band })
  }

  parts
}

// `variance` is the fund's over the whole `term`.
pub fn steps_for(days: Int, term: Int, variance: Variance, up_share: Share) -> Steps {
  require 0 <= days <= term

  claim result.pairs >= 0 and (result.pairs > 0) == (days > 0)

  if days == 0 { return Steps.empty() }
  Steps.covering(variance * (F64(days) / F64(term)), up_share)
}
