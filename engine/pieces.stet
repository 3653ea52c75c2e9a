// Cuts mortality bands into yearly pieces, counted back from each band's end, so that no death has
// to wait long for a contract date.

import time { Date, Year }
import ./mortality { BandEnd }
import ./terms { Band, Market, Policy }

// The same day and month in another year, or 28 February if that year has no 29th.
pub fn anniversary(date: Date, year: Year) -> Date {
  Date { year, month: date.month, day: min(date.day, time.days_in_month(year, date.month)) }
}

// The first piece's end that's after the date, in a band that lasts until `end`.
fn next_end(date: Date, end: Date) -> Date {
  this_year = anniversary(end, date.year)
  if this_year > date { this_year } else { anniversary(end, date.year + 1) }
}

// The days from today until the policy is over. That's at maturity, unless a piece that nobody
// outlives ends sooner, and after every cash-out date. `ends` are the bands' own.
pub fn term_of(policy: Policy, ends: [BandEnd], market: Market) -> Int {
  to_maturity = market.days_until(policy.maturity)
  if not policy.mortality.any(band => band.q == 1.0) { return to_maturity }

  var reached = market.today
  for cash_out in policy.cash_outs { reached = max(reached, cash_out.date) }
  for BandEnd { band, .. } in ends {
    Band { end, q, .. } = policy.mortality[band]
    if end <= reached { continue }
    if q == 1.0 {
      return min(market.days_until(next_end(reached, end)), to_maturity)
    }

    reached = end
  }

  to_maturity
}

// Takes the bands' own ends, and returns those of their pieces, as far as the first to reach the
// end of the `term`.
pub fn ends_of(bands: [Band], ends: [BandEnd], market: Market, term: Int) -> List<BandEnd> {
  var pieces = List<BandEnd>(), reached = market.today
  pieces.reserve_exact(ends.size)
  for BandEnd { band, .. } in ends {
    while reached < bands[band].end {
      reached = next_end(reached, bands[band].end)
      day = market.days_until(reached)
      pieces.push(BandEnd { day, band })
      if day >= term { return pieces }
    }
  }

  pieces
}
