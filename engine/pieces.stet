// Cuts mortality bands into yearly pieces, counted back from each band's end, so that no death has
// to wait long for a contract date.

import time { Date, Year }
import ./mortality { BandEnd }
import ./terms { Band, Market }

// The same day and month in another year, or 28 February if that year has no 29th.
pub fn anniversary(date: Date, year: Year) -> Date {
  Date { year, month: date.month, day: min(date.day, time.days_in_month(year, date.month)) }
}

// The first piece's end that's after the date, in a band that lasts until `end`.
fn next_end(date: Date, end: Date) -> Date {
  this_year = anniversary(end, date.year)
  if this_year > date { this_year } else { anniversary(end, date.year + 1) }
}

// Takes the bands' own ends, and returns those of their pieces, as far as the first to reach the
// end of the `term`.
pub fn ends_of(bands: [Band], ends: [BandEnd], market: Market, term: Int) -> List<BandEnd> {
  var pieces = List<BandEnd>(), reached = market.today
  pieces.reserve_exact(ends.size)
  for BandEnd { band, .. } in ends {
    while reached < bands[band].end {
      reached = next_end(reached, bands[band].end)
      day = market.days_until(reached)
      pieces.push(BandEnd { day, band })
      if day >= term { return pieces }
    }
  }

  pieces
}
