// Puts a mortality table's bands in order.

import ./terms { Band, Market, Problem }

// The band at that position in the table ends this many days from today.
pub data BandEnd { day: Int, band: Size }

// Returns the ends that are after today, earliest first. Maturity is `term` days from today.
pub fn ends_of(bands: [Band], market: Market, term: Int) -> List<BandEnd> fails Problem {
  var ends = List<BandEnd>()
  ends.reserve_exact(bands.size)
  for position, band in bands {
    day = market.days_until(band.end)
    if day > 0 { ends.push(BandEnd { day, band: position }) }
  }

  ends.sort_by(end => end.day)
  for i in 1..ends.size {
    if ends[i - 1].day == ends[i].day { fail :repeated_band(bands[ends[i].band].end) }
  }

  // A table that has run out isn't taken for no table, which would value a holder who can't die.
  if bands.max_by(band => market.days_until(band.end)) is some(last) {
    if market.days_until(last.end) < term { fail :short_table(last.end) }
  }

  ends
}
