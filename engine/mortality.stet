// Puts a mortality table's bands in order, and works out who dies in them.

import ./split { Split, nobody }
import ./terms { Band, Market, Problem, years }

// The band at that position in the table ends this many days from today.
pub data BandEnd { day: Int, band: Size }

// Returns the ends that are after today, earliest first. Maturity is `term` days from today.
pub fn ends_of(bands: [Band], market: Market, term: Int) -> List<BandEnd> fails Problem {
  var ends = List<BandEnd>()
  ends.reserve_exact(bands.size)
  for position, band in bands {
    day = market.days_until(band.end)
    if day > 0 { ends.push(BandEnd { day, band: position }) }
  }

  ends.sort_by(end => end.day)
  for i in 1..ends.size {
    if ends[i - 1].day == ends[i].day { fail :repeated_band(bands[ends[i].band].end) }
  }

  // A table that has run out isn't taken for no table, which would value a holder who can't die.
  if bands.max_by(band => market.days_until(band.end)) is some(last) {
    if market.days_until(last.end) < term { fail :short_table(last.end) }
  }

  ends
}

// The largest benefit of a band in which someone may die before the `term` is over, or else 0.
pub fn largest_benefit(bands: [Band], ends: [BandEnd], term: Int) -> F64 {
  var largest = 0.0, start = 0
  for end in ends {
    Band { q, benefit, .. } = bands[end.band]
    if start < term and q > 0.0 and benefit > largest { largest = benefit }
    start = end.day
  }

  largest
}

// Those who die during some days of a band, and the least that they're paid.
pub data Deaths { split: Split, benefit: F64 }

pub const no_deaths = Deaths { split: nobody, benefit: 0.0 }

pub fn deaths_in(band: Band, days: Int) -> Deaths {
  // A benefit that can't be paid may be too large to discount.
  if days == 0 or band.q == 0.0 { return no_deaths }
  Deaths { split: Split.keeping_exp(years(days) * (-band.q).log1p()), benefit: band.benefit }
}
