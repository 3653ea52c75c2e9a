// Puts a mortality table's bands in order, and works out who dies in them.

import ./split { Split, nobody }
import ./terms { Band, Market, Problem, years }

// The band at that position in the table, or a piece of it, ends this many days from today.
pub data BandEnd { day: Int, band: Size }

// Two bands have the same end after today, or there are bands and they all end before maturity.
pub spec fn is_bad_table(bands: [Band], market: Market, to_maturity: Int) -> Bool {
  has_repeat(bands, market)
    or (bands.size > 0 and every band in bands { market.days_until(band.end) < to_maturity })
}

spec fn has_repeat(bands: [Band], market: Market) -> Bool {
  any i in 0..bands.size {
    any j in 0..bands.size {
      i != j
        and market.days_until(bands[i].end) > 0
        and market.days_until(bands[i].end) == market.days_until(bands[j].end)
    }
  }
}

pub spec fn are_in_order(ends: [BandEnd]) -> Bool {
  every i in 0..ends.size {
    ends[i].day > 0 and every j in i + 1..ends.size { ends[i].day < ends[j].day }
  }
}

// Each of the ends is its own band's, and no band that ends after today is missing.
pub spec fn are_ends_of(ends: [BandEnd], bands: [Band], market: Market) -> Bool {
  (every end in ends {
    end.band < bands.size and end.day == market.days_until(bands[end.band].end) and end.day > 0
  })
    and every i in 0..bands.size {
      market.days_until(bands[i].end) <= 0 or any end in ends { end.band == i }
    }
}

// Returns the bands' ends that are after today, earliest first.
pub fn band_ends(bands: [Band], market: Market, to_maturity: Int) -> List<BandEnd> fails Problem {
  claim fails == is_bad_table(bands, market, to_maturity)
  claim if succeeds { are_ends_of(result, bands, market) and are_in_order(result) }
  claim if succeeds {
    result.size == 0 or result[result.size - 1].day >= to_maturity
  }

  var ends = List<BandEnd>()
  ends.reserve_exact(bands.size)
  for position, band in bands {
    invariant are_ends_of(ends, bands[..position], market)
    invariant every i in 0..ends.size {
      every j in i + 1..ends.size { ends[i].band != ends[j].band }
    }

    day = market.days_until(band.end)
    if day > 0 { ends.push(BandEnd { day, band: position }) }
  }

  ends.sort_by(end => end.day)
  prove are_ends_of(ends, bands, market)
  for i in 1..ends.size {
    if ends[i - 1].day == ends[i].day { fail :repeated_band(bands[ends[i].band].end) }
  }

  prove are_in_order(ends)

  // A table that has run out isn't taken for no table, which would value a holder who can't die.
  if bands.max_by(band => market.days_until(band.end)) is some(last) {
    if market.days_until(last.end) < to_maturity { fail :short_table(last.end) }
  }

  ends
}

// The largest benefit of a band in which someone may die before the `term` is over, or else 0.
pub fn largest_benefit(bands: [Band], ends: [BandEnd], term: Int) -> F64 {
  var largest = 0.0, start = 0
  for end in ends {
    Band { q, benefit, .. } = bands[end.band]
    if start < term and q > 0.0 and benefit > largest { largest = benefit }
    start = end.day
  }

  largest
}

// Those who die during some days of a band, and the least that they're paid.
pub data Deaths { split: Split, benefit: F64 }

pub const no_deaths = Deaths { split: nobody, benefit: 0.0 }

pub fn deaths_in(band: Band, days: Int) -> Deaths {
  claim if days == 0 or band.q == 0.0 {
    result.split.paid == 0.0
  } else {
    identical(result.benefit, band.benefit)
  }

  // A benefit that can't be paid may be too large to discount.
  if days == 0 or band.q == 0.0 { return no_deaths }
  Deaths { split: Split.keeping_exp(years(days) * (-band.q).log1p()), benefit: band.benefit }
}
