// Cuts mortality bands into yearly pieces, counted back from each band's end, so that no death has
// to wait long for a contract date.

import time { Date, Year }
import ./mortality { BandEnd, are_ends_of, are_in_order }
import ./terms { Band, Market, Policy }

// The same day and month in another year, or 28 February if that year has no 29th.
fn anniversary(date: Date, year: Year) -> Date {
  claim result.year == year and result.month == date.month
  claim result.day == date.day or (date.month == 2 and date.day == 29 and result.day == 28)

  Date { year, month: date.month, day: min(date.day, time.days_in_month(year, date.month)) }
}

// The first piece's end that's after the date, in a band that lasts until `end`.
fn next_end(date: Date, end: Date) -> Date {
  proved require time.epoch_day(date) < time.epoch_day(end)

  claim result == anniversary(end, result.year)
  claim time.epoch_day(date) < time.epoch_day(result) <= time.epoch_day(end)
  claim time.epoch_day(result) - time.epoch_day(date) <= 366
  claim every year: Year {
    not time.epoch_day(date) < time.epoch_day(anniversary(end, year)) < time.epoch_day(result)
  }

  this_year = anniversary(end, date.year)
  if this_year > date { this_year } else { anniversary(end, date.year + 1) }
}

// One of the band's pieces ends on this day. That's an anniversary of its end, which is after today
// and after every band that ends before it.
pub spec fn ends_a_piece(day: Int, band: Band, bands: [Band], market: Market) -> Bool {
  0 < day <= market.days_until(band.end)
    and (any year: Year { market.days_until(anniversary(band.end, year)) == day })
    and every other in bands {
      not day <= market.days_until(other.end) < market.days_until(band.end)
    }
}

// So what's proved of each piece's end holds for each band's too.
pub proof fn a_band_ends_its_last_piece(band: Band, bands: [Band], market: Market) {
  require market.days_until(band.end) > 0

  claim ends_a_piece(market.days_until(band.end), band, bands, market)
}

// A piece that nobody outlives ends on this day, which is after every cash-out date.
pub spec fn is_past_all_holders(day: Int, policy: Policy, market: Market) -> Bool {
  (every cash_out in policy.cash_outs { market.days_until(cash_out.date) < day })
    and any band in policy.mortality {
      band.q == 1.0 and ends_a_piece(day, band, policy.mortality, market)
    }
}

// The policy is over after that many days: on the first such day, or at maturity if that's sooner.
pub spec fn is_term(term: Int, policy: Policy, market: Market) -> Bool {
  to_maturity = market.days_until(policy.maturity)
  (term == to_maturity or (term < to_maturity and is_past_all_holders(term, policy, market)))
    and every day in 0..term { not is_past_all_holders(day, policy, market) }
}

// The days from today until the policy is over. `ends` are the bands' own.
pub fn term_of(policy: Policy, ends: [BandEnd], market: Market) -> Int {
  proved require are_ends_of(ends, policy.mortality, market) and are_in_order(ends)

  claim is_term(result, policy, market)

  to_maturity = market.days_until(policy.maturity)
  if not policy.mortality.any(band => band.q == 1.0) { return to_maturity }

  var reached = market.today
  for at, cash_out in policy.cash_outs {
    invariant every it in policy.cash_outs[..at] {
      market.days_until(it.date) <= market.days_until(reached)
    }

    reached = max(reached, cash_out.date)
  }

  for at, BandEnd { band, .. } in ends {
    invariant market.days_until(reached) >= 0
    invariant every it in policy.cash_outs {
      market.days_until(it.date) <= market.days_until(reached)
    }

    invariant every k in 0..at { ends[k].day <= market.days_until(reached) }
    invariant every day in 0..=market.days_until(reached) {
      not is_past_all_holders(day, policy, market)
    }

    Band { end, q, .. } = policy.mortality[band]
    if end <= reached { continue }
    if q == 1.0 {
      return min(market.days_until(next_end(reached, end)), to_maturity)
    }

    reached = end
  }

  to_maturity
}

// Where the band or piece at that position starts.
spec fn start_of(ends: [BandEnd], position: Int) -> Int {
  if 0 < position <= ends.size { ends[position - 1].day } else { 0 }
}

// No piece's end is missing, up to the `last` day.
spec fn has_each_end(pieces: [BandEnd], bands: [Band], market: Market, last: Int) -> Bool {
  every band in bands {
    every day in 1..=last {
      if ends_a_piece(day, band, bands, market) {
        any piece in pieces { piece.day == day }
      }
    }
  }
}

// Each piece lasts a year at most, and lies in its own band.
spec fn are_yearly(pieces: [BandEnd], ends: [BandEnd]) -> Bool {
  every i in 0..pieces.size {
    pieces[i].day - start_of(pieces, i) <= 366 and any k in 0..ends.size {
      pieces[i].band == ends[k].band
        and start_of(ends, k) <= start_of(pieces, i)
        and pieces[i].day <= ends[k].day
    }
  }
}

// Takes the bands' own ends, and returns those of their pieces, as far as the first to reach the
// end of the `term`.
pub fn piece_ends(bands: [Band], ends: [BandEnd], market: Market, term: Int) -> List<BandEnd> {
  proved require are_ends_of(ends, bands, market) and are_in_order(ends)
  proved require ends.size == 0 or ends[ends.size - 1].day >= term

  claim are_in_order(result) and are_yearly(result, ends)
  claim if ends.size == 0 {
    result.size == 0
  } else {
    result.size > 0 and result[result.size - 1].day >= term
  }

  claim every end in ends {
    end.day >= term or any piece in result { piece.day == end.day }
  }

  claim has_each_end(result, bands, market, term)

  var pieces = List<BandEnd>(), reached = market.today
  pieces.reserve_exact(ends.size)
  for at, BandEnd { band, .. } in ends {
    invariant market.days_until(reached) == start_of(ends, at)
    invariant market.days_until(reached) == start_of(pieces, pieces.size)
    invariant are_in_order(pieces) and are_yearly(pieces, ends)
    invariant every k in 0..at {
      any piece in pieces { piece.day == ends[k].day }
    }

    while reached < bands[band].end {
      invariant start_of(ends, at) <= market.days_until(reached) <= ends[at].day
      invariant market.days_until(reached) == start_of(pieces, pieces.size)
      invariant are_in_order(pieces) and are_yearly(pieces, ends)
      invariant has_each_end(pieces, bands, market, market.days_until(reached))

      reached = next_end(reached, bands[band].end)
      day = market.days_until(reached)
      pieces.push(BandEnd { day, band })
      if day >= term { return pieces }
    }
  }

  pieces
}
