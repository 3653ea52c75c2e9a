// Decides how fine a grid each period is stepped on.
//
// A grid only sees where a payout bends if the fund has time to spread over several levels before
// an answer is read. So each level is cut into several on the way from today to a close date, and
// from a cash-out date to a close end of the term.

import ./layout { max_cut_spacing }
import ./scale { Fineness, Scale, finest }
import ./schedule { Period }

// Between closer levels than this, rounding would blur delta.
const min_spacing = 5e-6

// Returns a fineness for each period. The nth from either end gets at most an nth of the finest,
// which limits the work for a calm fund with many dates.
pub fn of_periods(periods: [Period], uncut: Scale, term: Int) -> List<Fineness> {
  claim result.size == periods.size

  var found = List<Fineness>.filled(periods.size, 1), count = 0
  if uncut.variance == 0.0 or uncut.spacing > max_cut_spacing { return found }
  for i, period in periods.first_items(finest) {
    if period.end > period.start { count += 1 }
    if count > 0 { found[i] = needed(period.end, term, uncut, finest / count) }
  }

  // A cash-out on the term's last day has a period that takes no time, and so isn't counted.
  end = if periods[periods.size - 1].start == term { periods.size - 1 } else { periods.size }
  var for_boundary: Fineness = 1
  for i in max(end - finest, 0)..periods.size {
    if i < end and periods[i].cash_out is not none {
      for_boundary = needed(term - periods[i].start, term, uncut, finest / (end - i))
    }

    found[i] = max(found[i], for_boundary)
  }

  found
}

// The least fineness at which the fund spreads far enough in that many days, or else the most
// that's allowed. On the default grid, that's a standard deviation of nearly 6 levels.
fn needed(days: Int, term: Int, uncut: Scale, most: Int) -> Fineness {
  require most <= finest

  share_of_term = F64(days) / F64(term)
  var scale = uncut
  while 2 * scale.fineness <= most and scale.variance * share_of_term < F64(uncut.levels) / 32.0 {
    finer = uncut.at(2 * scale.fineness)
    if finer.spacing < min_spacing { break }
    scale = finer
  }

  scale.fineness
}
