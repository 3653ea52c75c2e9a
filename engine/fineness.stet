// Decides how fine a grid each period is stepped on.
//
// A grid only sees where a payout bends if the fund has time to spread over several levels before
// an answer is read. So each level is cut into several on the way from today to a close date, and
// from a cash-out date to a close maturity.

import ./layout { Layout, max_cut_spacing }
import ./schedule { Period }

// How many levels take the place of each of the layout's. It's a power of 2.
pub type Fineness = Int where 1 <= it <= finest

// The nth period from either end gets at most an nth of this, which limits the work for a calm fund
// with many dates.
const finest = 128

// Between closer levels than this, rounding would blur delta.
const min_spacing = 5e-6

// Returns a fineness for each period.
pub fn of_periods(periods: [Period], shape: Layout, term: Int) -> List<Fineness> {
  claim result.size == periods.size

  var found = List<Fineness>.filled(periods.size, 1), count = 0
  if shape.variance == 0.0 or shape.spacing > max_cut_spacing { return found }
  for i, period in periods.first_items(finest) {
    if period.end > period.start { count += 1 }
    if count > 0 { found[i] = needed(period.end, term, shape, finest / count) }
  }

  // A cash-out on the day of maturity has a period that takes no time, and so isn't counted.
  end = if periods[periods.size - 1].start == term { periods.size - 1 } else { periods.size }
  var for_boundary: Fineness = 1
  for i in max(end - finest, 0)..periods.size {
    if i < end and periods[i].cash_out is not none {
      for_boundary = needed(term - periods[i].start, term, shape, finest / (end - i))
    }

    found[i] = max(found[i], for_boundary)
  }

  found
}

// The least fineness at which the fund spreads far enough in that many days, or else the most
// that's allowed. On the default grid, that's a standard deviation of nearly 6 levels.
fn needed(days: Int, term: Int, shape: Layout, most: Int) -> Fineness {
  require most <= finest

  variance = shape.variance * (F64(days) / F64(term))
  var fineness = 1
  while variance * F64(fineness * fineness) < F64(shape.levels) / 32.0 {
    if 2 * fineness > most or shape.spacing / F64(2 * fineness) < min_spacing { break }
    fineness *= 2
  }

  fineness
}
