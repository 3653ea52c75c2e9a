// Steps back through a plan's periods to today, and reads the answer.

import ./boundary { Boundary }
import ./course
import ./delta
import ./extent { Extent, WholeGrid, Window }
import ./pace { Pace, Spreading }
import ./plan { Plan }
import ./sweep { Sweep }
import ./terms { Market, Policy }

pub data Valuation {
  value: F64,                  // What the whole policy is worth today, including its fund.
  delta: F64,                  // How much the value rises for each unit that the fund does.
  boundaries: List<Boundary>,  // One for each cash-out date that hasn't passed, earliest first.
  steps: Int,                  // The number of time steps that were taken.
}

pub fn of(plan: Plan, policy: Policy, market: Market) -> Valuation {
  proved require plan.is_for(policy, market)

  if plan.layout.has_fixed_charges { return stepping<WholeGrid>(plan, policy, market) }
  stepping<Window>(plan, policy, market)
}

fn stepping<E: Extent>(plan: Plan, policy: Policy, market: Market) -> Valuation {
  proved require plan.is_for(policy, market) and E.is_whole_grid == plan.layout.has_fixed_charges

  // Each date that hasn't passed gets the cash-out pass, on its own day and on its own terms.
  claim before Sweep.cash_out(_, stop, date) {
    any cash_out in policy.cash_outs {
      cash_out.date == date and course.is_for(stop, market.days_until(date), cash_out, market.fund)
    }
  }

  Plan { layout, periods, finenesses } = plan
  var pace = Pace.new(Spreading { term: layout.term, uncut: layout.uncut })
  (stops, steps) = course.stops(plan, policy, market, edit pace)
  margin = rounding_error(steps)

  var state = Sweep<E>.new(layout, margin, stops[periods.size])
  var boundaries = List<Boundary>(), moving_delta: F64? = none
  boundaries.reserve_exact(min(periods.size - 1, policy.cash_outs.size))
  for i, period in reverse periods {
    invariant state.day == stops[i].basis.day

    // Each cash-out date has had its pass before any step goes back from it.
    invariant not stops[i].basis.has_offer or state.grid.covers(stops[i].payout)
    invariant if i == 0 and periods.size > 1 and periods[1].start == 0 {
      state.grid.covers(stops[1].payout)
    }

    invariant every k in i..periods.size {
      if periods[k].cash_out is some(position) {
        any boundary in boundaries { boundary.date == policy.cash_outs[position].date }
      }
    }

    invariant every boundary in boundaries {
      i < periods.size
        and market.days_until(boundary.date) >= periods[i].start
        and any cash_out in policy.cash_outs { cash_out.date == boundary.date }
    }

    invariant every marked in boundaries { boundary.is_finite(marked) }
    invariant every k in 1..boundaries.size {
      market.days_until(boundaries[k].date) < market.days_until(boundaries[k - 1].date)
    }

    state.step_back(pace.stride(period, finenesses[i]), stops[..=i + 1])
    if period.start == 0 and period.end > 0 and layout.uncut.variance > 0.0 {
      moving_delta = delta.of_moving_fund(state.grid, stops[i], market.fund, margin)
    }

    if period.cash_out is some(position) {
      marked = state.cash_out(stops[i], policy.cash_outs[position].date)
      if not boundary.is_finite(marked) {
        panic("terms that pass the range check have finite boundaries")
      }

      boundaries.push(marked)
    }
  }

  // The answer is read from today's values.
  prove state.day == 0

  boundaries.reverse()

  Valuation {
    value: state.grid.value(state.grid.center()),
    delta: moving_delta else delta.of_still_fund(stops, market.fund, margin),
    boundaries,
    steps,
  }
}

// A generous estimate of the share of a value that's rounding error. The exponentials account for
// the fixed part, and each step adds a few roundings.
fn rounding_error(steps: Int) -> F64 { 1e-12 + 1e-15 * F64(steps) }
