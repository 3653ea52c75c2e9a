// Steps back through a plan's periods to today, and reads the answer.

import ./boundary { Boundary }
import ./course
import ./delta
import ./extent { Extent, WholeGrid, Window }
import ./layout { any_fixed_charge }
import ./pace { Pace, Spreading }
import ./plan { Plan }
import ./stop { Stop }
import ./sweep { Sweep }
import ./terms { Market, Policy }

pub data Valuation {
  value: F64,                  // What the whole policy is worth today, including its fund.
  delta: F64,                  // How much the value rises for each unit that the fund does.
  boundaries: List<Boundary>,  // One for each cash-out date that hasn't passed, earliest first.
  steps: Int,                  // The number of time steps that were taken.
}

// The policy is worth at least what leaving today pays, if the holder may.
pub spec fn covers_leaving_today(value: F64, policy: Policy, market: Market) -> Bool {
  every cash_out in policy.cash_outs {
    cash_out.date != market.today or value >= cash_out.amount(market.fund)
  }
}

// Each cash-out date that hasn't passed has a boundary. There are no others, and they're in order.
pub spec fn mark_each_date(boundaries: [Boundary], policy: Policy, market: Market) -> Bool {
  (every cash_out in policy.cash_outs {
    market.days_until(cash_out.date) < 0
      or any boundary in boundaries { boundary.date == cash_out.date }
  })
    and (every boundary in boundaries {
      market.days_until(boundary.date) >= 0
        and any cash_out in policy.cash_outs { cash_out.date == boundary.date }
    })
    and every i in 1..boundaries.size {
      market.days_until(boundaries[i - 1].date) < market.days_until(boundaries[i].date)
    }
}

pub fn of(plan: Plan, policy: Policy, market: Market) -> Valuation {
  proved require plan.is_for(policy, market)

  claim covers_leaving_today(result.value, policy, market)
  claim mark_each_date(result.boundaries, policy, market)
  claim every marked in result.boundaries { boundary.is_finite(marked) }

  var pace = Pace.new(Spreading { term: plan.layout.term, uncut: plan.layout.uncut })
  (stops, steps) = course.stops(plan, policy, market, edit pace)
  margin = rounding_error(steps)
  swept = if plan.layout.has_fixed_charges {
    sweep_back<WholeGrid>(plan, stops, policy, market, margin, edit pace)
  } else {
    sweep_back<Window>(plan, stops, policy, market, margin, edit pace)
  }

  Valuation {
    value: swept.value,
    delta: swept.moving_delta else delta.of_still_fund(stops, market.fund, margin),
    boundaries: take swept.boundaries,
    steps,
  }
}

// What's read from the grid. It only gives a delta for a fund that can move.
type Swept { value: F64, moving_delta: F64?, boundaries: List<Boundary> }

fn sweep_back<E: Extent>(
  plan: Plan,
  stops: [Stop],
  policy: Policy,
  market: Market,
  margin: F64,
  edit pace: Pace,
) -> Swept {
  proved require plan.has_each_cash_out(policy, market)
  proved require course.are_along(stops, plan.periods, policy, market.fund)
  proved require E.is_whole_grid == any_fixed_charge(policy.cash_outs, market)

  claim covers_leaving_today(result.value, policy, market)
  claim mark_each_date(result.boundaries, policy, market)
  claim every marked in result.boundaries { boundary.is_finite(marked) }

  // Each date that hasn't passed gets the cash-out pass, on its own day and on its own terms.
  claim before Sweep.cash_out(_, stop, date) {
    any cash_out in policy.cash_outs {
      cash_out.date == date and course.is_for(stop, market.days_until(date), cash_out, market.fund)
    }
  }

  Plan { layout, periods, finenesses } = plan
  var state = Sweep<E>.new(layout, margin, stops[periods.size])
  var boundaries = List<Boundary>(), moving_delta: F64? = none
  boundaries.reserve_exact(min(periods.size - 1, policy.cash_outs.size))
  for i, period in reverse periods {
    invariant state.day == stops[i].basis.day

    // Each cash-out date has had its pass before any step goes back from it.
    invariant not stops[i].basis.has_offer or state.grid.covers(stops[i].payout)
    invariant if i == 0 and periods.size > 1 and periods[1].start == 0 {
      state.grid.covers(stops[1].payout)
    }

    invariant every k in i..periods.size {
      if periods[k].cash_out is some(position) {
        any boundary in boundaries { boundary.date == policy.cash_outs[position].date }
      }
    }

    invariant every boundary in boundaries {
      i < periods.size
        and market.days_until(boundary.date) >= periods[i].start
        and any cash_out in policy.cash_outs { cash_out.date == boundary.date }
    }

    invariant every marked in boundaries { boundary.is_finite(marked) }
    invariant every k in 1..boundaries.size {
      market.days_until(boundaries[k].date) < market.days_until(boundaries[k - 1].date)
    }

    state.step_back(pace.stride(period, finenesses[i]), stops[..=i + 1])
    if period.start == 0 and period.end > 0 and layout.uncut.variance > 0.0 {
      moving_delta = delta.of_moving_fund(state.grid, stops[i], market.fund, margin)
    }

    if period.cash_out is some(position) {
      marked = state.cash_out(stops[i], policy.cash_outs[position].date)
      if not boundary.is_finite(marked) {
        panic("terms that pass the range check have finite boundaries")
      }

      boundaries.push(marked)
    }
  }

  // The answer is read from today's values.
  prove state.day == 0

  boundaries.reverse()
  Swept { value: state.grid.value(state.grid.center()), moving_delta, boundaries }
}

// A generous estimate of the share of a value that's rounding error. The exponentials account for
// the fixed part, and each step adds a few roundings.
fn rounding_error(steps: Int) -> F64 { 1e-12 + 1e-15 * F64(steps) }
