// Values a savings guarantee by stepping backward over a grid of fund values, and marks where
// cashing out beats staying.

pub module

import ./engine/boundary { Search }
import ./engine/grid { Grid }
import ./engine/growth { Growth }
import ./engine/layout { Layout }
import ./engine/payout { Payout }
import ./engine/schedule { Pace, Period }
import ./engine/steps { Steps }
import ./engine/terms

pub type Policy = terms.Policy
pub type CashOut = terms.CashOut
pub type Market = terms.Market
pub type Options = terms.Options
pub type Problem = terms.Problem
pub type Boundary = boundary.Boundary
pub type Threshold = boundary.Threshold

pub data Valuation {
  value: F64,                  // What the whole policy is worth today, including its fund.
  delta: F64,                  // How much the value rises for each unit that the fund does.
  boundaries: List<Boundary>,  // One for each cash-out date that hasn't passed, earliest first.
  steps: Int,                  // The number of time steps that were taken.
}

pub fn value(policy: Policy, market: Market, options: Options = Options {}) -> Valuation
    fails Problem {
  tested claim if succeeds {
    every cash_out in policy.cash_outs {
      cash_out.date != market.today or result.value >= cash_out.amount(market.fund)
    }
  }

  terms.check_terms(policy, market, options)
  shape = Layout.new(policy, market, options)
  periods = schedule.plan(policy, market)
  term = market.days_until(policy.maturity)
  pace = Pace { term, variance: shape.variance, up_share: shape.up_share }
  all_steps = 2 * periods.sum(period => pace.steps(period).pairs)
  search = Search { reach: shape.reach, margin: rounding_error(all_steps) }
  payouts = present_payouts(policy, market, periods)

  var values = Grid.new(shape.levels, shape.spacing, payouts[periods.size])
  var boundaries = List<Boundary>()
  var expected = Growth.new(market.interest - policy.fee)
  boundaries.reserve_exact(periods.size - 1)
  for i, period in reverse periods {
    Steps { pairs, weights } = pace.steps(period)
    var left = pairs
    while left > 0 {
      run = min(left, shape.longest_run)
      values.step_back(weights, run, 0, shape.levels - 1)
      left -= run
    }

    if period.cash_out is some(position) {
      center_fund = market.fund * expected.after(period.start)
      boundaries.push(search.find(values, center_fund, policy.cash_outs[position].date, payouts[i]))
      values.raise_to(payouts[i])
    }
  }

  boundaries.reverse()
  Valuation {
    value: values.value(values.center()),
    delta: slope_at_center(values, market.fund),
    boundaries,
    steps: all_steps,
  }
}

// What leaving pays as each period starts, and lastly at maturity. These are in the grid's terms:
// today's money, for a level's multiple in place of its fund.
fn present_payouts(policy: Policy, market: Market, periods: [Period]) -> List<Payout> {
  var discount = Growth.new(-market.interest), after_fees = Growth.new(-policy.fee)
  List.filled_by(periods.size + 1, i => {
    (payout, day) = if i == periods.size {
      (Payout { share: 1.0, floor: policy.guarantee }, periods[i - 1].end)
    } else if periods[i].cash_out is some(position) {
      (terms.payout_of(policy.cash_outs[position]), periods[i].start)
    } else {
      return Payout { share: 0.0, floor: 0.0 }
    }

    Payout {
      share: payout.share * (market.fund * after_fees.after(day)),
      floor: payout.floor * discount.after(day),
    }
  })
}

// A generous estimate of the share of a value that's rounding error. The exponentials account for
// the fixed part, and each step adds a few roundings.
fn rounding_error(steps: Int) -> F64 { 1e-12 + 1e-15 * F64(steps) }

fn slope_at_center(values: Grid, center_fund: F64) -> F64 {
  below = values.center() - 1
  above = values.center() + 1
  rise = values.value(above) - values.value(below)
  rise / (center_fund * (values.multiple(above) - values.multiple(below)))
}
