// Values a savings guarantee by stepping backward over a grid of fund values, and marks where
// cashing out beats staying.

pub module

import ./engine/boundary { Search }
import ./engine/grid { Grid, Payout }
import ./engine/layout { Layout }
import ./engine/schedule
import ./engine/terms { years }

pub type Policy = terms.Policy
pub type CashOut = terms.CashOut
pub type Market = terms.Market
pub type Options = terms.Options
pub type Problem = terms.Problem
pub type Boundary = boundary.Boundary
pub type Threshold = boundary.Threshold

pub data Valuation {
  value: F64,                  // What the whole policy is worth today, including its fund.
  delta: F64,                  // How much the value rises for each unit that the fund does.
  boundaries: List<Boundary>,  // One for each cash-out date that hasn't passed, earliest first.
  steps: Int,                  // The number of time steps that were taken.
}

pub fn value(policy: Policy, market: Market, options: Options = Options {}) -> Valuation
    fails Problem {
  tested claim if succeeds {
    every cash_out in policy.cash_outs {
      cash_out.date != market.today or result.value >= cash_out.amount(market.fund)
    }
  }

  terms.check_terms(policy, market, options)
  shape = Layout.new(policy, market, options)
  periods = schedule.plan(policy, market, shape.variance, shape.up_share)
  steps = 2 * periods.sum(period => period.steps.pairs)
  search = Search { reach: shape.reach, margin: rounding_error(steps) }

  var values = Grid.new(shape.levels, shape.spacing), boundaries = List<Boundary>()
  at_maturity = Payout { share: 1.0, floor: policy.guarantee }
  term = market.days_until(policy.maturity)
  values.raise_to(discounted(at_maturity, market, term), expected_fund(policy, market, term))
  for period in reverse periods {
    var pairs = period.steps.pairs
    while pairs > 0 {
      run = min(pairs, shape.longest_run)
      values.step_back(period.steps.weights, run)
      pairs -= run
    }

    if period.cash_out is some(cash_out) {
      payout = discounted(terms.payout(cash_out), market, period.start)
      center_fund = expected_fund(policy, market, period.start)
      boundaries.push(search.find(values, center_fund, cash_out.date, payout))
      values.raise_to(payout, center_fund)
    }
  }

  boundaries.reverse()
  Valuation {
    value: values.value(values.center()),
    delta: slope_at_center(values, market.fund),
    boundaries,
    steps,
  }
}

// What a payout some days from today is worth in today's money.
fn discounted(payout: Payout, market: Market, days: Int) -> Payout {
  discount = (-market.interest * years(days)).exp()
  Payout { share: payout.share * discount, floor: payout.floor * discount }
}

// The fund at the grid's center, some days from today.
fn expected_fund(policy: Policy, market: Market, days: Int) -> F64 {
  market.fund * ((market.interest - policy.fee) * years(days)).exp()
}

// A generous estimate of the share of a value that's rounding error. The exponentials account for
// the fixed part, and each step adds a few roundings.
fn rounding_error(steps: Int) -> F64 { 1e-12 + 1e-15 * F64(steps) }

fn slope_at_center(values: Grid, center_fund: F64) -> F64 {
  below = values.center() - 1
  above = values.center() + 1
  rise = values.value(above) - values.value(below)
  rise / (center_fund * (values.multiple(above) - values.multiple(below)))
}
