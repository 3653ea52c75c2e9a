// Values a savings guarantee by stepping backward over a grid of fund values.

pub module

import ./engine/grid { Grid, Payout }
import ./engine/layout { Layout }
import ./engine/steps { Steps }
import ./engine/terms { years }

pub type Policy = terms.Policy
pub type Market = terms.Market
pub type Options = terms.Options
pub type Problem = terms.Problem

pub data Valuation {
  value: F64,  // What the whole policy is worth today, including its fund.
  delta: F64,  // How much the value rises for each unit that the fund does.
  steps: Int,  // The number of time steps that were taken.
}

pub fn value(policy: Policy, market: Market, options: Options = Options {}) -> Valuation
    fails Problem {
  terms.check_terms(policy, market, options)
  shape = Layout.new(policy, market, options)
  term = market.days_until(policy.maturity)
  run = if term == 0 { Steps.empty() } else { Steps.covering(shape.variance, shape.up_share) }

  var values = Grid.new(shape.levels, shape.spacing)
  values.raise_to(
    Payout { share: 1.0, floor: policy.guarantee },
    expected_fund(policy, market, term),
  )
  if run.pairs > 0 {
    values.step_back(run, (-market.interest * years(term) / F64(run.pairs)).exp())
  }

  Valuation {
    value: values.value(values.center()),
    delta: slope_at_center(values, market.fund),
    steps: 2 * run.pairs,
  }
}

// The fund at the grid's center, some days from today.
fn expected_fund(policy: Policy, market: Market, days: Int) -> F64 {
  market.fund * ((market.interest - policy.fee) * years(days)).exp()
}

fn slope_at_center(values: Grid, center_fund: F64) -> F64 {
  below = values.center() - 1
  above = values.center() + 1
  rise = values.value(above) - values.value(below)
  rise / (center_fund * (values.multiple(above) - values.multiple(below)))
}
