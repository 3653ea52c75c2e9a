// The true answers for a policy with no bands and one cash-out date, with no grid and no steps.
// Staying is worth what the formula says, and the rest is an integral over that date's fund.

import cashout { CashOut, Market, Policy }
import math { tau }
import ./formula { Exact }

// What leaving and staying are worth on the cash-out date, if the fund then stands at `fund`.
pub fn choices(policy: Policy, market: Market, fund: F64) -> (F64, F64) {
  CashOut { date, charge, fixed_charge, floor, .. } = policy.cash_outs[0]
  days = market.days_until(policy.maturity) - market.days_until(date)
  staying = if days == 0 {
    max(fund, policy.guarantee)
  } else {
    formula.held(Market { ..market, fund }, policy.guarantee, policy.fee, days).value
  }

  (max((1.0 - charge) * fund - fixed_charge, floor), staying)
}

fn worth(policy: Policy, market: Market, fund: F64) -> F64 {
  (leaving, staying) = choices(policy, market, fund)
  leaving + (1.0 - policy.cash_outs[0].lapse) * max(staying - leaving, 0.0)
}

pub fn answer(policy: Policy, market: Market) -> Exact {
  years = F64(market.days_until(policy.cash_outs[0].date)) / 365.0
  if years == 0.0 {
    nudge = 1e-7 * market.fund
    rise = worth(policy, market, market.fund + nudge) - worth(policy, market, market.fund - nudge)
    return Exact { value: worth(policy, market, market.fund), delta: rise / (2.0 * nudge) }
  }

  deviation = market.volatility * years.sqrt()
  drift = (market.interest - policy.fee) * years - deviation * deviation / 2.0
  width = 0.005
  var value = 0.0, delta = 0.0
  for i in -2000..=2000 {
    z = width * F64(i)
    chance = width * (-z * z / 2.0).exp() / tau.sqrt()
    part = chance * worth(policy, market, market.fund * (drift + deviation * z).exp())
    value += part
    delta += part * z / (deviation * market.fund)
  }

  discount = (-market.interest * years).exp()
  Exact { value: discount * value, delta: discount * delta }
}
