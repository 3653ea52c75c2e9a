// The Black-Scholes formula, which is exact for a policy that's held until maturity.

import cashout { Market }
import ../support/samples

pub data Exact { value: F64, delta: F64 }

pub fn held(market: Market, guarantee: F64, fee: F64, days: Int) -> Exact {
  years = F64(days) / 365.0
  deviation = market.volatility * years.sqrt()
  left_after_fees = (-fee * years).exp()
  fund = market.fund * left_after_fees
  floor = guarantee * (-market.interest * years).exp()
  d1 = (fund / floor).ln() / deviation + deviation / 2.0
  Exact {
    value: fund * normal(d1) + floor * normal(deviation - d1),
    delta: left_after_fees * normal(d1),
  }
}

fn normal(x: F64) -> F64 { 0.5 * (-x / 2.0.sqrt()).erfc() }

// The textbook put at 10% interest and 20% volatility for half a year, restated for a whole year.
test "the formula gives a known put" {
  put_market = Market { ..samples.market(), fund: 42.0, interest: 0.05, volatility: 0.02.sqrt() }
  expect (held(put_market, 40.0, 0.0, 365).value - 42.0).is_near(0.81, 0.005)
}
