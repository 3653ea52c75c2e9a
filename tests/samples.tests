// The terms that the tests share.

import cashout { Market, Policy }
import time { Date }

pub fn day(days: Int) -> Date {
  Date.of(2027, 1, 7)?.plus_days(days) else panic("the tests' dates are valid")
}

pub fn market(fund: F64 = 100.0, interest: F64 = 0.03, volatility: F64 = 0.2) -> Market {
  Market { today: day(0), fund, interest, volatility }
}

pub fn policy(days: Int = 3650, guarantee: F64 = 100.0, fee: F64 = 0.02) -> Policy {
  Policy { guarantee, maturity: day(days), fee }
}
