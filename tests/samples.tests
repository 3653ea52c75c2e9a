// The terms that the tests share.

import cashout { CashOut, Market, Policy }
import time { Date }

pub fn day(days: Int) -> Date {
  Date.of(2027, 1, 7)?.plus_days(days) else panic("the tests' dates are valid")
}

pub fn market(fund: F64 = 100.0, interest: F64 = 0.03, volatility: F64 = 0.2) -> Market {
  Market { today: day(0), fund, interest, volatility }
}

pub fn policy(days: Int = 3650, guarantee: F64 = 100.0, fee: F64 = 0.02) -> Policy {
  Policy { guarantee, maturity: day(days), fee }
}

pub fn with_cash_outs(take cash_outs: List<CashOut>, base: Policy = policy()) -> Policy {
  Policy { ..base, cash_outs }
}

// A date on each anniversary of the ten-year policy, with a charge that falls from 4.5% to 0.5%.
pub fn anniversaries(floor: F64 = 0.0) -> List<CashOut> {
  List.filled_by(9, i => CashOut { date: day(365 * (i + 1)), charge: 0.005 * F64(9 - i), floor })
}
