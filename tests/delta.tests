// Delta, where today's value has a kink close to the fund.

import cashout { CashOut }
import ./samples { day, market, policy, with_cash_outs }

test "a holder who should leave today has the delta of the cash-out amount" {
  leaving = with_cash_outs([CashOut { date: day(0), floor: 100.0 }], policy(10_950, 50.0))
  (fund, value, delta) = each((99.5, 100.0, 0.0), (100.5, 100.5, 1.0))
  found = cashout.value(leaving, market(fund))
  expect found.value == value
  expect found.delta == delta
}

test "a fund that can't move has the delta of what it will be paid" {
  (days, volatility) = each((0, 0.2), (3650, 0.0))
  (fund, delta) = each((99.99, 0.0), (100.0, 0.5), (100.01, 1.0))
  expect cashout.value(policy(days, fee: 0.0), market(fund, 0.0, volatility)).delta == delta
}
