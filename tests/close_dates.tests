// Dates that are close to today or to maturity. The numbered cases are the owner's.

import cashout { Band, CashOut, Market, Policy }
import ./samples { day, january, market, policy }

fn maturing_in(year: Int, cash_out: CashOut) -> Policy {
  Policy { guarantee: 100.0, maturity: january(year), fee: 0.02, cash_outs: [cash_out] }
}

fn expect_answer(contract: Policy, now: Market, value: F64, delta: F64) {
  found = cashout.value(contract, now)
  expect found.value.is_near(value, 0.005) and found.delta.is_near(delta, 0.002)
}

test "case 3: a floor that's due tomorrow is worth what the formula says" {
  (fund, volatility, year, value, delta) = each(
    (99.0, 0.2, 2057, 100.086, 0.170),
    (100.0, 0.2, 2057, 100.411, 0.503),
    (100.0, 0.22, 2057, 100.453, 0.503),
    (100.0, 0.3, 2067, 100.620, 0.504),
  )
  contract = maturing_in(year, CashOut { date: day(1), floor: 100.0 })
  expect_answer(contract, market(fund, 0.03, volatility), value, delta)
}

test "case 4: a floor in two days, with both charges, deaths and lapses" {
  leaving = CashOut { date: day(2), charge: 0.01, fixed_charge: 1.0, floor: 100.0, lapse: 0.1 }
  mortality = List.filled_by(30, i => Band { end: january(2028 + i), q: 0.01, benefit: 100.0 })
  expect_answer(Policy { ..maturing_in(2057, leaving), mortality }, market(101.0), 100.205, 0.250)
}

test "case 7: a calm fund a day from maturity" {
  found = cashout.value(policy(1), market(99.96, volatility: 0.005))
  expect found.value.is_near(99.9927, 0.0002) and found.delta.is_near(0.077, 0.002)
}
