// Holders who leave because they need the money.

import cashout { CashOut, Policy }
import ./reference/formula
import ./support/samples { day, market, policy, with_cash_outs }

fn lapsing(days: Int, lapse: F64, base: Policy = policy()) -> Policy {
  with_cash_outs([CashOut { date: day(days), charge: 0.3, lapse }], base)
}

test "those who lapse take the cash-out amount at a loss, even today or at maturity" {
  days = each(0, 1000, 3650)
  lapse = each(0.25, 1.0)
  held = formula.held(market(), 100.0, 0.02, 3650)
  share = 0.7 * (-0.02 * F64(days) / 365.0).exp()
  found = cashout.value(lapsing(days, lapse), market())
  expect found.value.is_near(lapse * share * 100.0 + (1.0 - lapse) * held.value, 0.001)
  expect found.delta.is_near(lapse * share + (1.0 - lapse) * held.delta, 0.000_05)
}

test "a date's own lapses don't move its boundary, but later ones do" {
  found = [(0.0, 0.0), (1.0, 0.0), (0.0, 0.5)].map(((own, later)) => {
    first = CashOut { date: day(365), charge: 0.05, floor: 90.0, lapse: own }
    second = CashOut { date: day(730), charge: 0.3, lapse: later }
    cashout.value(with_cash_outs([first, second]), market()).boundaries[0]
  })

  expect found[1] == found[0]
  expect found[0].favors_leaving(100.0) == false and found[2].favors_leaving(100.0) == true
}

test "a holder who may leave today is worth at least that, however many lapse" (fund: u8, n: u8) {
  leaving = CashOut { date: day(0), charge: 0.03, floor: 95.0, lapse: F64(n) / 255.0 }
  now = market(F64(fund) + 0.1)
  expect cashout.value(with_cash_outs([leaving]), now).value >= leaving.amount(now.fund)
}

test "those who lapse give a slope to a fund that's far below its guarantee" {
  now = market(each(1.0, 1e-20), volatility: each(0.0, 0.2))
  found = cashout.value(lapsing(100, 0.25, policy(365, fee: 0.0)), now)
  expect found.delta.is_near(0.25 * 0.7, 1e-12)
}
