// What the right to leave does to the value.

import cashout { CashOut }
import ./reference/formula
import ./support/checks { value_with }
import ./support/generators { Drawn, Terms }
import ./support/samples { anniversaries, coarse, day, market, policy, with_cash_outs }

test "a holder who should leave today has exactly the cash-out amount" {
  leaving = with_cash_outs([CashOut { date: day(0), charge: 0.03, floor: 95.0 }])
  rich = cashout.value(leaving, market(fund: 300.0), coarse)
  expect rich.value == (1.0 - 0.03) * 300.0
  expect rich.delta.is_near(0.97, 1e-12)

  poor = cashout.value(leaving, market(fund: 20.0), coarse)
  expect poor.value == 95.0
  expect poor.delta == 0.0
}

test "a floor that always wins is paid on exactly its date" (days: u8) {
  found = value_with([CashOut { date: day(days), floor: 1e6 }])
  expect found.is_near(1e6 * (-0.03 * F64(days) / 365.0).exp(), 1e-6)
}

test "with no guarantee, the holder leaves as soon as it's free" {
  free =
    with_cash_outs([CashOut { date: day(1000) }, CashOut { date: day(73) }], policy(guarantee: 0.0))
  expect cashout.value(free, market(), coarse).value.is_near(100.0 * (-0.02 * 0.2).exp(), 1e-10)
}

test "with no fee, the right to take the fund is worth nothing" {
  found = cashout.value(with_cash_outs(anniversaries(), policy(fee: 0.0)), market(), coarse)
  expect found.value.is_near(formula.held(market(), 100.0, 0.0, 3650).value, 0.005)
}

test "a floor on the day of maturity acts as a larger guarantee" {
  larger = cashout.value(policy(guarantee: 120.0), market(), coarse)
  expect value_with([CashOut { date: day(3650), charge: 0.5, floor: 120.0 }]) == larger.value
}

test "more rights to leave are worth more" {
  expect value_with([]) + 1.0 < value_with(anniversaries())
  expect value_with(anniversaries()) + 1.0 < value_with(anniversaries(floor: 90.0))
}

test "no policy is worth less than any one way to leave it" (drawn: Drawn) {
  Terms { contract, now, options } = drawn.terms()
  found = cashout.value(contract, now, options)
  at_maturity = CashOut { date: contract.maturity, floor: contract.guarantee }
  var most = 0.0
  for way in contract.cash_outs + [at_maturity] {
    years = F64(way.date.day_number() - now.today.day_number()) / 365.0
    fund = (1.0 - way.charge) * now.fund * (-contract.fee * years).exp()
    floor = way.floor * (-now.interest * years).exp()
    expect found.value >= max(fund, floor) * (1.0 - 1e-12)
    most = max(most, floor)
  }

  // An unstable calculation would break these.
  expect found.value <= (now.fund + most) * (1.0 + 1e-12)
  expect -1e-9 <= found.delta <= 1.0 + 1e-9
}

test "neither the order of the dates nor a date that has passed matters" {
  passed = CashOut { date: day(-1), floor: 500.0 }
  expect value_with(anniversaries().reversed() + [passed]) == value_with(anniversaries())
}
