// Terms that can't be valued, and what the caller is told about them.

import cashout { Band, CashOut, Options, Policy }
import time { Date }
import ./support/checks { outcome, value_with }
import ./support/samples {
  coarse, day, early, in_2030, in_2032, january, late, market, maturing_in, policy, with_cash_outs,
}

test "a number that isn't finite is refused by name" {
  bad = each(F64.nan(), F64.infinity(), -F64.infinity())
  expect cashout.value(policy(guarantee: bad), market()) fails :bad_guarantee
  expect cashout.value(policy(fee: bad), market()) fails :bad_fee
  expect cashout.value(policy(), market(fund: bad)) fails :bad_fund
  expect cashout.value(policy(), market(interest: bad)) fails :bad_interest
  expect cashout.value(policy(), market(volatility: bad)) fails :bad_volatility
  expect cashout.value(policy(), market(), Options { span: bad }) fails :bad_span
}

test "terms that make no sense are refused" {
  expect cashout.value(policy(guarantee: -1.0), market()) fails :bad_guarantee
  expect cashout.value(policy(fee: -0.01), market()) fails :bad_fee
  expect cashout.value(policy(), market(fund: 0.0)) fails :bad_fund
  expect cashout.value(policy(), market(volatility: -0.2)) fails :bad_volatility
  expect cashout.value(policy(-1), market()) fails :already_matured
  expect cashout.value(policy(), market(), Options { levels: 31 }) fails :too_few_levels
  expect cashout.value(policy(), market(), Options { span: 1.0 }) fails :bad_span
}

test "terms that would overflow are refused" {
  expect cashout.value(policy(), market(fund: each(1e308, 1e-308))) fails :out_of_range
  expect cashout.value(policy(guarantee: 1e308), market()) fails :out_of_range
  expect cashout.value(policy(), market(interest: each(80.0, -80.0))) fails :out_of_range
  expect cashout.value(policy(), market(volatility: each(30.0, 1e308))) fails :out_of_range
}

test "bad cash-out terms are refused with their date" {
  date = day(10)
  expect value_with([CashOut { date, charge: each(-0.1, 1.1, F64.nan()) }]) fails :bad_charge(_)
  floor = each(-1.0, F64.infinity(), F64.nan())
  expect value_with([CashOut { date, floor }]) fails :bad_floor(_)
  expect value_with([CashOut { date: day(-1), charge: 1.1 }]) fails :bad_charge(_)
  expect value_with([CashOut { date: day(each(0, 10)), floor: 1e308 }]) fails :out_of_range
  expect value_with([CashOut { date: day(3651) }]) fails :after_maturity(_)

  twice = with_cash_outs([CashOut { date }, CashOut { date, charge: 0.1 }])
  expect outcome(twice, market(), coarse) == "the cash-out date 2027-01-17 is listed more than once"
}

test "the floor of a date that has passed can't put the terms out of range" {
  expect value_with([CashOut { date: day(-1), floor: 1e308 }]) == value_with([])
}

test "a bad fixed charge is refused with its date, even if that has passed" {
  bad = each(-1.0, F64.nan(), F64.infinity())
  expect outcome(maturing_in(2037, [in_2032(bad)]))
    == "the fixed charge on 2032-01-07 must be a finite number, 0 or more"
  passed = CashOut { date: january(2026), fixed_charge: bad }
  expect outcome(maturing_in(2037, [in_2032(), passed]))
    == "the fixed charge on 2026-01-07 must be a finite number, 0 or more"
}

test "a huge fixed charge is out of range, unless its date has passed" {
  huge = CashOut { date: january(each(2027, 2032, 2037)), fixed_charge: 1e305 }
  expect cashout.value(maturing_in(2037, [huge]), market()) fails :out_of_range

  kept = in_2032(each(3.0, 0.0))
  passed = CashOut { ..huge, date: january(2026) }
  expect cashout.value(maturing_in(2037, [kept, passed]), market())
    == cashout.value(maturing_in(2037, [kept]), market())
}

test "a lapse share that isn't from 0 to 1 is refused, even if its date has passed" {
  lapsing = CashOut { date: day(each(-1, 10)), charge: 0.3, lapse: each(-0.1, 1.1, F64.nan()) }
  expect outcome(with_cash_outs([lapsing]))
    == "the lapse share on {lapsing.date} must be from 0 to 1"
}

test "bad bands and lapse shares are refused with their date" {
  bad_q = Band { ..early, q: each(1.01, -0.01, F64.nan()) }
  expect outcome(maturing_in(2037, [in_2030], [bad_q, late]))
    == "the chance of death q in the band to 2032-01-07 must be from 0 to 1"
  passed = Band { end: january(2026), q: 0.1, benefit: each(-1.0, F64.infinity(), F64.nan()) }
  expect outcome(maturing_in(2037, [in_2030], [early, late, passed]))
    == "the benefit in the band to 2026-01-07 must be a finite number, 0 or more"
  expect outcome(maturing_in(2037, [CashOut { ..in_2030, lapse: F64.nan() }], [early, late]))
    == "the lapse share on 2030-01-07 must be from 0 to 1"
  expect outcome(maturing_in(2037, [in_2030], [early, late, early]))
    == "more than one mortality band ends on 2032-01-07"
  short = Band { ..late, end: Date { year: 2037, month: 1, day: 6 } }
  expect outcome(maturing_in(2037, [in_2030], [early, short]))
    == "the last mortality band ends on 2037-01-06, before the policy matures"
  expect outcome(maturing_in(2037, [in_2030], [Band { ..early, benefit: 1e305 }, late]))
    == "these terms could lead to amounts that a 64-bit float can't hold"
}

test "a benefit that can't be paid doesn't put the terms out of range" {
  now = market(interest: -0.05, volatility: each(0.0, 0.2))
  (end, q) = each((day(0), 0.5), (day(100), 0.0), (january(2050), 0.5))
  found = [0.0, F64.max_value()].map(benefit => {
    bands: List<Band> = [early, Band { ..late, end: january(2037) }, Band { end, q, benefit }]
    cashout.value(maturing_in(2037, mortality: bands), now)
  })

  expect found[0] == found[1]
}

test "the benefit of the band that maturity cuts off can put the terms out of range" {
  contract = maturing_in(2037, mortality: [early, Band { ..late, benefit: 1e305 }])
  expect cashout.value(contract, market()) fails :out_of_range
}

test "a bad number is named first, then a short table, then huge amounts, and then a late date" {
  late_date = CashOut { date: Date { year: 2037, month: 1, day: 8 } }
  short = Band { ..early, end: january(2030) }
  var contract = Policy { ..maturing_in(2037, [late_date], [short]), guarantee: 1e305, fee: -0.02 }
  expect outcome(contract) == "the fee must be a finite number, 0 or more"
  contract.fee = 0.02
  expect outcome(contract)
    == "the last mortality band ends on 2030-01-07, before the policy matures"
  contract.mortality = []
  expect outcome(contract) == "these terms could lead to amounts that a 64-bit float can't hold"
  contract.guarantee = 100.0
  expect outcome(contract) == "the cash-out date 2037-01-08 is after the policy matures"
}
