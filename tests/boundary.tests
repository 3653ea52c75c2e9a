// Where cashing out beats staying.

import cashout { Boundary, CashOut, Options, Policy, Threshold }
import ./reference/formula
import ./support/checks {
  expect_answer, in_proportion_to, is_at, leaves_only_above, never_favors_leaving,
}
import ./support/samples {
  anniversaries, coarse, day, january, market, maturing_in, policy, with_cash_outs,
}

fn boundaries(take cash_outs: List<CashOut>, base: Policy = policy()) -> List<Boundary> {
  cashout.value(with_cash_outs(cash_outs, base), market(), coarse).boundaries
}

fn fund_at(threshold: Threshold) -> F64 {
  :at(fund) = threshold else panic("there should be a threshold")
  fund
}

test "on the last date, leaving and staying break even by the formula" {
  [last] =
    boundaries([CashOut { date: day(2555), charge: 0.01, floor: 97.0 }]) else panic("one date")
  below = fund_at(last.below)
  above = fund_at(last.above)
  expect formula.held(market(fund: below), 100.0, 0.02, 1095).value.is_near(97.0, 0.02)
  expect formula.held(market(fund: above), 100.0, 0.02, 1095).value.is_near(0.99 * above, 0.02)

  expect last.favors_leaving(below - 1.0) == true
  expect last.favors_leaving(below + 1.0) == false
  expect last.favors_leaving(above - 1.0) == false
  expect last.favors_leaving(above + 1.0) == true

  // A tie counts as staying.
  expect last.favors_leaving(below) == false and last.favors_leaving(above) == false
}

test "each date that hasn't passed gets one boundary, earliest first" {
  found = boundaries([3650, -30, 1, 0, 400].map(days => CashOut { date: day(days) }))
  expect found.map(boundary => boundary.date) == [0, 1, 400, 3650].map(day)
}

test "without a floor, a low fund is never a reason to leave" {
  for boundary in boundaries(anniversaries()) {
    expect boundary.below == :nowhere
    expect fund_at(boundary.above) > 100.0
  }
}

test "a floor is a reason to leave in the early years, and not once the guarantee is worth more" {
  cash_outs = List.filled_by(9, i => {
    CashOut { date: january(2028 + i), charge: 0.005 * F64(9 - i), floor: 85_000.0 }
  })

  contract = Policy { ..maturing_in(2037, cash_outs), guarantee: 100_000.0 }
  found = expect_answer(contract, 101_000.0, 0.657, market(100_000.0), in_proportion_to(101_000.0))
  expect is_at(found[0].below, 65_268.0, 0.0005 * 65_268.0)
  expect is_at(found[0].above, 132_947.0, 0.0005 * 132_947.0) and found[0].between == :nowhere
  expect leaves_only_above(found[4], 134_744.0, 0.0005 * 134_744.0)
}

test "a charge above all of the fees to come is never worth paying" {
  expect boundaries([CashOut { date: day(365), charge: 0.17 }])[0].above == :nowhere
}

test "leaving can win for every fund" {
  expect boundaries([CashOut { date: day(365) }], policy(guarantee: 0.0))[0].above == :everywhere
  generous = boundaries([CashOut { date: day(365), floor: 1e6 }])[0]
  expect generous.below == :everywhere
  expect generous.favors_leaving(100.0) == true
}

test "rounding doesn't turn a tie into a reason to leave" {
  // With no fee and no interest, neither the fund nor the guarantee loses anything by waiting.
  guarantee = each(0.0, 100.0, 1e5)
  free = List.filled_by(11, i => CashOut { date: day(365 * i), floor: guarantee })
  tied = with_cash_outs(free, policy(guarantee: guarantee, fee: 0.0))
  now = market(interest: 0.0, volatility: each(0.0, 0.07, 0.9))
  for boundary in cashout.value(tied, now, coarse).boundaries {
    expect never_favors_leaving(boundary)
  }
}

test "there's no answer for a fund that wasn't examined" {
  boundary = boundaries(anniversaries())[0]
  expect boundary.lowest_fund < 10.0 and boundary.highest_fund > 1000.0
  expect boundary.favors_leaving(each(1.0, 1e5, F64.nan())) is none
}

test "boundaries are sought over 4 standard deviations, or the span if that's wider" {
  volatility = each(0.0, 0.01, 0.2)
  options = Options { levels: each(32, 100, 256), span: each(1.01, 3.0) }
  leaving = with_cash_outs([CashOut { date: day(730) }])
  boundary = cashout.value(leaving, market(volatility: volatility), options).boundaries[0]
  expected = 100.0 * ((0.03 - 0.02) * 2.0).exp()
  factor = max((4.0 * volatility * 10.0.sqrt()).exp(), options.span) * (1.0 - 1e-12)
  expect boundary.lowest_fund <= expected / factor and boundary.highest_fund >= expected * factor
}

test "a wider span finds a boundary that's far from a calm fund" {
  leaving = with_cash_outs([CashOut { date: day(0), charge: 0.1 }], policy(guarantee: 400.0))
  calm = market(volatility: 0.0)
  expect cashout.value(leaving, calm, coarse).boundaries[0].above == :nowhere

  wide = cashout.value(leaving, calm, Options { ..coarse, span: 5.0 })
  expect fund_at(wide.boundaries[0].above).is_near(400.0 * (-0.3).exp() / 0.9, 1e-6)
}

test "a holder is told to stay when that pays better, however far apart the levels are" {
  leaving = CashOut { date: day(0), charge: 0.1 }
  contract = with_cash_outs([leaving], policy(guarantee: 400.0))
  found = cashout.value(contract, market(), Options { levels: 32, span: 1e290 })
  expect found.value > 3.0 * leaving.amount(100.0)
  expect found.boundaries[0].favors_leaving(100.0) == false
}

test "a large fund does better to wait for a flat charge than to pay a share now" {
  share = CashOut { date: january(2028), charge: 0.03 }
  flat = CashOut { date: january(2029), fixed_charge: 5_000.0 }
  contract = Policy { ..maturing_in(2037, [share, flat]), guarantee: 50_000.0, fee: 0.01 }
  found = expect_answer(contract, 96_051.0, 0.958, market(100_000.0), in_proportion_to(96_051.0))
  expect found[0].below == :nowhere and found[0].above == :nowhere
  expect found[0].between is :funds(low, high)
    and low.is_near(65_963.0, 0.0005 * 65_963.0)
    and high.is_near(242_316.0, 0.0005 * 242_316.0)
  expect leaves_only_above(found[1], 85_769.0, 0.0005 * 85_769.0)
}

// Everyone who stays has to leave a year later, for the fund less 12. The guarantee is never paid.
test "a later fixed charge can make leaving pay only between two funds" {
  (floor, from) = each((0.0, 0.0), (72.0, 80.0))
  first = CashOut { date: day(0), charge: 0.1 }
  later = CashOut { date: day(365), fixed_charge: 12.0, floor, lapse: 1.0 }
  found = cashout.value(with_cash_outs([first, later], policy(fee: 0.0)), market(100.0, 0.0, 0.0))
  boundary = found.boundaries[0]
  expect found.value.is_near(90.0, 1e-9) and found.delta.is_near(0.9, 1e-9)
  expect boundary.below == :nowhere and boundary.above == :nowhere
  expect boundary.between is :funds(low, high)
    and low.is_near(from, 1e-6)
    and high.is_near(120.0, 1e-6)
  expect boundary.favors_leaving(119.0) == true and boundary.favors_leaving(121.0) == false
}

// The two charges are worth the same today, and leave little or nothing of the center's fund.
test "rounding in a fixed charge doesn't turn a tie into a reason to leave" (n: u8) {
  interest = 0.0003 * F64(n)
  fixed_charge = each(100.0, 99.9999, 50.0)
  first = CashOut { date: day(365), fixed_charge: fixed_charge * interest.exp() }
  last = CashOut { date: day(730), fixed_charge: fixed_charge * (2.0 * interest).exp(), lapse: 1.0 }
  tied = with_cash_outs([first, last], policy(730, fee: 0.0))
  found = cashout.value(tied, market(100.0, interest, 0.0), Options { levels: 64 })
  expect never_favors_leaving(found.boundaries[0])
}

test "leaving pays from just where the fund covers the charge, if staying pays nothing" {
  first = CashOut { date: day(0), fixed_charge: 90.0 }
  last = CashOut { date: day(365), charge: 1.0, lapse: 1.0 }
  found = cashout.value(with_cash_outs([first, last]), market(), Options { levels: 32 })
  expect found.boundaries[0].above is :at(fund) and fund.is_near(90.0, 1e-9)
}
