// Holders who die. Where a band is longer than a year, the figures come from the Black-Scholes
// formula for each of its pieces.

import cashout { Band, Boundary, CashOut, Market, Options, Policy }
import random
import time { Date }
import ./reference/formula
import ./support/checks { expect_answer, leaves_only_above, never_favors_leaving }
import ./support/generators { with_exits }
import ./support/samples {
  day, early, in_2030, january, late, market, maturing_in, policy, with_cash_outs,
}

fn expect_one(boundaries: [Boundary], date: Date, above: F64) {
  expect boundaries.map(it => it.date) == [date]
  expect leaves_only_above(boundaries[0], above)
}

test "bands may come in any order, and run past maturity" {
  contract = maturing_in(2037, mortality: [early, late])
  expect expect_answer(contract, 100.876, 0.538) == []
  cut_off = Band { ..late, end: january(2037) }
  same = each(maturing_in(2037, [], [late, early]), maturing_in(2037, [], [early, cut_off]))
  expect cashout.value(same, market()) == cashout.value(contract, market())
  expect expect_answer(maturing_in(2037), 97.550, 0.559) == []
}

test "a date's own lapses change the value, but not its boundary" {
  (lapse, value, delta) = each((0.0, 102.809, 0.625), (0.1, 101.835, 0.653), (1.0, 93.070, 0.901))
  contract = maturing_in(2037, [CashOut { ..in_2030, lapse }], [early, late])
  expect_one(expect_answer(contract, value, delta), january(2030), 117.09)
}

test "deaths are paid first, then the lapses leave, and then the rest choose" {
  contract = Policy {
    guarantee: 100.0,
    maturity: day(730),
    fee: 0.0,
    cash_outs: [CashOut { date: january(2028), charge: 0.05, lapse: 0.2 }],
    mortality: [Band { end: day(730), q: 0.1, benefit: 150.0 }],
  }

  boundaries = expect_answer(contract, 104.28, 0.171, market(80.0, 0.0, 0.0))
  expect boundaries.map(never_favors_leaving) == [true]
}

// 20% die and get 150, 20% lapse and get 70, and the other 60% get the guarantee.
test "on the day of maturity too, deaths and then lapses come before the rest are paid" {
  lapsing = CashOut { date: january(2028), charge: 0.1, fixed_charge: 2.0, lapse: 0.25 }
  band = Band { end: january(2028), q: 0.2, benefit: 150.0 }
  contract = Policy { ..maturing_in(2028, [lapsing], [band]), fee: 0.0 }
  _ = expect_answer(contract, 104.0, 0.18, market(80.0, 0.0, 0.0))
}

test "holders may lapse today, but a band that ends today plays no part" {
  ended = Band { end: day(0), q: 1.0, benefit: 500.0 }
  today = CashOut { date: day(0), charge: 0.02, lapse: 0.25 }
  contract = maturing_in(2037, [today], [early, late, ended])
  expect_one(expect_answer(contract, 100.157, 0.649), day(0), 106.80)
}

test "a date gets its boundary even if nobody is left by then" {
  fatal = Band { end: january(2028), q: 1.0, benefit: 110.0 }
  contract = maturing_in(2037, [in_2030], [early, late, fatal])
  expect_one(expect_answer(contract, 111.268, 0.365), january(2030), 117.09)
}

fn twenty_years(lapse: F64, bands: Int) -> Policy {
  cash_outs = List.filled_by(19, i => {
    CashOut { date: january(2028 + i), charge: 0.01 * F64(max(7 - i, 0)), lapse }
  })

  mortality = List.filled_by(bands, i => {
    Band { end: january(2028 + i), q: 0.01 * 1.1.powi(i), benefit: 100.0 }
  })

  maturing_in(2047, cash_outs, mortality)
}

test "twenty years of deaths and lapses" {
  (contract, value, delta, above) = each(
    (twenty_years(0.05, 20), 92.491, 0.841, 106.01),
    (twenty_years(0.0, 20), 96.192, 0.725, 117.31),
    (twenty_years(0.0, 0), 94.406, 0.771, 115.25),
  )
  boundaries = expect_answer(contract, value, delta)
  expect boundaries.size == 19
  expect_one(boundaries[9..10], january(2037), above)
}

fn expect_just_the_fund(take contract: Policy, now: Market, options: Options = Options {}) {
  for edit it in contract.cash_outs { it = CashOut { date: it.date, lapse: it.lapse } }
  for edit band in contract.mortality { band.benefit = 0.0 }
  found = cashout.value(Policy { ..contract, guarantee: 0.0, fee: 0.0 }, now, options)
  expect found.value.is_near(now.fund, 1e-9) and found.delta.is_near(1.0, 1e-9)
  expect found.boundaries.all(never_favors_leaving)
}

test "with nothing taken or promised, a policy is worth just its fund" {
  expect_just_the_fund(twenty_years(0.05, 20), market())
}

test "every holder is paid exactly once, whatever the deaths and lapses" (seed: u32) {
  var rng = random.new(seed)
  gap = [1, 30, 365][rng.below(3)]
  count = rng.below(40)
  dates = List.filled_by(count + 1, i => CashOut { date: day(gap * i) })
  contract = with_cash_outs(dates.filter(_ => rng.below(4) > 0), policy(gap * count))
  volatility = [0.0, 0.01, 0.5][rng.below(3)]
  now = market(1.0 + 200.0 * rng.float(), 0.2 * rng.float() - 0.1, volatility)
  expect_just_the_fund(with_exits(edit rng, contract), now, Options { levels: 256 })
}

test "thirty years of daily deaths and lapses don't round into a reason to leave" {
  dates = List.filled_by(10_951, i => CashOut { date: day(i), lapse: 1e-4 })
  contract = Policy {
    ..with_cash_outs(dates, policy(10_950)),
    mortality: [Band { ..late, end: day(10_950) }],
  }

  expect_just_the_fund(contract, market(), Options { levels: 64 })
}

test "with no right to leave, each ending is worth what the formula says" {
  now = market(each(60.0, 100.0, 170.0))
  var alive = 1.0, start = 0, value = 0.0, delta = 0.0
  for year in 2028..=2037 {
    band = if year <= 2032 { early } else { late }
    end = now.days_until(january(year))
    dying = alive * (1.0 - (1.0 - band.q).pow(F64(end - start) / 365.0))
    paid = formula.held(now, band.benefit, 0.02, end)
    value += dying * paid.value
    delta += dying * paid.delta
    alive -= dying
    start = end
  }

  matured = formula.held(now, 100.0, 0.02, 3653)
  found = cashout.value(maturing_in(2037, mortality: [early, late]), now)
  expect found.value.is_near(value + alive * matured.value, 0.001)
  expect found.delta.is_near(delta + alive * matured.delta, 0.000_05)
}

test "a death gets neither the guarantee nor a floor, and pays no charge" {
  end = day(each(1, 1000, 3650))
  leaving = CashOut { date: end, charge: 0.5, floor: 500.0, lapse: 1.0 }
  mortality: List<Band> = [Band { end, q: 1.0, benefit: 0.0 }, late]
  contract = Policy { ..with_cash_outs([leaving], policy(guarantee: 900.0, fee: 0.0)), mortality }
  expect cashout.value(contract, market()).value.is_near(100.0, 1e-9)
}

test "a chance that's too small to take from 1 still counts" {
  now = market(interest: 0.0, volatility: 0.0)
  rare = Policy { ..policy(365, 0.0, 0.0), mortality: [Band { ..late, q: 1e-20, benefit: 1e22 }] }
  expect cashout.value(rare, now).value.is_near(200.0, 1e-9)
  doomed = Policy {
    ..policy(3650, 1e32, 0.0),
    mortality: [Band { ..late, q: 0.999, benefit: 0.0 }],
  }

  expect cashout.value(doomed, now).value.is_near(200.0, 1e-9)
}
