// How close the answers are to the true ones, even where a date is close to today or to maturity.

import cashout { Band, Boundary, CashOut, Market, Policy }
import random
import time { Date }
import ./reference/formula
import ./reference/integral
import ./support/checks { Tolerance, expect_answer, is_at }
import ./support/generators { Terms, covered_terms, some_of }
import ./support/samples { day, january, market, maturing_in, policy, with_cash_outs }

const tolerance = Tolerance { value: 0.005, delta: 0.002 }

test "a floor that's due tomorrow is worth what the formula says" {
  (fund, volatility, year, value, delta) = each(
    (99.0, 0.2, 2057, 100.086, 0.170),
    (100.0, 0.2, 2057, 100.411, 0.503),
    (100.0, 0.22, 2057, 100.453, 0.503),
    (100.0, 0.3, 2067, 100.620, 0.504),
  )
  contract = maturing_in(year, [CashOut { date: day(1), floor: 100.0 }])
  _ = expect_answer(contract, value, delta, market(fund, 0.03, volatility), tolerance)
}

test "a floor in two days, with both charges, deaths and lapses" {
  leaving = CashOut { date: day(2), charge: 0.01, fixed_charge: 1.0, floor: 100.0, lapse: 0.1 }
  mortality = List.filled_by(30, i => Band { end: january(2028 + i), q: 0.01, benefit: 100.0 })
  contract = maturing_in(2057, [leaving], mortality)
  _ = expect_answer(contract, 100.205, 0.250, market(101.0), tolerance)
}

test "a holder isn't told to leave at a loss on the day before maturity" {
  contract =
    maturing_in(2057, [CashOut { date: Date { year: 2057, month: 1, day: 6 }, floor: 100.3 }])
  boundary = cashout.value(contract, market(91.0)).boundaries[0]
  expect is_at(boundary.below, 99.76)
  expect boundary.favors_leaving(each(99.5, 104.0)) == true
  expect boundary.favors_leaving(each(100.0, 101.0)) == false
}

test "a calm fund a day from maturity" {
  calm = market(99.96, volatility: 0.005)
  _ = expect_answer(policy(1), 99.9927, 0.077, calm, Tolerance { value: 0.0002, delta: 0.002 })
}

test "with one cash-out date, the value is within 0.02% and delta within 0.01" (seed: u32) {
  var rng = random.new(seed)
  Terms { contract, now, .. } = covered_terms(edit rng)
  found = cashout.value(contract, now)
  exact = integral.answer(contract, now)
  expect found.value.is_near(exact.value, 0.0002 * exact.value)
  expect found.delta.is_near(exact.delta, 0.01)
}

// Staying curves upward as the fund rises, so each of leaving's two straight lines loses the most
// at an end of the funds where it's advised.
fn worst_loss(contract: Policy, now: Market, boundary: Boundary) -> F64 {
  CashOut { charge, fixed_charge, floor, .. } = contract.cash_outs[0]
  var funds: List<F64> = [
    boundary.lowest_fund,
    boundary.highest_fund,
    (floor + fixed_charge) / (1.0 - charge),
  ]
  if boundary.below is :at(fund) { funds.push(fund * (1.0 - 1e-12)) }
  if boundary.above is :at(fund) { funds.push(fund * (1.0 + 1e-12)) }
  var worst = 0.0
  for fund in funds.filter(it => boundary.favors_leaving(it) == true) {
    (leaving, staying) = integral.choices(contract, now, fund)
    worst = max(worst, 1.0 - leaving / staying)
  }

  worst
}

test "with one cash-out date, advice to leave loses less than 0.02%" (seed: u32) {
  var rng = random.new(seed)
  Terms { contract, now, .. } = covered_terms(edit rng)
  expect worst_loss(contract, now, cashout.value(contract, now).boundaries[0]) < 0.0002
}

// Drawn terms seldom put the threshold where the grid is at its worst, so this tries it everywhere.
test "advice just before the longest maturity loses less than 0.02%, wherever the levels fall" {
  now = market(100.0 * (0.005 * F64(each(0..6))).exp(), 0.03, 0.3)
  (gap, floor) = each((1, 100.3), (2, 101.0), (7, 101.5), (30, 103.0), (90, 106.0), (120, 107.0))
  contract = with_cash_outs([CashOut { date: day(14_610 - gap), floor }], policy(14_610))
  expect worst_loss(contract, now, cashout.value(contract, now).boundaries[0]) < 0.0002
}

test "a calm fund gets the formula's delta, however near it is to its guarantee" (seed: u32) {
  var rng = random.new(seed)
  days = 1 + some_of(edit rng, 1000)
  years = F64(days) / 365.0
  volatility = 0.001 * 50.0.pow(rng.float())
  fund = 100.0 * (volatility * years.sqrt() * (6.0 * rng.float() - 3.0) - 0.01 * years).exp()
  now = market(fund, 0.03, volatility)

  // A cash-out that pays nothing changes nothing, but its boundary has to be sought.
  worthless = CashOut { date: day(rng.below(days + 1)), charge: 1.0 }
  found = cashout.value(with_cash_outs(List.filled(each(0, 1), worthless), policy(days)), now)
  exact = formula.held(now, 100.0, 0.02, days)
  expect found.value.is_near(exact.value, 0.001) and found.delta.is_near(exact.delta, 0.004)
}
