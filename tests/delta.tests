// Delta, where today's value has a kink close to the fund.

import cashout { Band, CashOut, Market, Options, Policy }
import random
import ./support/samples { day, market, policy, with_cash_outs }

test "a holder who should leave today has the delta of the cash-out amount" {
  leaving = with_cash_outs([CashOut { date: day(0), floor: 100.0 }], policy(10_950, 50.0))
  (fund, value, delta) = each((99.5, 100.0, 0.0), (100.5, 100.5, 1.0))
  found = cashout.value(leaving, market(fund))
  expect found.value == value
  expect found.delta == delta
}

test "a fund that can't move has the delta of what it will be paid" {
  (days, volatility) = each((0, 0.2), (3650, 0.0))
  (fund, delta) = each((99.99, 0.0), (100.0, 0.5), (100.01, 1.0))
  expect cashout.value(policy(days, fee: 0.0), market(fund, 0.0, volatility)).delta == delta
}

// The funds at which today's value may have a kink. The policy's first date is today.
fn kinks(contract: Policy, now: Market, years: F64) -> List<F64> {
  CashOut { charge, floor, .. } = contract.cash_outs[0]
  var funds: List<F64> = [
    floor / (1.0 - charge),
    contract.guarantee * ((contract.fee - now.interest) * years).exp(),
  ]

  boundary = cashout.value(contract, now).boundaries[0]
  if boundary.below is :at(fund) { funds.push(fund) }
  if boundary.above is :at(fund) { funds.push(fund) }
  funds
}

// This judges delta by its meaning, and shares nothing with how either version measures it.
fn expect_slope(contract: Policy, now: Market, options: Options, tolerance: F64) {
  nudge = 1e-7 * now.fund
  found = cashout.value(contract, now, options)
  lower = cashout.value(contract, Market { ..now, fund: now.fund - nudge }, options).value
  higher = cashout.value(contract, Market { ..now, fund: now.fund + nudge }, options).value
  expect (found.value - lower) / nudge - tolerance <= found.delta
  expect found.delta <= (higher - found.value) / nudge + tolerance
}

test "delta is how much the value moves when the fund is nudged" (seed: u32) {
  var rng = random.new(seed)
  years = [0, 1, 10, 30][rng.below(4)]
  count = if years == 0 { 1 } else { 1 + rng.below(5) }
  dates = List.filled_by(count, i => {
    date = day(365 * years * i / count)
    CashOut { date, charge: 0.1 * rng.float(), floor: 70.0 + 40.0 * rng.float() }
  })

  contract =
    with_cash_outs(dates, policy(365 * years, 50.0 + 60.0 * rng.float(), 0.03 * rng.float()))
  volatility = if rng.below(4) == 0 { 0.0 } else { 0.05 + 0.3 * rng.float() }
  now = market(100.0, 0.06 * rng.float(), volatility)

  // If the fund can move, the grid's values join up in straight lines, whose slopes differ a
  // little.
  tolerance = if years == 0 or volatility == 0.0 { 1e-6 } else { 0.02 }
  for kink in kinks(contract, now, F64(years)) {
    fund = kink * (1.0 + [1e-4, 1e-3, 0.02][rng.below(3)] * (2.0 * rng.float() - 1.0))
    expect_slope(contract, Market { ..now, fund }, Options {}, tolerance)
  }
}

test "delta is still the value's slope when holders die and lapse" (seed: u32) {
  var rng = random.new(seed)
  count = 1 + rng.below(4)
  dates = List.filled_by(count + 1, i => CashOut {
    date: day(365 * i),
    charge: 0.1 * rng.float(),
    floor: 70.0 + 40.0 * rng.float(),
    lapse: rng.float().powi(2),
  })

  mortality = [200, 365 * count].map(days => {
    Band { end: day(days), q: 0.5 * rng.float(), benefit: 70.0 + 60.0 * rng.float() }
  })

  contract = Policy { ..with_cash_outs(dates, policy(365 * count)), mortality }
  (volatility, tolerance) = if rng.below(2) == 0 { (0.0, 1e-6) } else { (0.2, 0.02) }
  now = market(100.0, 0.06 * rng.float(), volatility)
  options = Options { levels: if volatility == 0.0 { 32 } else { 512 } }
  for fund in [dates[0].floor / (1.0 - dates[0].charge) * 1.0001, 60.0 + 80.0 * rng.float()] {
    expect_slope(contract, Market { ..now, fund }, options, tolerance)
  }
}

test "at a death benefit's kink, a fund that can't move has the mean of the two slopes" {
  mortality: List<Band> = [Band { end: day(365), q: 0.25, benefit: 100.0 }]
  (fund, delta) = each((99.99, 0.75), (100.0, 0.875), (100.01, 1.0))
  found = cashout.value(Policy { ..policy(365, 0.0, 0.0), mortality }, market(fund, 0.0, 0.0))
  expect found.delta.is_near(delta, 1e-14)
}

test "delta is still the value's slope when there are fixed charges" (seed: u32) {
  var rng = random.new(seed)
  floor = [0.0, 80.0][rng.below(2)]
  dates = List.filled_by(2 + rng.below(4), i => CashOut {
    date: day(365 * i),
    charge: 0.1 * rng.float(),
    fixed_charge: 1.0 + 100.0 * rng.float().powi(3),
    floor,
    lapse: rng.float().powi(2),
  })

  contract = with_cash_outs(dates, policy(365 * dates.size, 100.0 * rng.float()))
  (volatility, tolerance) = if rng.below(2) == 0 { (0.0, 1e-6) } else { (0.2, 0.02) }
  now = market(100.0, 0.06 * rng.float(), volatility)
  options = Options { levels: if volatility == 0.0 { 32 } else { 512 } }
  kink = (floor + dates[0].fixed_charge) / (1.0 - dates[0].charge)
  for fund in [kink * [0.9999, 1.0001][rng.below(2)], 60.0 + 80.0 * rng.float()] {
    expect_slope(contract, Market { ..now, fund }, options, tolerance)
  }
}

test "where the fund just covers today's charges, those who lapse have half of the slope" {
  today = CashOut { date: day(0), charge: 0.5, fixed_charge: 50.0, lapse: 1.0 }
  (fund, delta) = each((99.99, 0.0), (100.0, 0.25), (100.01, 0.5))
  expect cashout.value(with_cash_outs([today]), market(fund, 0.03, each(0.0, 0.2))).delta == delta
}

test "those who lapse give no slope to a fund that's far below their fixed charge" {
  lapsing = CashOut { date: day(100), fixed_charge: 50.0, lapse: 0.25 }
  now = market(each(1.0, 1e-20), volatility: each(0.0, 0.2))
  expect cashout.value(with_cash_outs([lapsing], policy(365)), now).delta == 0.0
}
