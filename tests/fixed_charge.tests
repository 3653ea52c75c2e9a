// Charges that are a sum of money.

import cashout { Band, Boundary, CashOut, Market, Options, Policy }
import random
import ./reference/formula
import ./support/checks { expect_answer, is_at, leaves_only_above, never_favors_leaving }
import ./support/generators { with_exits, with_fixed_charges }
import ./support/samples {
  anniversaries, day, early, in_2032, january, late, market, maturing_in, policy, with_cash_outs,
}

test "a date may have both kinds of charge" {
  (fixed, value, delta, above) = each((3.0, 99.026, 0.612, 128.24), (0.0, 99.766, 0.632, 117.11))
  boundaries = expect_answer(maturing_in(2037, [in_2032(fixed)]), value, delta)
  expect boundaries.map(it => leaves_only_above(it, above)) == [true]
}

test "the share is taken of the whole fund" {
  today = CashOut { date: day(0), charge: 0.02, fixed_charge: 5.0 }
  boundaries = expect_answer(maturing_in(2037, [today]), 191.0, 0.98, market(200.0))
  expect boundaries.map(it => leaves_only_above(it, 111.47)) == [true]
  expect today.amount(200.0) == 191.0
}

fn expect_lapses_get(fixed_charge: F64, floor: F64, value: F64, delta: F64) -> Boundary {
  lapsing = CashOut { date: january(2028), charge: 0.1, fixed_charge, floor, lapse: 0.2 }
  contract = with_cash_outs([lapsing], policy(730, 0.0, 0.0))
  [boundary] = expect_answer(contract, value, delta, market(100.0, 0.0, 0.0)) else panic("one date")
  boundary
}

test "those who lapse pay the charge, get the floor in full and never owe" {
  expect never_favors_leaving(expect_lapses_get(5.0, 0.0, 97.0, 0.98))
  expect never_favors_leaving(expect_lapses_get(200.0, 0.0, 80.0, 0.8))
  floored = expect_lapses_get(5.0, 88.0, 97.6, 0.8)
  expect is_at(floored.below, 88.0) and floored.above == :nowhere and floored.between == :nowhere
}

test "a charge on the premium isn't a charge on the fund" {
  (fixed, share, value, delta, above) =
    each((1.0, 0.0, 140.379, 0.975, 112.15), (0.0, 0.01, 136.879, 0.909, 108.07))
  cash_outs = List.filled_by(19, i => {
    scale = F64(max(7 - i, 0))
    CashOut {
      date: january(2028 + i),
      charge: share * scale,
      fixed_charge: fixed * scale,
      lapse: 0.05,
    }
  })

  mortality = List.filled_by(20, i => {
    Band { end: january(2028 + i), q: 0.01 * 1.1.powi(i), benefit: 100.0 }
  })

  contract = maturing_in(2047, cash_outs, mortality)
  boundaries = expect_answer(contract, value, delta, market(150.0))
  expect boundaries.size == 19 and leaves_only_above(boundaries[0], above)
}

test "deaths and the payment at maturity bear no charge" {
  contract = maturing_in(2037, [CashOut { date: january(2037), fixed_charge: 50.0 }], [early, late])
  expect expect_answer(contract, 100.876, 0.538).map(never_favors_leaving) == [true]
  held = cashout.value(Policy { ..contract, cash_outs: [] }, market())
  expect cashout.value(contract, market()).value.is_near(held.value, 1e-9)
}

test "a holder who has to leave gets what the formula says a call on the fund is worth" {
  now = market(each(30.0, 100.0))
  (fixed_charge, floor) = each((40.0, 0.0), (90.0, 0.0), (20.0, 60.0))
  forced = CashOut { date: day(1825), charge: 0.1, fixed_charge, floor, lapse: 1.0 }
  found = cashout.value(with_cash_outs([forced]), now)
  exact = formula.held(Market { ..now, fund: 0.9 * now.fund }, floor + fixed_charge, 0.02, 1825)
  expect found.value.is_near(exact.value - fixed_charge * (-0.03 * 5.0).exp(), 0.002)
  expect found.delta.is_near(0.9 * exact.delta, 0.000_2)
}

test "leaving never pays less than its floor, or less than 0" (fund: u8, fixed: u8, floor: u8) {
  today = CashOut {
    date: day(0),
    charge: 0.1,
    fixed_charge: F64(fixed),
    floor: F64(floor),
    lapse: 1.0,
  }

  now = market(F64(fund) + 0.5)
  found = cashout.value(with_cash_outs([today]), now, Options { levels: 32 })
  expect found.value == today.amount(now.fund) and found.value >= today.floor
}

test "raising a fixed charge never raises the value" (seed: u32) {
  var rng = random.new(seed)
  gap = [1, 30, 365][rng.below(3)]
  floor = [0.0, 90.0][rng.below(2)]
  dates = List.filled_by(1 + rng.below(12), i => {
    CashOut { date: day(gap * i), charge: 0.1 * rng.float().powi(3), floor }
  })

  base = policy(gap * (dates.size - rng.below(2)), 150.0 * rng.float(), 0.05 * rng.float())
  var contract = with_exits(edit rng, with_cash_outs(dates, base))
  if rng.below(2) == 0 { contract = with_fixed_charges(edit rng, contract) }
  now = market(30.0 + 170.0 * rng.float(), 0.1 * rng.float() - 0.03, [0.0, 0.01, 0.3][rng.below(3)])
  options = Options { levels: u32(32 + rng.below(300)) }
  var before = cashout.value(contract, now, options).value
  for rise in [1e-300, 1e-9, 0.1, 10.0, 1e3, 1e250] {
    contract.cash_outs[rng.below(dates.size)].fixed_charge += rise * rng.float()
    after = cashout.value(contract, now, options).value
    expect 0.0 <= after <= before * (1.0 + 1e-12)
    before = after
  }
}

test "a fixed charge of -0 is no charge, and leaving then never pays only between two funds" {
  now = market(volatility: each(0.2, 0.0))
  mortality: List<Band> = [Band { end: day(3650), q: 0.02, benefit: 110.0 }]
  found = [0.0, -0.0].map(fixed_charge => {
    dates = anniversaries(floor: 90.0).map(it => CashOut { ..it, fixed_charge, lapse: 0.05 })
    cashout.value(Policy { ..with_cash_outs(dates), mortality }, now)
  })

  expect found[1] == found[0]
  expect found[0].boundaries.all(it => it.between == :nowhere)
}
