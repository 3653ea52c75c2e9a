// Terms that are far from any real policy's. On 32 levels the window is the whole grid, so these
// use larger grids too.

import cashout { Band, CashOut, Market, Options, Policy, Valuation }
import random
import ./reference/formula
import ./support/samples { day, market, policy, with_cash_outs }

fn is_finite(found: Valuation) -> Bool {
  var numbers: List<F64> = [found.value, found.delta]
  for boundary in found.boundaries {
    numbers.extend([boundary.lowest_fund.ln(), boundary.highest_fund])
    if boundary.below is :at(fund) { numbers.push(fund) }
    if boundary.above is :at(fund) { numbers.push(fund) }
    if boundary.between is :funds(low, high) { numbers.extend([low, high]) }
  }

  numbers.all(number => number.is_finite())
}

test "extreme terms get a finite answer or a refusal" {
  now = market(each(1e-290, 1.0, 1e290), each(-5.0, 0.0, 60.0), each(0.0, 1e-200, 3.0, 27.0))
  amount = each(0.0, 1e-300, 1e280)
  dates = [0, 1, 3650].map(days => CashOut { date: day(days), charge: 0.5, floor: amount })
  contract = with_cash_outs(dates, policy(3650, amount, each(0.0, 9.0)))
  options = Options { levels: each(32, 64, 128, 1024) }
  expect (is_finite(cashout.value(contract, now, options)) catch e { e is :out_of_range })
}

test "extreme deaths and lapses get a finite answer or a refusal" {
  now = market(each(1e-290, 1.0, 1e290), each(-5.0, 0.0), each(0.0, 3.0))
  (floor, benefit) = each((0.0, 1e280), (1e280, 0.0), (1e-300, 1.0), (0.0, 0.0))
  (lapse, q) = each((5e-324, 1.0), (1.0, 5e-324), (1.0 - 1e-16, 1.0 - 1e-16), (0.5, 0.5))
  charge = each(0.5, 1.0)
  dates = [0, 1, 3650].map(days => CashOut { date: day(days), charge, floor, lapse })
  mortality = [1, 2, 4000].map(days => Band { end: day(days), q, benefit })
  contract = Policy { ..with_cash_outs(dates, policy(3650, 1.0)), mortality }
  options = Options { levels: each(32, 200) }
  expect (is_finite(cashout.value(contract, now, options)) catch e { e is :out_of_range })
}

test "extreme fixed charges get a finite answer or a refusal" {
  now = market(each(1e-290, 1.0, 1e290), each(-5.0, 0.0, 60.0), each(0.0, 3.0))
  fixed_charge = each(5e-324, 1e-290, 1.0, 1e280, 1e300)
  (floor, lapse) = each((0.0, 0.0), (0.0, 1.0), (1e280, 0.5), (1e-300, 1.0))
  first = CashOut { date: day(0), charge: 0.5 }
  dates = [1, 3650].map(days => CashOut { date: day(days), fixed_charge, floor, lapse })
  contract = with_cash_outs(dates + [first], policy(3650, 1.0))
  options = Options { levels: each(32, 200) }
  expect (is_finite(cashout.value(contract, now, options)) catch e { e is :out_of_range })
}

test "amounts near the largest float survive many steps" {
  huge = cashout.value(policy(guarantee: 1e301), market(fund: 1e301), Options { levels: 400 })
  usual = cashout.value(policy(guarantee: 1.0), market(fund: 1.0), Options { levels: 400 })
  expect (huge.value / 1e301).is_near(usual.value, 1e-12)
}

// Values the same ten-year contract in a currency whose unit is worth more or less.
fn value_in(unit: F64, now: Market, fee: F64, fixed: F64) -> Valuation {
  dates = [0, 900, 3650].map(days => {
    CashOut { date: day(days), charge: 0.01, fixed_charge: fixed * unit, floor: 0.9 * unit }
  })

  contract = with_cash_outs(dates, policy(3650, unit, fee))
  cashout.value(contract, Market { ..now, fund: unit }, Options { levels: 256 })
}

// The proof that a run can't overflow stops at 1e18. A cash-out could hide an overflow from the
// other tests, since it replaces a NaN.
test "amounts of any size that's accepted give the same answer, in proportion" {
  now = market(interest: each(-2.0, 0.03, 2.0), volatility: each(0.01, 0.3, 3.0))
  (fee, fixed) = each((0.02, 0.0), (1.0, 0.0), (0.02, 0.03))
  direction = each(-1, 1)
  usual = value_in(1.0, now, fee, fixed)
  for power in 600..=1023 by 3 {
    unit = 2.0.powi(direction * power)
    found = value_in(unit, now, fee, fixed) catch :out_of_range {
      // The terms above can take amounts at most e^107 from the unit, and the limit is e^700.
      expect power > 850
      return
    }

    expect (found.value / unit).is_near(usual.value, 1e-12 * usual.value)
    expect found.delta.is_near(usual.delta, 1e-9 * usual.value)
  }

  panic("the largest and smallest floats are out of range")
}

test "any numbers at all get a finite answer or a refusal" (numbers: [F64; 7], days: u16) {
  [fund, interest, volatility, guarantee, fee, floor, span] = numbers
  dates: List<CashOut> = [CashOut { date: day(days / 2), floor: floor.abs() }]
  contract = with_cash_outs(dates, policy(days, guarantee.abs(), fee.abs()))
  now = market(fund.abs(), interest, volatility.abs())
  for levels in [u32(32), 64, 128] {
    found = cashout.value(contract, now, Options { levels, span: 1.01 + span.abs() }) catch _ {
      return
    }

    expect is_finite(found)
  }
}

test "a fund that's dwarfed by the guarantee has a delta of 0" {
  (fund, guarantee, volatility) = each((1e-200, 1e200, 0.1), (1e-12, 1e5, 0.2), (1e-3, 1e5, 0.2))
  for levels in List.filled_by(29, i => u32(32 + 8 * i)) + [1024] {
    now = market(fund, 0.03, volatility)
    expect cashout.value(policy(365, guarantee), now, Options { levels }).delta == 0.0
  }
}

test "a small delta that's real is kept" {
  now = market(fund: each(40.0, 30.0))
  exact = formula.held(now, 100.0, 0.02, 365).delta
  expect exact < 1e-5
  expect cashout.value(policy(365), now).delta.is_near(exact, 0.05 * exact)
}

// The plain version can't judge these, since its own rounding swamps a delta too.
test "delta stays between 0 and 1, whatever the scale of the fund and the floors" (seed: u32) {
  var rng = random.new(seed)
  for _ in 0..20 {
    days = [1, 30, 365, 3650][rng.below(4)]
    deviation = [1e-3, 0.2, 2.0, 10.0][rng.below(4)] * rng.float()
    fund = ([1.0, 280.0][rng.below(2)] * (2.0 * rng.float() - 1.0)).exp()
    gap = [10.0 * deviation, 35.0, 200.0][rng.below(3)] * (1.3 * rng.float() - 0.3)
    guarantee = fund * gap.exp()
    count = min([0, 0, 3, 30][rng.below(4)], days)
    dates = List.filled_by(count, i => {
      floor = 1.1 * guarantee * rng.float()
      CashOut { date: day(days * i / count), charge: rng.float().powi(4), floor }
    })

    contract = with_cash_outs(dates, policy(days, guarantee))
    now = market(fund, 0.03, deviation / (F64(days) / 365.0).sqrt())
    options = Options { levels: u32(32 + rng.below(300)), span: [1.01, 1.5, 1e20][rng.below(3)] }
    found = cashout.value(contract, now, options)
    expect is_finite(found)
    expect -1e-9 <= found.delta <= 1.0 + 1e-9 + min(1e-11 * found.value / fund, 0.01)
  }
}
