// The package against the plain version, which steps every level of the same grids.

import cashout { Band, Boundary, CashOut, Options, Policy }
import random
import ./reference/plain { Level }
import ./support/generators {
  Drawn, Terms, charged_terms, erratic_terms, regular_terms, stretched_terms, switching_terms,
  terms_with_exits,
}
import ./support/samples { anniversaries, day, market, policy, with_cash_outs }

// The share of a value that may be rounding error.
fn rounding(steps: Int) -> F64 { 1e-12 + 1e-15 * F64(steps) }

// The share by which the two versions' values may differ. Past some 30,000 steps, their rounding
// errors alone can add up to more than 1 part in 10^11, even if every level is stepped.
fn agreement(steps: Int) -> F64 { min(rounding(steps), max(1e-11, 3e-16 * F64(steps))) }

// At a threshold, leaving has to win, and by no more than the allowance for rounding.
// `leaving` is the amount before any fixed charge is `charged`.
fn expect_break_even(fund: F64, leaving: F64, levels: [Level], steps: Int, charged: F64 = 0.0) {
  // A threshold on the outermost level may be rounded to just past it.
  above = levels.partition_point(level => level.fund < fund).clamp(1, levels.size - 1)
  (low, high) = (levels[above - 1], levels[above])
  part = (fund - low.fund) / (high.fund - low.fund)
  staying = low.staying + part * (high.staying - low.staying) + charged

  // A later fixed charge can make staying rise faster than in proportion to the fund, which
  // magnifies the rounding in the threshold itself. Otherwise there's no slack.
  slope = (high.staying - low.staying) / (high.fund - low.fund)
  slack = 1e-12 * max(slope * fund - staying, 0.0)
  expect staying - slack < leaving <= staying * (1.0 + 2.0 * rounding(steps)) + slack
}

fn share_thresholds(boundary: Boundary) -> List<F64> {
  if boundary.above is :at(fund) { return [fund] }
  :funds(low, high) = boundary.between else return []
  if low == 0.0 { [high] } else { [low, high] }
}

fn expect_agreement(given: Terms) {
  Terms { contract, now, options } = given
  fast = cashout.value(contract, now, options)
  slow = plain.value(contract, now, options)

  // This is just the value, unless fixed charges have made it a small difference of larger amounts.
  scale = max(slow.value, slow.delta * now.fund)
  expect fast.value.is_near(slow.value, agreement(slow.steps) * scale)
  expect fast.delta.is_near(slow.delta, 1e-9 * scale / now.fund)
  expect fast.boundaries.map(it => it.date) == slow.choices.map(it => it.terms.date)
  expect fast.steps == slow.steps

  for i, boundary in fast.boundaries {
    plain.Choices { terms, levels } = slow.choices[i]
    if boundary.below is :at(fund) { expect_break_even(fund, terms.floor, levels, slow.steps) }
    for fund in share_thresholds(boundary) {
      expect_break_even(fund, (1.0 - terms.charge) * fund, levels, slow.steps, terms.fixed_charge)
    }

    var examined = 0
    for level in levels {
      advice = boundary.favors_leaving(level.fund) else continue
      examined += 1
      if advice { expect level.leaving > level.staying }
      if not advice {
        expect level.leaving <= level.staying * (1.0 + 1e-10) + 1e-10 * terms.fixed_charge
      }
    }

    expect examined >= Int(options.levels) / 2 - 2
  }
}

test "generated terms agree with the plain version" (drawn: Drawn) {
  expect_agreement(drawn.terms())
}

test "contracts with regular dates agree with the plain version" (seed: u32) {
  var rng = random.new(seed)
  levels = u32(100 + rng.below(200))
  expect_agreement(regular_terms(edit rng, levels))
}

test "contracts with regular dates agree on the default grid" (seed: u32) {
  var rng = random.new(seed)
  expect_agreement(regular_terms(edit rng, Options {}.levels))
}

test "erratic contracts agree with the plain version" (seed: u32) {
  var rng = random.new(seed)
  levels = u32(32 + rng.below(300))
  expect_agreement(erratic_terms(edit rng, levels))
}

test "erratic contracts agree on the default grid" (seed: u32) {
  var rng = random.new(seed)
  expect_agreement(erratic_terms(edit rng, Options {}.levels))
}

// One level may be 10^13 times the last, so a rounding error in the higher can swamp the lower.
test "erratic contracts agree however far apart the levels are" (seed: u32) {
  var rng = random.new(seed)
  for _ in 0..10 {
    levels = u32(32 + rng.below(16))
    wider_span = (1.0 + 449.0 * rng.float()).exp()
    expect_agreement(erratic_terms(edit rng, levels, wider_span))
  }
}

// The plain version takes seconds on these, so there are few of them.
test "regular contracts agree on grids of thousands of levels" {
  set_time_limit(120s)
  (levels, seed) = each((2048, 1), (2048, 2), (2048, 3), (4096, 4))
  var rng = random.new(seed)
  expect_agreement(regular_terms(edit rng, u32(levels)))
}

test "erratic contracts agree on grids of thousands of levels" {
  set_time_limit(120s)
  (levels, seed) = each((2048, 41), (2048, 42), (2048, 43), (4096, 30))
  var rng = random.new(seed)
  expect_agreement(erratic_terms(edit rng, u32(levels)))
}

test "contracts with exits agree with the plain version" (seed: u32) {
  var rng = random.new(seed)
  for _ in 0..5 {
    levels = u32(32 + rng.below(300))
    expect_agreement(terms_with_exits(edit rng, levels))
  }
}

test "contracts with exits agree on the default grid" (seed: u32) {
  var rng = random.new(seed)
  expect_agreement(terms_with_exits(edit rng, Options {}.levels))
}

test "contracts with exits agree however far apart the levels are" (seed: u32) {
  var rng = random.new(seed)
  for _ in 0..10 {
    levels = u32(32 + rng.below(16))
    wider_span = (1.0 + 449.0 * rng.float()).exp()
    expect_agreement(terms_with_exits(edit rng, levels, wider_span))
  }
}

test "contracts with exits agree on grids of thousands of levels" {
  set_time_limit(120s)
  (levels, seed) = each((2048, 1), (2048, 2), (2048, 3), (4096, 4))
  var rng = random.new(seed)
  expect_agreement(terms_with_exits(edit rng, u32(levels)))
}

test "contracts with fixed charges agree with the plain version" (seed: u32) {
  var rng = random.new(seed)
  for _ in 0..5 {
    levels = u32(32 + rng.below(300))
    expect_agreement(charged_terms(edit rng, levels))
  }
}

test "contracts with fixed charges agree on the default grid" (seed: u32) {
  var rng = random.new(seed)
  expect_agreement(charged_terms(edit rng, Options {}.levels))
}

test "contracts with fixed charges agree however far apart the levels are" (seed: u32) {
  var rng = random.new(seed)
  for _ in 0..10 {
    levels = u32(32 + rng.below(16))
    wider_span = (1.0 + 449.0 * rng.float()).exp()
    expect_agreement(charged_terms(edit rng, levels, wider_span))
  }
}

test "long contracts with dates close to their ends agree with the plain version" (seed: u32) {
  var rng = random.new(seed)
  levels = u32(32 + rng.below(300))
  expect_agreement(stretched_terms(edit rng, levels))
}

test "long contracts with dates close to their ends agree on the default grid" (seed: u32) {
  var rng = random.new(seed)
  expect_agreement(stretched_terms(edit rng, Options {}.levels))
}

test "contracts that switch between the two charges agree, wherever leaving pays" {
  var rng = random.new(1), closed = 0, open = 0
  for _ in 0..300 {
    drawn = switching_terms(edit rng, 128)
    expect_agreement(drawn)
    for boundary in cashout.value(drawn.contract, drawn.now, drawn.options).boundaries {
      :funds(low, _) = boundary.between else continue
      if low > 0.0 { closed += 1 } else { open += 1 }
    }
  }

  expect closed >= 20 and open >= 20
}

// The window has to allow for the high floor, although the deaths before it all but hide its bend.
test "a bend that deaths have faded still moves the thresholds" {
  first = each(CashOut { date: day(400) }, CashOut { date: day(400), charge: 0.5, floor: 100.0 })
  dates: List<CashOut> = [first, CashOut { date: day(900), charge: 0.5, floor: 140.0 }]
  mortality = [(400, 0.0), (800, 0.7), (1095, 0.0)].map(((days, q)) => {
    Band { end: day(days), q, benefit: 50.0 }
  })

  contract = Policy { ..with_cash_outs(dates, policy(1095, each(80.0, 139.0), 0.001)), mortality }
  expect_agreement(Terms { contract, now: market(interest: 0.0, volatility: each(0.01, 0.03)) })
}

test "a month-end policy agrees with the plain version" {
  (gap, floor) = each((365, 0.0), (30, 85.0), (1, 0.0))
  dates = List.filled_by(1824 / gap, i => {
    days_left = 1825 - gap * (i + 1)
    CashOut { date: day(gap * (i + 1)), charge: 0.07 * F64(days_left) / 1825.0, floor }
  })

  contract = with_cash_outs(dates, policy(1825, fee: 0.025))
  options = Options { levels: each(512, 1024) }
  expect_agreement(Terms { contract, now: market(fund: 85.0), options })
}

test "the default grid agrees with the plain version" {
  expect_agreement(Terms { contract: with_cash_outs(anniversaries(floor: 90.0)), now: market() })
}

test "daily cash-out dates agree with the plain version" {
  daily = List.filled_by(366, i => CashOut { date: day(i), charge: 0.002, floor: 99.0 })
  contract = with_cash_outs(daily, policy(365))
  expect_agreement(Terms { contract, now: market(), options: Options { levels: 200 } })
}
