// The package against its references, and against what must hold for any terms.

import cashout { Band, Boundary, CashOut, Market, Options, Policy, Valuation }
import random
import ./reference/plain { Level }
import ./support/samples {
  anniversaries, day, market, policy, with_cash_outs, with_exits, with_fixed_charges,
}
import ./reference/tree

type Days = Int where 0 <= it <= 4000
type Levels = u32 where 32 <= it <= 120
type Percent = Int where 0 <= it <= 100

// `when` is how far through the policy's term the date is.
data DrawnDate { when: Percent, charge: Percent, floor: u8 }

data Drawn {
  days: Days,
  fund: u8,
  guarantee: u8,
  fee: u8,
  interest: i8,
  volatility: Percent,
  dates: List<DrawnDate>,
  levels: Levels,
}

fn Drawn.terms(self) -> (Policy, Market, Options) {
  var cash_outs = List<CashOut>()
  for drawn in @dates {
    date = day(@days * drawn.when / 100)
    if cash_outs.any(other => other.date == date) { continue }

    // Squaring makes the small charges, which are the ones worth paying, more common.
    charge = (F64(drawn.charge) / 100.0).powi(2)
    cash_outs.push(CashOut { date, charge, floor: F64(drawn.floor) })
  }

  contract = with_cash_outs(cash_outs, policy(@days, F64(@guarantee), F64(@fee) / 2000.0))
  now = market(F64(@fund) + 1.0, F64(@interest) / 1000.0, F64(@volatility) / 100.0)
  (contract, now, Options { levels: @levels })
}

// The share of a value that may be rounding error.
fn rounding(steps: Int) -> F64 { 1e-12 + 1e-15 * F64(steps) }

// The share by which the two versions' values may differ. Past some 30,000 steps, their rounding
// errors alone can add up to more than 1 part in 10^11, even if every level is stepped.
fn agreement(steps: Int) -> F64 { min(rounding(steps), max(1e-11, 3e-16 * F64(steps))) }

// At a threshold, leaving has to win, and by no more than the allowance for rounding.
// `leaving` is the amount before any fixed charge is `charged`.
fn expect_break_even(fund: F64, leaving: F64, levels: [Level], steps: Int, charged: F64 = 0.0) {
  // A threshold on the outermost level may be rounded to just past it.
  above = levels.partition_point(level => level.fund < fund).clamp(1, levels.size - 1)
  (low, high) = (levels[above - 1], levels[above])
  part = (fund - low.fund) / (high.fund - low.fund)
  staying = low.staying + part * (high.staying - low.staying) + charged

  // A later fixed charge can make staying rise faster than in proportion to the fund, which
  // magnifies the rounding in the threshold itself. Otherwise there's no slack.
  slope = (high.staying - low.staying) / (high.fund - low.fund)
  slack = 1e-12 * max(slope * fund - staying, 0.0)
  expect staying - slack < leaving <= staying * (1.0 + 2.0 * rounding(steps)) + slack
}

fn share_thresholds(boundary: Boundary) -> List<F64> {
  if boundary.above is :at(fund) { return [fund] }
  :funds(low, high) = boundary.between else return []
  if low == 0.0 { [high] } else { [low, high] }
}

fn expect_agreement(contract: Policy, now: Market, options: Options) {
  fast = cashout.value(contract, now, options)
  slow = plain.value(contract, now, options)

  // This is just the value, unless fixed charges have made it a small difference of larger amounts.
  scale = max(slow.value, slow.delta * now.fund)
  expect fast.value.is_near(slow.value, agreement(slow.steps) * scale)
  expect fast.delta.is_near(slow.delta, 1e-9 * scale / now.fund)
  expect fast.boundaries.map(it => it.date) == slow.choices.map(it => it.terms.date)
  expect fast.steps == slow.steps

  for i, boundary in fast.boundaries {
    plain.Choices { terms, levels } = slow.choices[i]
    if boundary.below is :at(fund) { expect_break_even(fund, terms.floor, levels, slow.steps) }
    for fund in share_thresholds(boundary) {
      expect_break_even(fund, (1.0 - terms.charge) * fund, levels, slow.steps, terms.fixed_charge)
    }

    var examined = 0
    for level in levels {
      advice = boundary.favors_leaving(level.fund) else continue
      examined += 1
      if advice { expect level.leaving > level.staying }
      if not advice {
        expect level.leaving <= level.staying * (1.0 + 1e-10) + 1e-10 * terms.fixed_charge
      }
    }

    expect examined >= Int(options.levels) / 2 - 2
  }
}

test "generated terms agree with the plain version" (drawn: Drawn) {
  (contract, now, options) = drawn.terms()
  expect_agreement(contract, now, options)
}

// Drawn dates seldom make leaving pay on many dates in a row, as a real contract's do.
fn regular_terms(edit rng: random.Rng, levels: u32) -> (Policy, Market, Options) {
  gap = [1, 7, 30, 91, 365][rng.below(5)]
  count = 1 + rng.below(30)
  days = gap * count + rng.below(2 * gap)
  years = F64(days) / 365.0
  first_charge = 0.02 * years * rng.float()
  floor = if rng.below(2) == 0 { 0.0 } else { 100.0 - 3.0 * years * rng.float() }
  dates = List.filled_by(count, i => {
    CashOut { date: day(gap * (i + 1)), charge: first_charge * F64(count - i) / F64(count), floor }
  })

  contract = with_cash_outs(dates, policy(days, fee: 0.03 * rng.float()))
  volatility = 0.02 + 0.3 * rng.float()
  fund = 100.0 * (volatility * years.sqrt() * (6.0 * rng.float() - 3.0)).exp()
  now = market(fund, 0.07 * rng.float() - 0.01, volatility)
  (contract, now, Options { levels, span: 1.01 })
}

fn expect_regular_contract_agrees(edit rng: random.Rng, levels: u32) {
  (contract, now, options) = regular_terms(edit rng, levels)
  expect_agreement(contract, now, options)
}

test "contracts with regular dates agree with the plain version" (seed: u32) {
  var rng = random.new(seed)
  levels = u32(100 + rng.below(200))
  expect_regular_contract_agrees(edit rng, levels)
}

test "contracts with regular dates agree on the default grid" (seed: u32) {
  var rng = random.new(seed)
  expect_regular_contract_agrees(edit rng, Options {}.levels)
}

// These are the terms that could mislead the window: bends far from the fund or off the grid, near
// ties, payouts that jump about from date to date, and funds that are very calm or very wild.
fn erratic_terms(
  edit rng: random.Rng,
  levels: u32,
  wider_span: F64 = 1.5,
) -> (Policy, Market, Options) {
  gap = [1, 30, 365][rng.below(3)]
  count = rng.below(25)
  days = gap * count + rng.below(2 * gap)
  volatility = [1e-4, 0.01, 0.1, 0.5, 3.0][rng.below(5)] * rng.float()
  deviation = volatility * (F64(days) / 365.0).sqrt() + 0.02
  noise = [0.0, 0.01, 0.3, 1.0][rng.below(4)]
  floor = [0.0, 80.0, 100.0][rng.below(3)]

  var dates = List<CashOut>()
  for i in 0..=count {
    if rng.float() < 0.2 + 0.6 * noise { continue }
    jump = (noise * deviation * (8.0 * rng.float() - 6.0)).exp()
    charge = noise * rng.float().powi(3)
    dates.push(CashOut { date: day(gap * i), charge, floor: floor * jump })
  }

  fee = [0.0, 1e-9, 1e-5, 0.03, 0.3][rng.below(5)] * rng.float()
  interest = [0.0, 1e-9, -0.05, 0.05, 0.3][rng.below(5)] * rng.float()
  guarantee = if rng.below(8) == 0 { 0.0 } else { 100.0 }
  fund = 100.0 * (deviation * (20.0 * rng.float() - 10.0) * rng.float()).exp()
  options = Options { levels, span: [1.01, wider_span][rng.below(2)] }
  contract = with_cash_outs(dates, policy(days, guarantee, fee))
  (contract, market(fund, interest, volatility), options)
}

fn expect_erratic_contract_agrees(edit rng: random.Rng, levels: u32, wider_span: F64 = 1.5) {
  (contract, now, options) = erratic_terms(edit rng, levels, wider_span)
  expect_agreement(contract, now, options)
}

test "erratic contracts agree with the plain version" (seed: u32) {
  var rng = random.new(seed)
  levels = u32(32 + rng.below(300))
  expect_erratic_contract_agrees(edit rng, levels)
}

test "erratic contracts agree on the default grid" (seed: u32) {
  var rng = random.new(seed)
  expect_erratic_contract_agrees(edit rng, Options {}.levels)
}

// One level may be 10^13 times the last, so a rounding error in the higher can swamp the lower.
test "erratic contracts agree however far apart the levels are" (seed: u32) {
  var rng = random.new(seed)
  for _ in 0..10 {
    levels = u32(32 + rng.below(16))
    wider_span = (1.0 + 449.0 * rng.float()).exp()
    expect_erratic_contract_agrees(edit rng, levels, wider_span)
  }
}

// The plain version takes seconds on these, so there are few of them.
test "regular contracts agree on grids of thousands of levels" {
  set_time_limit(120s)
  (levels, seed) = each((2048, 1), (2048, 2), (2048, 3), (4096, 4))
  var rng = random.new(seed)
  expect_regular_contract_agrees(edit rng, u32(levels))
}

test "erratic contracts agree on grids of thousands of levels" {
  set_time_limit(120s)
  (levels, seed) = each((2048, 41), (2048, 42), (2048, 43), (4096, 30))
  var rng = random.new(seed)
  expect_erratic_contract_agrees(edit rng, u32(levels))
}

fn mixed_terms(edit rng: random.Rng, levels: u32, wider_span: F64) -> (Policy, Market, Options) {
  (drawn, now, options) = if rng.below(2) == 0 {
    regular_terms(edit rng, levels)
  } else {
    erratic_terms(edit rng, levels, wider_span)
  }

  // Lapses with no floor, or with nothing but a floor, tilt the value far from its bends.
  var contract = drawn
  tilting = [0.0, 0.0, 0.1, 0.5][rng.below(4)]
  for edit cash_out in contract.cash_outs {
    if rng.float() < tilting { cash_out.floor = 0.0 }
    if rng.float() < 0.3 * tilting { cash_out.charge = 1.0 }
  }

  volatility = if rng.below(10) == 0 { 0.0 } else { now.volatility }
  (contract, Market { ..now, volatility }, options)
}

fn expect_exits_agree(edit rng: random.Rng, levels: u32, wider_span: F64 = 1.5) {
  (contract, now, options) = mixed_terms(edit rng, levels, wider_span)
  expect_agreement(with_exits(edit rng, contract), now, options)
}

test "contracts with exits agree with the plain version" (seed: u32) {
  var rng = random.new(seed)
  for _ in 0..5 {
    levels = u32(32 + rng.below(300))
    expect_exits_agree(edit rng, levels)
  }
}

test "contracts with exits agree on the default grid" (seed: u32) {
  var rng = random.new(seed)
  expect_exits_agree(edit rng, Options {}.levels)
}

test "contracts with exits agree however far apart the levels are" (seed: u32) {
  var rng = random.new(seed)
  for _ in 0..10 {
    levels = u32(32 + rng.below(16))
    wider_span = (1.0 + 449.0 * rng.float()).exp()
    expect_exits_agree(edit rng, levels, wider_span)
  }
}

test "contracts with exits agree on grids of thousands of levels" {
  set_time_limit(120s)
  (levels, seed) = each((2048, 1), (2048, 2), (2048, 3), (4096, 4))
  var rng = random.new(seed)
  expect_exits_agree(edit rng, u32(levels))
}

fn charged_terms(
  edit rng: random.Rng,
  levels: u32,
  wider_span: F64 = 1.5,
) -> (Policy, Market, Options) {
  (drawn, now, options) = mixed_terms(edit rng, levels, wider_span)
  contract = if rng.below(3) == 0 { drawn } else { with_exits(edit rng, drawn) }
  (with_fixed_charges(edit rng, contract), now, options)
}

fn expect_fixed_charges_agree(edit rng: random.Rng, levels: u32, wider_span: F64 = 1.5) {
  (contract, now, options) = charged_terms(edit rng, levels, wider_span)
  expect_agreement(contract, now, options)
}

test "contracts with fixed charges agree with the plain version" (seed: u32) {
  var rng = random.new(seed)
  for _ in 0..5 {
    levels = u32(32 + rng.below(300))
    expect_fixed_charges_agree(edit rng, levels)
  }
}

test "contracts with fixed charges agree on the default grid" (seed: u32) {
  var rng = random.new(seed)
  expect_fixed_charges_agree(edit rng, Options {}.levels)
}

test "contracts with fixed charges agree however far apart the levels are" (seed: u32) {
  var rng = random.new(seed)
  for _ in 0..10 {
    levels = u32(32 + rng.below(16))
    wider_span = (1.0 + 449.0 * rng.float()).exp()
    expect_fixed_charges_agree(edit rng, levels, wider_span)
  }
}

// Puts years between a contract's early dates and its late ones, so that the grid has to change on
// the way. Its volatility and rates shrink to match, or else stay as they are.
fn stretched_terms(edit rng: random.Rng, levels: u32) -> (Policy, Market, Options) {
  (drawn, now, options) = mixed_terms(edit rng, levels, 1.5)
  term = now.days_until(drawn.maturity)
  added = (term + 1) * [3, 30, 300][rng.below(3)] % 15_000
  last_early = rng.below(term + 1)
  var contract = Policy { ..drawn, maturity: day(term + added) }
  for edit cash_out in contract.cash_outs {
    days = now.days_until(cash_out.date)
    if days > last_early { cash_out.date = day(days + added) }
  }

  if rng.below(2) == 0 { contract = with_exits(edit rng, contract) }
  if rng.below(4) == 0 { contract = with_fixed_charges(edit rng, contract) }
  shrink = if rng.below(2) == 0 { 1.0 } else { F64(term + 1) / F64(term + added + 1) }
  contract.fee *= shrink
  (contract, market(now.fund, now.interest * shrink, now.volatility * shrink.sqrt()), options)
}

fn expect_close_dates_agree(edit rng: random.Rng, levels: u32) {
  (contract, now, options) = stretched_terms(edit rng, levels)
  expect_agreement(contract, now, options)
}

test "long contracts with dates close to their ends agree with the plain version" (seed: u32) {
  var rng = random.new(seed)
  levels = u32(32 + rng.below(300))
  expect_close_dates_agree(edit rng, levels)
}

test "long contracts with dates close to their ends agree on the default grid" (seed: u32) {
  var rng = random.new(seed)
  expect_close_dates_agree(edit rng, Options {}.levels)
}

// Leaving seldom pays only between two funds in the contracts above. It often does if some dates
// take a share, and others force holders out for a fixed charge.
fn switching_terms(edit rng: random.Rng) -> (Policy, Market) {
  floor = [0.0, 70.0][rng.below(2)]
  dates = List.filled_by(2 + rng.below(6), i => {
    date = day(365 * i)
    if rng.below(2) == 0 { return CashOut { date, charge: 0.15 * rng.float(), floor } }
    CashOut { date, fixed_charge: 30.0 * rng.float(), floor, lapse: min(1.2 * rng.float(), 1.0) }
  })

  base = policy(365 * dates.size, 100.0 * rng.float(), 0.01 * rng.float())
  (with_cash_outs(dates, base), market(volatility: [0.0, 0.05, 0.2][rng.below(3)]))
}

test "contracts that switch between the two charges agree, wherever leaving pays" {
  var rng = random.new(1), closed = 0, open = 0
  options = Options { levels: 128 }
  for _ in 0..300 {
    (contract, now) = switching_terms(edit rng)
    expect_agreement(contract, now, options)
    for boundary in cashout.value(contract, now, options).boundaries {
      :funds(low, _) = boundary.between else continue
      if low > 0.0 { closed += 1 } else { open += 1 }
    }
  }

  expect closed >= 20 and open >= 20
}

// The window has to allow for the high floor, although the deaths before it all but hide its bend.
test "a bend that deaths have faded still moves the thresholds" {
  first = each(CashOut { date: day(400) }, CashOut { date: day(400), charge: 0.5, floor: 100.0 })
  dates: List<CashOut> = [first, CashOut { date: day(900), charge: 0.5, floor: 140.0 }]
  mortality = [(400, 0.0), (800, 0.7), (1095, 0.0)].map(((days, q)) => {
    Band { end: day(days), q, benefit: 50.0 }
  })

  contract = Policy { ..with_cash_outs(dates, policy(1095, each(80.0, 139.0), 0.001)), mortality }
  expect_agreement(contract, market(interest: 0.0, volatility: each(0.01, 0.03)), Options {})
}

test "a month-end policy agrees with the plain version" {
  (gap, floor) = each((365, 0.0), (30, 85.0), (1, 0.0))
  dates = List.filled_by(1824 / gap, i => {
    days_left = 1825 - gap * (i + 1)
    CashOut { date: day(gap * (i + 1)), charge: 0.07 * F64(days_left) / 1825.0, floor }
  })

  contract = with_cash_outs(dates, policy(1825, fee: 0.025))
  expect_agreement(contract, market(fund: 85.0), Options { levels: each(512, 1024) })
}

test "the default grid agrees with the plain version" {
  expect_agreement(with_cash_outs(anniversaries(floor: 90.0)), market(), Options {})
}

test "daily cash-out dates agree with the plain version" {
  daily = List.filled_by(366, i => CashOut { date: day(i), charge: 0.002, floor: 99.0 })
  expect_agreement(with_cash_outs(daily, policy(365)), market(), Options { levels: 200 })
}

test "cash-out rights agree with a binomial tree" {
  gap = each(1, 91)
  floor = each(0.0, 98.0)
  dates = List.filled_by(1094 / gap, i => CashOut { date: day(gap * (i + 1)), charge: 0.01, floor })
  contract = with_cash_outs(dates, policy(1095, fee: 0.04))
  found = cashout.value(contract, market(), Options { levels: 512 })
  expect found.value.is_near(tree.value(contract, market()), 0.005)
}

test "deaths and lapses agree with a binomial tree" {
  (gap, floor) = each((7, 0.0), (91, 98.0))
  dates = List.filled_by(730 / gap, i => {
    CashOut { date: day(gap * (i + 1)), charge: 0.02, floor, lapse: 0.001 * F64(gap) }
  })

  mortality = [(100, 0.3, 130.0), (364, 0.1, 0.0), (900, 0.2, 90.0)].map(((days, q, benefit)) => {
    Band { end: day(days), q, benefit }
  })

  contract = Policy { ..with_cash_outs(dates, policy(730, fee: 0.04)), mortality }
  found = cashout.value(contract, market(), Options { levels: 512 })
  expect found.value.is_near(tree.value(contract, market()), 0.005)
}

test "fixed charges agree with a binomial tree" {
  (gap, floor, lapse) = each((7, 0.0, 0.0), (91, 0.0, 0.1), (91, 98.0, 0.1))
  dates = List.filled_by(730 / gap, i => {
    fixed_charge = F64(i % 4)
    CashOut { date: day(gap * (i + 1)), charge: 0.01, fixed_charge, floor, lapse }
  })

  contract = with_cash_outs(dates, policy(730, fee: 0.04))
  found = cashout.value(contract, market(), Options { levels: 512 })
  expect found.value.is_near(tree.value(contract, market()), 0.005)
}

test "no policy is worth less than any one way to leave it" (drawn: Drawn) {
  (contract, now, options) = drawn.terms()
  found = cashout.value(contract, now, options)
  at_maturity = CashOut { date: contract.maturity, floor: contract.guarantee }
  var most = 0.0
  for way in contract.cash_outs + [at_maturity] {
    years = F64(way.date.day_number() - now.today.day_number()) / 365.0
    fund = (1.0 - way.charge) * now.fund * (-contract.fee * years).exp()
    floor = way.floor * (-now.interest * years).exp()
    expect found.value >= max(fund, floor) * (1.0 - 1e-12)
    most = max(most, floor)
  }

  // An unstable calculation would break these.
  expect found.value <= (now.fund + most) * (1.0 + 1e-12)
  expect -1e-9 <= found.delta <= 1.0 + 1e-9
}
