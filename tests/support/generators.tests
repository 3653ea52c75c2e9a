// Draws terms at random, for the tests that have to hold for any policy.

import cashout { Band, CashOut, Market, Options, Policy }
import random
import time { Date }
import ./samples { day, market, policy, with_cash_outs }

// All that a valuation is given.
pub data Terms { contract: Policy, now: Market, options: Options = Options {} }

type Days = Int where 0 <= it <= 4000
type Levels = u32 where 32 <= it <= 120
type Percent = Int where 0 <= it <= 100

// `when` is how far through the policy's term the date is.
data DrawnDate { when: Percent, charge: Percent, floor: u8 }

pub type Drawn {
  days: Days,
  fund: u8,
  guarantee: u8,
  fee: u8,
  interest: i8,
  volatility: Percent,
  dates: List<DrawnDate>,
  levels: Levels,
}

pub fn Drawn.terms(self) -> Terms {
  var cash_outs = List<CashOut>()
  for drawn in @dates {
    date = day(@days * drawn.when / 100)
    if cash_outs.any(other => other.date == date) { continue }

    // Squaring makes the small charges, which are the ones worth paying, more common.
    charge = (F64(drawn.charge) / 100.0).powi(2)
    cash_outs.push(CashOut { date, charge, floor: F64(drawn.floor) })
  }

  contract = with_cash_outs(cash_outs, policy(@days, F64(@guarantee), F64(@fee) / 2000.0))
  now = market(F64(@fund) + 1.0, F64(@interest) / 1000.0, F64(@volatility) / 100.0)
  Terms { contract, now, options: Options { levels: @levels } }
}

// Mostly a small share, but sometimes nobody, a trace, anyone or everyone.
fn some_share(edit rng: random.Rng) -> F64 {
  if rng.below(30) == 0 { return 1.0 }
  [0.0, 1e-12, 0.01, 0.1, 0.1, 1.0][rng.below(6)] * rng.float()
}

// Gives a contract lapses, deaths or both. Its bands end on its cash-out dates and between them,
// and their benefits are nothing, the same throughout or all over the place.
pub fn with_exits(edit rng: random.Rng, take contract: Policy) -> Policy {
  kind = rng.below(4)
  if kind != 0 {
    for edit cash_out in contract.cash_outs { cash_out.lapse = some_share(edit rng) }
  }

  if kind == 1 { return contract }
  to_maturity = market().days_until(contract.maturity)
  var ends: List<Date> = [day(to_maturity + 100 * rng.below(2))]
  for _ in 0..rng.below(12) {
    on_cash_out = rng.choice(contract.cash_outs)?.date
    ends.push_unique(
      if rng.below(2) == 0 and on_cash_out is some(date) {
        date
      } else {
        day(rng.below(to_maturity + 3) - 1)
      }
    )
  }

  usual = [0.0, 100.0, 100.0, 150.0][rng.below(4)]
  noise = [0.0, 0.01, 0.3, 5.0][rng.below(4)]
  for end in ends {
    jump = if rng.below(10) == 0 { 0.0 } else { (noise * (2.0 * rng.float() - 1.0)).exp() }
    contract.mortality.push(Band { end, q: some_share(edit rng), benefit: usual * jump })
  }

  contract
}

// Gives a contract fixed charges that are flat, fall, rise, come and go, or jump about. They may be
// a trace of the fund or more than all of it. Some take the place of the charges on the fund.
pub fn with_fixed_charges(edit rng: random.Rng, take contract: Policy) -> Policy {
  size = [1e-9, 0.1, 10.0, 10.0, 30.0, 200.0][rng.below(6)] * rng.float()
  kind = rng.below(5)
  replacing = [0.0, 0.5, 1.0][rng.below(3)]
  count = contract.cash_outs.size
  for i, edit cash_out in contract.cash_outs {
    cash_out.fixed_charge = size * match kind {
      0 => 1.0
      1 => F64(count - 1 - i) / F64(count)
      2 => F64(i) / F64(count)
      3 => F64(rng.below(2))
      else => (10.0 * rng.float() - 5.0).exp()
    }

    if cash_out.fixed_charge > 0.0 and rng.float() < replacing { cash_out.charge = 0.0 }
  }

  contract
}

// Drawn dates seldom make leaving pay on many dates in a row, as a real contract's do.
pub fn regular_terms(edit rng: random.Rng, levels: u32) -> Terms {
  gap = [1, 7, 30, 91, 365][rng.below(5)]
  count = 1 + rng.below(30)
  days = gap * count + rng.below(2 * gap)
  years = F64(days) / 365.0
  first_charge = 0.02 * years * rng.float()
  floor = if rng.below(2) == 0 { 0.0 } else { 100.0 - 3.0 * years * rng.float() }
  dates = List.filled_by(count, i => {
    CashOut { date: day(gap * (i + 1)), charge: first_charge * F64(count - i) / F64(count), floor }
  })

  contract = with_cash_outs(dates, policy(days, fee: 0.03 * rng.float()))
  volatility = 0.02 + 0.3 * rng.float()
  fund = 100.0 * (volatility * years.sqrt() * (6.0 * rng.float() - 3.0)).exp()
  now = market(fund, 0.07 * rng.float() - 0.01, volatility)
  Terms { contract, now, options: Options { levels, span: 1.01 } }
}

// These are the terms that could mislead the window: bends far from the fund or off the grid, near
// ties, payouts that jump about from date to date, and funds that are very calm or very wild.
pub fn erratic_terms(edit rng: random.Rng, levels: u32, wider_span: F64 = 1.5) -> Terms {
  gap = [1, 30, 365][rng.below(3)]
  count = rng.below(25)
  days = gap * count + rng.below(2 * gap)
  volatility = [1e-4, 0.01, 0.1, 0.5, 3.0][rng.below(5)] * rng.float()
  deviation = volatility * (F64(days) / 365.0).sqrt() + 0.02
  noise = [0.0, 0.01, 0.3, 1.0][rng.below(4)]
  floor = [0.0, 80.0, 100.0][rng.below(3)]

  var dates = List<CashOut>()
  for i in 0..=count {
    if rng.float() < 0.2 + 0.6 * noise { continue }
    jump = (noise * deviation * (8.0 * rng.float() - 6.0)).exp()
    charge = noise * rng.float().powi(3)
    dates.push(CashOut { date: day(gap * i), charge, floor: floor * jump })
  }

  fee = [0.0, 1e-9, 1e-5, 0.03, 0.3][rng.below(5)] * rng.float()
  interest = [0.0, 1e-9, -0.05, 0.05, 0.3][rng.below(5)] * rng.float()
  guarantee = if rng.below(8) == 0 { 0.0 } else { 100.0 }
  fund = 100.0 * (deviation * (20.0 * rng.float() - 10.0) * rng.float()).exp()
  options = Options { levels, span: [1.01, wider_span][rng.below(2)] }
  contract = with_cash_outs(dates, policy(days, guarantee, fee))
  Terms { contract, now: market(fund, interest, volatility), options }
}

fn mixed_terms(edit rng: random.Rng, levels: u32, wider_span: F64) -> Terms {
  Terms { contract: drawn, now, options } = if rng.below(2) == 0 {
    regular_terms(edit rng, levels)
  } else {
    erratic_terms(edit rng, levels, wider_span)
  }

  // Lapses with no floor, or with nothing but a floor, tilt the value far from its bends.
  var contract = drawn
  tilting = [0.0, 0.0, 0.1, 0.5][rng.below(4)]
  for edit cash_out in contract.cash_outs {
    if rng.float() < tilting { cash_out.floor = 0.0 }
    if rng.float() < 0.3 * tilting { cash_out.charge = 1.0 }
  }

  volatility = if rng.below(10) == 0 { 0.0 } else { now.volatility }
  Terms { contract, now: Market { ..now, volatility }, options }
}

pub fn terms_with_exits(edit rng: random.Rng, levels: u32, wider_span: F64 = 1.5) -> Terms {
  drawn = mixed_terms(edit rng, levels, wider_span)
  Terms { ..drawn, contract: with_exits(edit rng, drawn.contract) }
}

pub fn charged_terms(edit rng: random.Rng, levels: u32, wider_span: F64 = 1.5) -> Terms {
  Terms { contract: drawn, now, options } = mixed_terms(edit rng, levels, wider_span)
  contract = if rng.below(3) == 0 { drawn } else { with_exits(edit rng, drawn) }
  Terms { contract: with_fixed_charges(edit rng, contract), now, options }
}

// Puts years between a contract's early dates and its late ones, so that the grid has to change on
// the way. Its volatility and rates shrink to match, or else stay as they are.
pub fn stretched_terms(edit rng: random.Rng, levels: u32) -> Terms {
  Terms { contract: drawn, now, options } = mixed_terms(edit rng, levels, 1.5)
  to_maturity = now.days_until(drawn.maturity)
  added = (to_maturity + 1) * [3, 30, 300][rng.below(3)] % 15_000
  last_early = rng.below(to_maturity + 1)
  var contract = Policy { ..drawn, maturity: day(to_maturity + added) }
  for edit cash_out in contract.cash_outs {
    days = now.days_until(cash_out.date)
    if days > last_early { cash_out.date = day(days + added) }
  }

  if rng.below(2) == 0 { contract = with_exits(edit rng, contract) }
  if rng.below(4) == 0 { contract = with_fixed_charges(edit rng, contract) }
  shrink = if rng.below(2) == 0 { 1.0 } else { F64(to_maturity + 1) / F64(to_maturity + added + 1) }
  contract.fee *= shrink
  calmer = market(now.fund, now.interest * shrink, now.volatility * shrink.sqrt())
  Terms { contract, now: calmer, options }
}

// Leaving seldom pays only between two funds in the contracts above. It often does if some dates
// take a share, and others force holders out for a fixed charge.
pub fn switching_terms(edit rng: random.Rng, levels: u32) -> Terms {
  floor = [0.0, 70.0][rng.below(2)]
  dates = List.filled_by(2 + rng.below(6), i => {
    date = day(365 * i)
    if rng.below(2) == 0 { return CashOut { date, charge: 0.15 * rng.float(), floor } }
    CashOut { date, fixed_charge: 30.0 * rng.float(), floor, lapse: min(1.2 * rng.float(), 1.0) }
  })

  base = policy(365 * dates.size, 100.0 * rng.float(), 0.01 * rng.float())
  now = market(volatility: [0.0, 0.05, 0.2][rng.below(3)])
  Terms { contract: with_cash_outs(dates, base), now, options: Options { levels } }
}

// A number in the range, which is at one of its ends half of the time.
fn up_to(edit rng: random.Rng, low: F64, high: F64) -> F64 {
  low + (high - low) * (2.0 * rng.float() - 0.5).clamp(0.0, 1.0)
}

// From none of the days to all of them, and as often under a week as from one week to seven.
pub fn some_of(edit rng: random.Rng, days: Int) -> Int {
  drawn = F64(days + 2).pow(rng.float()).to_int() else panic("it's under days + 2")
  drawn - 1
}

// Any terms that rule 12 of NOTES.md covers. The floor is often just where it bends the value near
// the fund, or near the guarantee, which is where a grid does worst.
pub fn covered_terms(edit rng: random.Rng) -> Terms {
  to_maturity = if rng.below(3) == 0 {
    1 + some_of(edit rng, 14_609)
  } else {
    14_610 - rng.below(4000)
  }

  gap = some_of(edit rng, if rng.below(2) == 0 { to_maturity } else { min(to_maturity, 20) })
  is_early = rng.below(2) == 0
  volatility = up_to(edit rng, 0.05, 0.3)
  guarantee = up_to(edit rng, 0.0, 200.0)
  charge = up_to(edit rng, 0.0, 0.1)
  fixed_charge = if rng.below(3) == 0 { up_to(edit rng, 0.0, 10.0) } else { 0.0 }
  bend = if is_early { 100.0 * (1.0 - charge) - fixed_charge } else { guarantee }
  deviation = volatility * (F64(gap + 1) / 365.0).sqrt()
  near_bend = min(bend * (deviation * (3.0 * rng.float() - 1.5)).exp(), 200.0)
  floor = if rng.below(4) == 0 { up_to(edit rng, 0.0, 200.0) } else { near_bend }
  leaving = CashOut {
    date: day(if is_early { gap } else { to_maturity - gap }),
    charge,
    fixed_charge,
    floor,
    lapse: if rng.below(3) == 0 { up_to(edit rng, 0.0, 1.0) } else { 0.0 },
  }

  contract = with_cash_outs([leaving], policy(to_maturity, guarantee, up_to(edit rng, 0.0, 0.06)))
  Terms { contract, now: market(100.0, up_to(edit rng, 0.0, 0.06), volatility) }
}
