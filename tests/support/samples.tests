// The terms that the tests share.

import cashout { Band, CashOut, Market, Policy }
import random
import time { Date }

pub fn day(days: Int) -> Date {
  Date.of(2027, 1, 7)?.plus_days(days) else panic("the tests' dates are valid")
}

pub fn market(fund: F64 = 100.0, interest: F64 = 0.03, volatility: F64 = 0.2) -> Market {
  Market { today: day(0), fund, interest, volatility }
}

pub fn policy(days: Int = 3650, guarantee: F64 = 100.0, fee: F64 = 0.02) -> Policy {
  Policy { guarantee, maturity: day(days), fee }
}

pub fn with_cash_outs(take cash_outs: List<CashOut>, base: Policy = policy()) -> Policy {
  Policy { ..base, cash_outs }
}

// A date on each anniversary of the ten-year policy, with a charge that falls from 4.5% to 0.5%.
pub fn anniversaries(floor: F64 = 0.0) -> List<CashOut> {
  List.filled_by(9, i => CashOut { date: day(365 * (i + 1)), charge: 0.005 * F64(9 - i), floor })
}

// 7 January of a year, which is today in 2027.
pub fn january(year: Int) -> Date { Date.of(year, 1, 7) else panic("the tests' dates are valid") }

// The same policy, with each band entered in yearly pieces that are counted back from its end.
pub fn in_yearly_pieces(contract: Policy, today: Date) -> Policy {
  var mortality = List<Band>()
  for band in contract.mortality {
    start = (contract.mortality.map(it => it.end).filter(end => end < band.end) + [today]).max()
      else panic("today is in the list")
    mortality.push(band)
    for years in 1..=band.end.year {
      end = band.end.plus_months(-12 * years) else panic("it's in the year 0 or later")
      if end <= start { break }
      mortality.push(Band { ..band, end })
    }
  }

  Policy { ..contract, mortality }
}

// The first end of a band or a piece whose q is 100%, that's after today and every cash-out date.
pub fn last_death(contract: Policy, today: Date) -> Date? {
  in_yearly_pieces(contract, today).mortality
    .filter(it => it.q == 1.0 and it.end > today)
    .map(it => it.end)
    .filter(end => contract.cash_outs.all(it => end > it.date))
    .min()
}

// Mostly a small share, but sometimes nobody, a trace, anyone or everyone.
fn some_share(edit rng: random.Rng) -> F64 {
  if rng.below(30) == 0 { return 1.0 }
  [0.0, 1e-12, 0.01, 0.1, 0.1, 1.0][rng.below(6)] * rng.float()
}

// Gives a contract lapses, deaths or both. Its bands end on its cash-out dates and between them,
// and their benefits are nothing, the same throughout or all over the place.
pub fn with_exits(edit rng: random.Rng, take contract: Policy) -> Policy {
  kind = rng.below(4)
  if kind != 0 {
    for edit cash_out in contract.cash_outs { cash_out.lapse = some_share(edit rng) }
  }

  if kind == 1 { return contract }
  term = market().days_until(contract.maturity)
  var ends: List<Date> = [day(term + 100 * rng.below(2))]
  for _ in 0..rng.below(12) {
    on_cash_out = rng.choice(contract.cash_outs)?.date
    ends.push_unique(
      if rng.below(2) == 0 and on_cash_out is some(date) {
        date
      } else {
        day(rng.below(term + 3) - 1)
      }
    )
  }

  usual = [0.0, 100.0, 100.0, 150.0][rng.below(4)]
  noise = [0.0, 0.01, 0.3, 5.0][rng.below(4)]
  for end in ends {
    jump = if rng.below(10) == 0 { 0.0 } else { (noise * (2.0 * rng.float() - 1.0)).exp() }
    contract.mortality.push(Band { end, q: some_share(edit rng), benefit: usual * jump })
  }

  contract
}

// Gives a contract fixed charges that are flat, fall, rise, come and go, or jump about. They may be
// a trace of the fund or more than all of it. Some take the place of the charges on the fund.
pub fn with_fixed_charges(edit rng: random.Rng, take contract: Policy) -> Policy {
  size = [1e-9, 0.1, 10.0, 10.0, 30.0, 200.0][rng.below(6)] * rng.float()
  kind = rng.below(5)
  replacing = [0.0, 0.5, 1.0][rng.below(3)]
  count = contract.cash_outs.size
  for i, edit cash_out in contract.cash_outs {
    cash_out.fixed_charge = size * match kind {
      0 => 1.0
      1 => F64(count - 1 - i) / F64(count)
      2 => F64(i) / F64(count)
      3 => F64(rng.below(2))
      else => (10.0 * rng.float() - 5.0).exp()
    }

    if cash_out.fixed_charge > 0.0 and rng.float() < replacing { cash_out.charge = 0.0 }
  }

  contract
}
