// The terms that the tests share.

import cashout { Band, CashOut, Market, Options, Policy }
import time { Date }

pub const coarse = Options { levels: 256 }

pub fn day(days: Int) -> Date {
  Date.of(2027, 1, 7)?.plus_days(days) else panic("the tests' dates are valid")
}

pub fn market(fund: F64 = 100.0, interest: F64 = 0.03, volatility: F64 = 0.2) -> Market {
  Market { today: day(0), fund, interest, volatility }
}

pub fn policy(days: Int = 3650, guarantee: F64 = 100.0, fee: F64 = 0.02) -> Policy {
  Policy { guarantee, maturity: day(days), fee }
}

pub fn with_cash_outs(take cash_outs: List<CashOut>, base: Policy = policy()) -> Policy {
  Policy { ..base, cash_outs }
}

// A date on each anniversary of the ten-year policy, with a charge that falls from 4.5% to 0.5%.
pub fn anniversaries(floor: F64 = 0.0) -> List<CashOut> {
  List.filled_by(9, i => CashOut { date: day(365 * (i + 1)), charge: 0.005 * F64(9 - i), floor })
}

// 7 January of a year, which is today in 2027.
pub fn january(year: Int) -> Date { Date.of(year, 1, 7) else panic("the tests' dates are valid") }

// The usual policy, but maturing on 7 January of a year.
pub fn maturing_in(
  year: Int,
  take cash_outs: List<CashOut> = [],
  take mortality: List<Band> = [],
) -> Policy {
  Policy { ..policy(), maturity: january(year), cash_outs, mortality }
}

pub const in_2030 = CashOut { date: january(2030), charge: 0.02 }

pub fn in_2032(fixed_charge: F64 = 3.0) -> CashOut {
  CashOut { date: january(2032), charge: 0.02, fixed_charge }
}

// Together, these two bands last past 2037.
pub const early = Band { end: january(2032), q: 0.02, benefit: 100.0 }
pub const late = Band { end: january(2040), q: 0.05, benefit: 120.0 }

// The same policy, with each band entered in yearly pieces that are counted back from its end.
pub fn in_yearly_pieces(contract: Policy, today: Date) -> Policy {
  var mortality = List<Band>()
  for band in contract.mortality {
    start = (contract.mortality.map(it => it.end).filter(end => end < band.end) + [today]).max()
      else panic("today is in the list")
    mortality.push(band)
    for years in 1..=band.end.year {
      end = band.end.plus_months(-12 * years) else panic("it's in the year 0 or later")
      if end <= start { break }
      mortality.push(Band { ..band, end })
    }
  }

  Policy { ..contract, mortality }
}

// The first end of a band or a piece whose q is 100%, that's after today and every cash-out date.
pub fn last_death(contract: Policy, today: Date) -> Date? {
  in_yearly_pieces(contract, today).mortality
    .filter(it => it.q == 1.0 and it.end > today)
    .map(it => it.end)
    .filter(end => contract.cash_outs.all(it => end > it.date))
    .min()
}
