// A Cox-Ross-Rubinstein tree with one step a day. It shares neither the package's grid nor its
// weights, so it can catch a mistake in the method that the plain version would repeat.

import cashout { Market, Policy }
import time { Date }
import ../support/samples

pub fn value(entered: Policy, market: Market) -> F64 {
  policy = samples.in_yearly_pieces(entered, market.today)
  dates = market.today.through(policy.maturity)
  rise = (market.volatility / 365.0.sqrt()).exp()
  up = (((market.interest - policy.fee) / 365.0).exp() - 1.0 / rise) / (rise - 1.0 / rise)
  discount = (-market.interest / 365.0).exp()

  to_maturity = dates.size - 1
  var values = List.filled_by(
    to_maturity + 1,
    i => max(market.fund * rise.powi(2 * i - to_maturity), policy.guarantee),
  )
  for day, date in reverse dates {
    if day < to_maturity {
      for i in 0..=day {
        values[i] = discount * (up * values[i + 1] + (1.0 - up) * values[i])
      }
    }

    if policy.cash_outs.first_where(it => it.date == date) is some(terms) {
      var fund = market.fund * rise.powi(-day)
      for i in 0..=day {
        leaving = max((1.0 - terms.charge) * fund - terms.fixed_charge, terms.floor)
        values[i] = leaving + (1.0 - terms.lapse) * max(values[i] - leaving, 0.0)
        fund *= rise * rise
      }
    }

    // Each of the days back to the last contract date has its own deaths, which are paid now.
    if is_contract_date(policy, date) {
      for died in reverse 1..=day {
        if died < day and is_contract_date(policy, dates[died]) { break }
        bands = policy.mortality.filter(it => it.end >= dates[died])
        band = bands.min_by(it => it.end) else break
        survival = (1.0 - band.q).pow(1.0 / 365.0)
        var fund = market.fund * rise.powi(-day)
        for i in 0..=day {
          values[i] = survival * values[i] + (1.0 - survival) * max(fund, band.benefit)
          fund *= rise * rise
        }
      }
    }
  }

  values[0]
}

fn is_contract_date(policy: Policy, date: Date) -> Bool {
  (
    policy.cash_outs.map(it => it.date) + policy.mortality.map(it => it.end) + [policy.maturity]
  ).has(date)
}
