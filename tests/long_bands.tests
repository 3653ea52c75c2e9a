// Bands of more than a year, which are valued in yearly pieces. The numbered cases are the owner's.

import cashout { Band, CashOut, Policy }
import time { Date }
import ./samples { january, market, with_cash_outs }

fn to_2057(take mortality: List<Band>) -> Policy {
  Policy { guarantee: 100.0, maturity: january(2057), fee: 0.02, mortality }
}

test "case 1: one long band is worth what thirty yearly ones are" {
  band = Band { end: january(2057), q: 0.03, benefit: 150.0 }
  yearly = List.filled_by(30, i => Band { ..band, end: january(2028 + i) })
  expect cashout.value(to_2057([band]), market()) == cashout.value(to_2057(yearly), market())

  worthless = List.filled_by(each(0, 29), i => CashOut { date: january(2028 + i), charge: 1.0 })
  found = cashout.value(with_cash_outs(worthless, to_2057([band])), market())
  expect found.value.is_near(97.241, 0.005) and found.delta.is_near(0.365, 0.002)
}

test "case 1: the README's policy with deaths and a lapse share" {
  contract = Policy {
    guarantee: 100_000.0,
    maturity: january(2037),
    fee: 0.02,
    cash_outs: [CashOut { date: january(2030), charge: 0.02, lapse: 0.1 }],
    mortality: [
      Band { end: january(2032), q: 0.02, benefit: 100_000.0 },
      Band { end: january(2040), q: 0.05, benefit: 120_000.0 },
    ],
  }

  found = cashout.value(contract, market(100_000.0))
  expect found.value.is_near(101_836.0, 5.0) and found.delta.is_near(0.653, 0.002)
}

test "case 2: pieces are counted back from a 29 February that's past maturity" {
  band = Band { end: Date { year: 2032, month: 2, day: 29 }, q: 0.5, benefit: 200.0 }
  contract = Policy { guarantee: 0.0, maturity: january(2029), fee: 0.0, mortality: [band] }
  found = cashout.value(contract, market(100.0, 0.05, 0.0))
  expect found.value.is_near(166.001_499, 1e-6) and found.delta.is_near(0.25, 0.002)
}
