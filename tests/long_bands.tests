// Bands of more than a year, which are valued in yearly pieces.

import cashout { Band, CashOut, Market, Options, Policy }
import random
import time { Date }
import ./support/checks { Tolerance, expect_answer }
import ./support/samples { day, in_yearly_pieces, january, market, maturing_in, policy }

test "one long band is worth what thirty yearly ones are" {
  band = Band { end: january(2057), q: 0.03, benefit: 150.0 }
  yearly = List.filled_by(30, i => Band { ..band, end: january(2028 + i) })
  expect cashout.value(maturing_in(2057, mortality: [band]), market())
    == cashout.value(maturing_in(2057, mortality: yearly), market())

  worthless = List.filled_by(each(0, 29), i => CashOut { date: january(2028 + i), charge: 1.0 })
  contract = maturing_in(2057, worthless, [band])
  _ = expect_answer(contract, 97.241, 0.365, market(), Tolerance { value: 0.005, delta: 0.002 })
}

test "a policy of 100,000 with two long bands and a lapse share" {
  contract = Policy {
    guarantee: 100_000.0,
    maturity: january(2037),
    fee: 0.02,
    cash_outs: [CashOut { date: january(2030), charge: 0.02, lapse: 0.1 }],
    mortality: [
      Band { end: january(2032), q: 0.02, benefit: 100_000.0 },
      Band { end: january(2040), q: 0.05, benefit: 120_000.0 },
    ],
  }

  tolerance = Tolerance { value: 5.0, delta: 0.002 }
  _ = expect_answer(contract, 101_836.0, 0.653, market(100_000.0), tolerance)
}

test "pieces are counted back from a 29 February that's past maturity" {
  band = Band { end: Date { year: 2032, month: 2, day: 29 }, q: 0.5, benefit: 200.0 }
  contract = Policy { guarantee: 0.0, maturity: january(2029), fee: 0.0, mortality: [band] }
  tolerance = Tolerance { value: 1e-6, delta: 0.002 }
  _ = expect_answer(contract, 166.001_499, 0.25, market(100.0, 0.05, 0.0), tolerance)
}

test "a band that's a day longer than a year has a first piece that ends tomorrow" {
  (days, value) = each((365, 190.245_885), (366, 199.972_605))
  mortality: List<Band> = [Band { end: day(days), q: 1.0, benefit: 200.0 }]
  contract = Policy { ..policy(days, 0.0, 0.0), mortality }
  _ = expect_answer(contract, value, 0.0, market(100.0, 0.05, 0.0), Tolerance { value: 1e-6 })
}

// Half of these are within a day of the end of February, so that many share a day and month.
fn some_date(edit rng: random.Rng, year: Int) -> Date {
  days = if rng.below(2) == 0 { 50 + rng.below(5) } else { rng.below(365) }
  january(year).plus_days(days) else panic("it's a valid date")
}

test "entering a band in yearly pieces never changes an answer" (seed: u32) {
  var rng = random.new(seed)
  today = some_date(edit rng, 2095 + rng.below(4))  // 2100 has no 29 February.
  maturity = max(today, some_date(edit rng, today.year + rng.below(12)))
  var ends: List<Date> = [max(maturity, some_date(edit rng, maturity.year + rng.below(9)))]
  var dates = List<Date>()
  for _ in 0..rng.below(5) {
    ends.push_unique(some_date(edit rng, today.year - 2 + rng.below(16)))
    dates.push_unique(min(maturity, some_date(edit rng, today.year + rng.below(12))))
  }

  contract = Policy {
    guarantee: 100.0,
    maturity,
    fee: 0.02,
    cash_outs: dates.map(date => CashOut { date, charge: 0.02, floor: 90.0, lapse: 0.1 }),
    mortality: ends.map(end => {
      Band { end, q: min(1.2 * rng.float(), 1.0), benefit: 200.0 * rng.float() }
    }),
  }

  now = Market { ..market(volatility: each(0.0, 0.2)), today }
  options = Options { levels: 64 }
  expect cashout.value(contract, now, options)
    == cashout.value(in_yearly_pieces(contract, today), now, options)
}

// Only the benefit is worth anything, and a death is best paid on its own day.
test "no death is paid more than a year late" (length: u16, beyond: u16, percent: u8) {
  days = Int(length) / 4
  q = F64(percent % 100) / 100.0
  mortality: List<Band> = [Band { end: day(days + beyond), q, benefit: 100.0 }]
  contract = Policy { ..policy(days, 0.0, 0.0), mortality }
  found = cashout.value(contract, market(1e-12, 0.05, 0.0), Options { levels: 32 })
  var at_once = 0.0, alive = 1.0
  for died in 1..=days {
    left = (1.0 - q).pow(F64(died) / 365.0)
    at_once += 100.0 * (alive - left) * (-0.05 * F64(died) / 365.0).exp()
    alive = left
  }

  expect at_once * (-0.05).exp() - 1e-9 <= found.value <= at_once + 1e-9
}
