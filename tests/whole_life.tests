// Policies whose holders have all died before maturity.

import cashout { Band, CashOut, Options, Policy }
import random
import time { Date }
import ./support/checks { Tolerance, expect_answer, is_at, never_favors_leaving, outcome }
import ./support/samples { day, in_2032, january, last_death, market, policy, with_cash_outs }

const very_coarse = Options { levels: 64 }
const never_due = Date { year: 9999, month: 12, day: 31 }

// Its bands end on 7 January until 2056, and then on the dates on which q is 100%.
fn whole_life(fatal_ends: [Date]) -> Policy {
  Policy {
    guarantee: 100.0,
    maturity: never_due,
    fee: 0.02,
    cash_outs: [CashOut { date: january(2028), charge: 0.02 }],
    mortality: List.filled_by(29, i => Band { end: january(2028 + i), q: 0.03, benefit: 100.0 })
      + fatal_ends.map(end => Band { end, q: 1.0, benefit: 100.0 }),
  }
}

test "a whole-life policy is valued as if it matured when its last holder dies" {
  (has_2057, interest, value, delta, above) = each(
    (true, 0.03, 96.545, 0.924, 72.53),
    (true, 0.06, 96.295, 0.950, 48.80),
    (false, 0.06, 96.295, 0.950, 48.82),
  )
  contract = if has_2057 { whole_life([january(2057), never_due]) } else { whole_life([never_due]) }
  now = market(interest: interest)
  boundaries = expect_answer(contract, value, delta, now, Tolerance { value: 0.005, delta: 0.002 })
  expect is_at(boundaries[0].above, above)

  maturity = if has_2057 { january(2057) } else { Date { year: 2056, month: 12, day: 31 } }
  expect cashout.value(contract, now) == cashout.value(Policy { ..contract, maturity }, now)
}

test "a cash-out date after the last death keeps the policy open until the next piece's end" {
  bands: List<Band> = [
    Band { end: january(2030), q: 0.03, benefit: 100.0 },
    Band { end: never_due, q: 1.0, benefit: 120.0 },
  ]

  contract = Policy { ..with_cash_outs([in_2032(0.0)]), maturity: never_due, mortality: bands }
  expect expect_answer(contract, 115.195, 0.418).map(never_favors_leaving) == [true]
  cut_short = Policy { ..contract, maturity: Date { year: 2032, month: 12, day: 31 } }
  expect cashout.value(contract, market()) == cashout.value(cut_short, market())
}

test "the table still has to reach the maturity that was entered" {
  expect outcome(whole_life([january(2057)]))
    == "the last mortality band ends on 2057-01-07, before the policy matures"
}

// Dates are often on a band's end or a day from it, and some benefits are too large to value.
test "moving maturity past the last death never changes an answer or a refusal" (seed: u32) {
  var rng = random.new(seed), ends = List<Int>(), dates = List<Int>()
  for _ in 0..rng.below(6) { ends.push_unique(200 * rng.below(20) - 200) }
  for _ in 0..rng.below(4) { dates.push_unique(200 * rng.below(20) - 201 + rng.below(3)) }
  bands = ends.map(days => {
    benefit = if rng.below(8) == 0 { 1e305 } else { 200.0 * rng.float() }
    Band { end: day(days), q: min(1.5 * rng.float(), 1.0), benefit }
  })

  contract = Policy {
    ..policy(),
    cash_outs: dates.map(days => CashOut { date: day(days), floor: 90.0, lapse: 0.1 }),
    mortality: bands + [Band { end: day(40_000 + rng.below(365)), q: 1.0, benefit: 100.0 }],
  }

  now = market(100.0, [0.03, 8.0][rng.below(2)], [0.0, 0.2][rng.below(2)])
  last = last_death(contract, now.today) else panic("nobody outlives the last band")
  later = day(each(now.days_until(last) + 1, 10_000, 40_000))
  expect outcome(Policy { ..contract, maturity: later }, now, very_coarse)
    == outcome(Policy { ..contract, maturity: last }, now, very_coarse)
}

// Ten years of this interest are too large, though one isn't.
test "a policy isn't cut short while anyone may be alive, or has a choice to come" {
  (q, leaving) = each((1.0 - 1e-16, 100), (1.0, 365), (1.0, 366))
  mortality = [(365, q), (3650, 0.0)].map(((days, chance)) => {
    Band { end: day(days), q: chance, benefit: 0.0 }
  })

  contract = with_cash_outs([CashOut { date: day(leaving) }], Policy { ..policy(), mortality })
  expect cashout.value(contract, market(interest: 100.0)) fails :out_of_range
}

test "bands past the last death are still checked" {
  (band, problem) = each(
    (Band { end: never_due, q: 0.5, benefit: 1.0 }, "more than one mortality band"),
    (Band { end: january(3000), q: 1.5, benefit: 1.0 }, "the chance of death"),
  )
  var contract = whole_life([january(2057), never_due])
  contract.mortality.push(band)
  expect outcome(contract, market(), very_coarse).starts_with(problem)
}
