// Policies whose holders have all died before maturity. The numbered case is the owner's.

import cashout { Band, CashOut, Policy }
import time { Date }
import ./samples { january, market }

const never_due = Date { year: 9999, month: 12, day: 31 }

// Its bands end on 7 January until 2056, and then on the dates on which q is 100%.
fn whole_life(fatal_ends: [Date]) -> Policy {
  Policy {
    guarantee: 100.0,
    maturity: never_due,
    fee: 0.02,
    cash_outs: [CashOut { date: january(2028), charge: 0.02 }],
    mortality: List.filled_by(29, i => Band { end: january(2028 + i), q: 0.03, benefit: 100.0 })
      + fatal_ends.map(end => Band { end, q: 1.0, benefit: 100.0 }),
  }
}

test "case 6: a whole-life policy is valued as if it matured when its last holder dies" {
  (has_2057, interest, value, delta, above) = each(
    (true, 0.03, 96.545, 0.924, 72.53),
    (true, 0.06, 96.295, 0.950, 48.80),
    (false, 0.06, 96.295, 0.950, 48.82),
  )
  contract = if has_2057 { whole_life([january(2057), never_due]) } else { whole_life([never_due]) }
  now = market(interest: interest)
  found = cashout.value(contract, now)
  expect found.value.is_near(value, 0.005) and found.delta.is_near(delta, 0.002)
  expect found.boundaries[0].above is :at(fund) and fund.is_near(above, 0.05)

  maturity = if has_2057 { january(2057) } else { Date { year: 2056, month: 12, day: 31 } }
  expect found == cashout.value(Policy { ..contract, maturity }, now)
}

test "case 6: the table still has to reach the maturity that was entered" {
  message = "{cashout.value(whole_life([january(2057)]), market())}" catch e { "{e}" }
  expect message == "the last mortality band ends on 2057-01-07, before the policy matures"
}
