// The package against a binomial tree.

import cashout { Band, CashOut, Options, Policy }
import ./reference/tree
import ./support/samples { day, market, policy, with_cash_outs }

fn expect_tree_agrees(contract: Policy) {
  found = cashout.value(contract, market(), Options { levels: 512 })
  expect found.value.is_near(tree.value(contract, market()), 0.005)
}

test "cash-out rights agree with a binomial tree" {
  gap = each(1, 91)
  floor = each(0.0, 98.0)
  dates = List.filled_by(1094 / gap, i => CashOut { date: day(gap * (i + 1)), charge: 0.01, floor })
  contract = with_cash_outs(dates, policy(1095, fee: 0.04))
  expect_tree_agrees(contract)
}

test "deaths and lapses agree with a binomial tree" {
  (gap, floor) = each((7, 0.0), (91, 98.0))
  dates = List.filled_by(730 / gap, i => {
    CashOut { date: day(gap * (i + 1)), charge: 0.02, floor, lapse: 0.001 * F64(gap) }
  })

  mortality = [(100, 0.3, 130.0), (364, 0.1, 0.0), (900, 0.2, 90.0)].map(((days, q, benefit)) => {
    Band { end: day(days), q, benefit }
  })

  contract = Policy { ..with_cash_outs(dates, policy(730, fee: 0.04)), mortality }
  expect_tree_agrees(contract)
}

test "fixed charges agree with a binomial tree" {
  (gap, floor, lapse) = each((7, 0.0, 0.0), (91, 0.0, 0.1), (91, 98.0, 0.1))
  dates = List.filled_by(730 / gap, i => {
    fixed_charge = F64(i % 4)
    CashOut { date: day(gap * (i + 1)), charge: 0.01, fixed_charge, floor, lapse }
  })

  contract = with_cash_outs(dates, policy(730, fee: 0.04))
  expect_tree_agrees(contract)
}
