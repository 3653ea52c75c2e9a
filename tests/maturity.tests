// Policies that can't be cashed out early.

import cashout { Options }
import ./reference/formula
import ./support/samples { coarse, market, policy }

test "the default grid agrees with the formula to a thousandth of a percent" {
  found = cashout.value(policy(), market())
  exact = formula.held(market(), 100.0, 0.02, 3650)
  expect found.value.is_near(exact.value, 0.001)
  expect found.delta.is_near(exact.delta, 0.000_05)
}

test "a coarse grid is near the formula for all kinds of terms" {
  days = each(30, 365, 10_950)
  guarantee = each(0.0, 80.0, 130.0)
  now = market(interest: each(-0.01, 0.08), volatility: each(0.1, 0.35))
  found = cashout.value(policy(days, guarantee), now, coarse)
  exact = formula.held(now, guarantee, 0.02, days)
  expect found.value.is_near(exact.value, 0.02)
  expect found.delta.is_near(exact.delta, 0.002)
}

test "twice the levels leave about a quarter of the error" {
  // The fee matches the interest, which puts the guarantee on a level of both grids.
  exact = formula.held(market(), 100.0, 0.03, 3650).value
  errors = [u32(128), 256].map(levels => {
    cashout.value(policy(fee: 0.03), market(), Options { levels }).value - exact
  })

  expect 3.5 < errors[0] / errors[1] < 4.5
}

test "a calm fund with a strong drift stays stable" {
  now = market(interest: 0.15, volatility: each(0.0, 1e-9, 0.001))
  growing = cashout.value(policy(), now, coarse)
  expect growing.value.is_near(100.0 * (-0.2).exp(), 1e-10)
  expect growing.delta.is_near((-0.2).exp(), 1e-10)

  shrinking = cashout.value(policy(fee: 0.4), now, coarse)
  expect shrinking.value.is_near(100.0 * (-1.5).exp(), 1e-10)
  expect shrinking.delta.is_near(0.0, 1e-10)
}

test "on the day it matures, a policy is worth what it pays" {
  fund = each(70.0, 100.0, 140.0)
  found = cashout.value(policy(0), market(fund))
  expect found.value == max(fund, 100.0)
  expect found.steps == 0
}
