// What the tests expect of an answer.

import cashout { Boundary, CashOut, Market, Options, Policy, Threshold }
import ./samples { coarse, market, with_cash_outs }

// How far an answer may be from the figures that a test gives.
pub data Tolerance { value: F64 = 0.002, delta: F64 = 0.001 }

// 0.005% of this value, and the usual tolerance for delta.
pub fn in_proportion_to(value: F64) -> Tolerance { Tolerance { value: 0.000_05 * value } }

// Values the policy on the default grid, and returns its boundaries for the test to look at.
pub fn expect_answer(
  contract: Policy,
  value: F64,
  delta: F64,
  now: Market = market(),
  tolerance: Tolerance = Tolerance {},
) -> List<Boundary> {
  found = cashout.value(contract, now)
  expect found.value.is_near(value, tolerance.value)
  expect found.delta.is_near(delta, tolerance.delta)
  found.boundaries
}

// The value of the usual policy with these dates, on a coarse grid.
pub fn value_with(take cash_outs: List<CashOut>) -> F64 {
  cashout.value(with_cash_outs(cash_outs), market(), coarse).value
}

// The refusal's message, or else the whole answer as text.
pub fn outcome(contract: Policy, now: Market = market(), options: Options = Options {}) -> Text {
  "{cashout.value(contract, now, options)}" catch e { "{e}" }
}

pub fn is_at(threshold: Threshold, expected: F64, tolerance: F64 = 0.05) -> Bool {
  threshold is :at(fund) and fund.is_near(expected, tolerance)
}

pub fn leaves_only_above(boundary: Boundary, fund: F64, tolerance: F64 = 0.05) -> Bool {
  boundary.below == :nowhere
    and is_at(boundary.above, fund, tolerance)
    and boundary.between == :nowhere
}

pub fn never_favors_leaving(boundary: Boundary) -> Bool {
  boundary.below == :nowhere and boundary.above == :nowhere and boundary.between == :nowhere
}
