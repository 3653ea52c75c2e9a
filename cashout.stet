// Values a savings guarantee by stepping backward over a grid of fund values, and marks where
// cashing out beats staying.

pub module

import ./engine/boundary
import ./engine/plan { Plan }
import ./engine/terms
import ./engine/valuation

pub type Policy = terms.Policy
pub type CashOut = terms.CashOut
pub type Band = terms.Band
pub type Market = terms.Market
pub type Options = terms.Options
pub type Problem = terms.Problem
pub type Valuation = valuation.Valuation
pub type Boundary = boundary.Boundary
pub type Threshold = boundary.Threshold
pub type Stretch = boundary.Stretch

// Values the policy as it stands in the market. Terms that can't be valued fail with a Problem that
// says what's wrong.
pub fn value(policy: Policy, market: Market, options: Options = Options {}) -> Valuation
    fails Problem {
  // Bad terms are refused. Good ones are valued, unless their amounts are too large or too small.
  spec is_valid = plan.are_good_terms(policy, market, options)
  claim if is_valid { succeeds or fails :out_of_range } else { fails }

  // This holds because the answer is checked before it's returned.
  claim if succeeds {
    result.value.is_finite() and result.delta.is_finite() and every it in result.boundaries {
      it.lowest_fund.is_finite()
        and it.highest_fund.is_finite()
        and (if it.below is :at(fund) { fund.is_finite() })
        and (if it.above is :at(fund) { fund.is_finite() })
        and (if it.between is :funds(low, high) { low.is_finite() and high.is_finite() })
    }
  }

  // If the holder may leave today, the policy is worth at least what leaving pays.
  claim if succeeds { valuation.covers_leaving_today(result.value, policy, market) }

  // Each cash-out date that hasn't passed gets exactly one boundary, in date order.
  claim if succeeds { valuation.mark_each_date(result.boundaries, policy, market) }

  found = valuation.of(Plan.new(policy, market, options), policy, market)
  if not (found.value.is_finite() and found.delta.is_finite()) {
    panic("terms that pass the range check have a finite answer")
  }

  found
}
