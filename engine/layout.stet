// Decides which funds the grid covers.
//
// The grid's center follows the fund's expected growth, so a step only has to spread the fund, and
// not shift it. On a fixed grid, a calm fund with a strong drift would need a negative weight, and
// no shorter step would mend that.

import ./grid
import ./mortality { BandEnd }
import ./scale { Scale }
import ./stencil { max_run }
import ./terms { CashOut, Market, Options, Policy, Problem, years }

// The grid is accurate for this many standard deviations on each side of its center. It goes on for
// as many again, to keep the error from its edges away.
const deviations = 4.0

// A float holds magnitudes from about e^-708 to e^709. This leaves room for the sums in a step.
const max_exponent = 700.0

// A finer grid reaches up to a level higher, so levels that are further apart than this aren't cut.
pub const max_cut_spacing = 1.0

pub type RunLength = Int where 1 <= it <= max_run

pub data Layout {
  term: Int,                // The days from today until the policy is over.
  uncut: Scale,             // The grid that the options ask for.
  longest_run: RunLength,   // The most pairs of steps that the grid may take in one call.
  has_fixed_charges: Bool,  // On some date that hasn't passed.
}

pub spec fn any_fixed_charge(cash_outs: [CashOut], market: Market) -> Bool {
  any cash_out in cash_outs {
    cash_out.fixed_charge > 0.0 and market.days_until(cash_out.date) >= 0
  }
}

// The terms must have passed `check_terms`.
pub fn Layout.new(
  policy: Policy,
  market: Market,
  options: Options,
  ends: [BandEnd],
  term: Int,
) -> Layout fails Problem {
  claim succeeds or fails :out_of_range
  claim if succeeds {
    result.term == term and result.has_fixed_charges == any_fixed_charge(policy.cash_outs, market)
  }

  term_in_years = years(term)
  deviation = market.volatility * term_in_years.sqrt()
  accurate_width = max(deviations * deviation, options.span.ln())
  width = accurate_width + deviations * deviation

  var largest_floor = max(policy.guarantee, mortality.largest_benefit(policy.mortality, ends, term))
  var largest_charge = 0.0
  for at, CashOut { date, fixed_charge, floor, .. } in policy.cash_outs {
    invariant largest_charge >= 0.0

    // It's above 0 just if some date so far has a fixed charge, and hasn't passed.
    invariant (largest_charge > 0.0) == any_fixed_charge(policy.cash_outs[..at], market)

    if floor > largest_floor and market.days_until(date) >= 0 { largest_floor = floor }
    if fixed_charge > largest_charge and market.days_until(date) >= 0 {
      largest_charge = fixed_charge
    }
  }

  // No fund, value or factor on the way has a logarithm that's further from 0 than this.
  exponent = max(market.fund.ln().abs(), max(largest_floor, largest_charge).ln())
    + width
    + (market.interest.abs() + policy.fee) * term_in_years
  if not exponent <= max_exponent { fail :out_of_range }

  levels = grid.whole_rows(options.levels)
  levels_above_center = levels / 2 - 1
  spacing = width / F64(levels_above_center)
  reach = (accurate_width / width * F64(levels_above_center)).ceil().to_int(0, levels_above_center)
    else panic("the accurate part is within the grid")

  variance = (deviation / spacing).powi(2)
  Layout {
    term,
    uncut: Scale.uncut(levels, spacing, reach, variance),
    longest_run: longest_run(exponent + max_cut_spacing),
    has_fixed_charges: largest_charge > 0.0,
  }
}

// During a run, values may grow 4 times with each pair of steps, or by less than e^1.4. They start
// below twice e^exponent, and must stay below e^709.7.
fn longest_run(exponent: F64) -> RunLength {
  require 0.0 <= exponent <= max_exponent + max_cut_spacing

  claim exponent + 1.4 * F64(result) <= 709.001

  room = ((709.0 - exponent) / 1.4).floor().to_int() else panic("the exponent was checked")
  min(room, max_run)
}
