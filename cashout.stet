// Values a savings guarantee by stepping backward over a grid of fund values, and marks where
// cashing out beats staying.

pub module

import ./engine/boundary
import ./engine/delta
import ./engine/fineness
import ./engine/layout { Layout }
import ./engine/mortality
import ./engine/pace { Pace, Spreading }
import ./engine/pieces
import ./engine/schedule
import ./engine/sweep { Sweep }
import ./engine/terms

pub type Policy = terms.Policy
pub type CashOut = terms.CashOut
pub type Band = terms.Band
pub type Market = terms.Market
pub type Options = terms.Options
pub type Problem = terms.Problem
pub type Boundary = boundary.Boundary
pub type Threshold = boundary.Threshold
pub type Stretch = boundary.Stretch

pub data Valuation {
  value: F64,                  // What the whole policy is worth today, including its fund.
  delta: F64,                  // How much the value rises for each unit that the fund does.
  boundaries: List<Boundary>,  // One for each cash-out date that hasn't passed, earliest first.
  steps: Int,                  // The number of time steps that were taken.
}

pub fn value(policy: Policy, market: Market, options: Options = Options {}) -> Valuation
    fails Problem {
  // Bad terms are refused. Good ones are valued, unless their amounts are too large or too small.
  spec is_valid = terms.are_valid(policy, market, options)
    and not schedule.has_bad_date(policy, market, market.days_until(policy.maturity))
    and not mortality.is_bad_table(policy.mortality, market, market.days_until(policy.maturity))
  claim if is_valid { succeeds or fails :out_of_range } else { fails }

  // This holds because the answer is checked before it's returned.
  claim if succeeds {
    result.value.is_finite() and result.delta.is_finite() and every it in result.boundaries {
      it.lowest_fund.is_finite()
        and it.highest_fund.is_finite()
        and (if it.below is :at(fund) { fund.is_finite() })
        and (if it.above is :at(fund) { fund.is_finite() })
        and (if it.between is :funds(low, high) { low.is_finite() and high.is_finite() })
    }
  }

  // If the holder may leave today, the policy is worth at least what leaving pays.
  claim if succeeds {
    every cash_out in policy.cash_outs {
      cash_out.date != market.today or result.value >= cash_out.amount(market.fund)
    }
  }

  // Each date that hasn't passed gets the cash-out pass, on its own day and on its own terms.
  claim before Sweep.cash_out(_, stop, date) {
    any cash_out in policy.cash_outs {
      cash_out.date == date and sweep.is_for(stop, market.days_until(date), cash_out, market.fund)
    }
  }

  claim if succeeds {
    every cash_out in policy.cash_outs {
      market.days_until(cash_out.date) < 0
        or any boundary in result.boundaries { boundary.date == cash_out.date }
    }
  }

  // There are no other boundaries, and they're in order.
  claim if succeeds {
    every boundary in result.boundaries {
      market.days_until(boundary.date) >= 0
        and any cash_out in policy.cash_outs { cash_out.date == boundary.date }
    }
  }

  claim if succeeds {
    every i in 1..result.boundaries.size {
      market.days_until(result.boundaries[i - 1].date)
        < market.days_until(result.boundaries[i].date)
    }
  }

  // The periods that are stepped last until maturity, or until everyone has died if that's sooner.
  claim before sweep.stops(_, _, cut, _, _, _) {
    cut.size > 0 and pieces.is_term(cut[cut.size - 1].end, policy, market)
  }

  // Each band's end between today and then starts exactly one of them.
  claim before sweep.stops(_, _, cut, _, _, _) {
    cut.size > 0 and every band in policy.mortality {
      if 0 < market.days_until(band.end) < cut[cut.size - 1].end {
        schedule.starts_just_one(market.days_until(band.end), cut)
      }
    }
  }

  // So does the end of each of its yearly pieces.
  claim before sweep.stops(_, _, cut, _, _, _) {
    cut.size > 0 and every band in policy.mortality {
      every day in 1..cut[cut.size - 1].end {
        if pieces.ends_a_piece(day, band, policy.mortality, market) {
          schedule.starts_just_one(day, cut)
        }
      }
    }
  }

  // So no death waits more than a year to be paid.
  claim before sweep.stops(_, _, cut, _, _, _) {
    policy.mortality.size == 0 or every period in cut { period.end - period.start <= 366 }
  }

  terms.check_terms(policy, market, options)
  entered_ends = mortality.ends_of(policy.mortality, market, market.days_until(policy.maturity))

  // From here on, the day on which the policy is over stands for its maturity.
  term = pieces.term_of(policy, entered_ends, market)
  band_ends = pieces.ends_of(policy.mortality, entered_ends, market, term)
  shape = Layout.new(policy, market, options, band_ends, term)
  periods = schedule.cut_at_bands(schedule.plan(policy, market, term), band_ends, proof_only(term))
  prove every end in band_ends {
    end.day >= term or schedule.starts_just_one(end.day, periods)
  }

  prove every i in 0..policy.mortality.size {
    not 0 < market.days_until(policy.mortality[i].end) < term or any k in 1..periods.size {
      periods[k].start == market.days_until(policy.mortality[i].end)
    }
  }

  prove every i in 0..policy.cash_outs.size {
    market.days_until(policy.cash_outs[i].date) < 0
      or any period in periods { period.cash_out == i }
  }

  finenesses = fineness.of_periods(periods, shape.uncut, term)
  var strides = Pace.new(Spreading { term, uncut: shape.uncut })
  (stops, steps) = sweep.stops(policy, market, periods, finenesses, shape.uncut, edit strides)
  margin = rounding_error(steps)

  var state = Sweep.new(shape, margin, stops[periods.size])
  var boundaries = List<Boundary>(), moving_delta: F64? = none
  boundaries.reserve_exact(min(periods.size - 1, policy.cash_outs.size))
  for i, period in reverse periods {
    invariant state.day == stops[i].basis.day

    // Each cash-out date has had its pass before any step goes back from it.
    invariant not stops[i].basis.may_leave or state.grid.covers(stops[i].payout)
    invariant if i == 0 and periods.size > 1 and periods[1].start == 0 {
      state.grid.covers(stops[1].payout)
    }

    invariant every k in i..periods.size {
      if periods[k].cash_out is some(position) {
        any boundary in boundaries { boundary.date == policy.cash_outs[position].date }
      }
    }

    invariant every boundary in boundaries {
      i < periods.size
        and market.days_until(boundary.date) >= periods[i].start
        and any cash_out in policy.cash_outs { cash_out.date == boundary.date }
    }

    invariant every marked in boundaries { boundary.is_finite(marked) }
    invariant every k in 1..boundaries.size {
      market.days_until(boundaries[k].date) < market.days_until(boundaries[k - 1].date)
    }

    state.step_back(strides.stride(period, finenesses[i]), stops[..=i + 1])
    if period.start == 0 and period.end > 0 and shape.uncut.variance > 0.0 {
      moving_delta = delta.of_moving_fund(state.grid, stops[i], market.fund, margin)
    }

    if period.cash_out is some(position) {
      marked = state.cash_out(stops[i], policy.cash_outs[position].date)
      if not boundary.is_finite(marked) {
        panic("terms that pass the range check have finite boundaries")
      }

      boundaries.push(marked)
    }
  }

  // The answer is read from today's values.
  prove state.day == 0

  boundaries.reverse()

  found = Valuation {
    value: state.grid.value(state.grid.center()),
    delta: moving_delta else delta.of_still_fund(stops, market.fund, margin),
    boundaries,
    steps,
  }

  if not (found.value.is_finite() and found.delta.is_finite()) {
    panic("terms that pass the range check have a finite answer")
  }

  found
}

// A generous estimate of the share of a value that's rounding error. The exponentials account for
// the fixed part, and each step adds a few roundings.
fn rounding_error(steps: Int) -> F64 { 1e-12 + 1e-15 * F64(steps) }
