// Checks the terms, and decides which periods the policy is stepped through and on which grids.

import ./fineness
import ./layout { Layout }
import ./mortality
import ./pieces
import ./scale { Fineness }
import ./schedule { Period }
import ./terms { Market, Options, Policy, Problem }

// Each period is stepped at the fineness that's in the same position.
pub data Plan { layout: Layout, periods: List<Period>, finenesses: List<Fineness> }
  where periods.size > 0 and finenesses.size == periods.size

// The numbers are in their ranges, and the dates and the table fit the maturity that was entered.
pub spec fn are_good_terms(policy: Policy, market: Market, options: Options) -> Bool {
  terms.are_valid(policy, market, options)
    and not schedule.has_bad_date(policy, market, market.days_until(policy.maturity))
    and not mortality.is_bad_table(policy.mortality, market, market.days_until(policy.maturity))
}

// What has to be true of a plan before any of its periods is stepped.
pub spec fn Plan.is_for(self, policy: Policy, market: Market) -> Bool {
  pieces.is_term(@layout.term, policy, market)
    and @has_each_cash_out(policy, market)
    and has_each_piece(@periods, @layout.term, policy, market)
    and @layout.has_fixed_charges == layout.any_fixed_charge(policy.cash_outs, market)
}

// The periods fill the term, and each cash-out date that hasn't passed starts one, on its own day.
// Only such a date makes a second period start today.
pub spec fn Plan.has_each_cash_out(self, policy: Policy, market: Market) -> Bool {
  schedule.fills(@periods, @layout.term)
    and schedule.start_in_order(@periods)
    and (every i in 0..policy.cash_outs.size {
      market.days_until(policy.cash_outs[i].date) < 0
        or any period in @periods { period.cash_out == i }
    })
    and (if @periods.size > 1 and @periods[1].start == 0 { @periods[1].cash_out is not none })
    and every period in @periods {
      if period.cash_out is some(i) {
        i < policy.cash_outs.size and period.start == market.days_until(policy.cash_outs[i].date)
      }
    }
}

// Each piece's end before the policy is over starts exactly one period, so no death waits more than
// a year to be paid.
spec fn has_each_piece(periods: [Period], term: Int, policy: Policy, market: Market) -> Bool {
  (every band in policy.mortality {
    every day in 1..term {
      if pieces.ends_a_piece(day, band, policy.mortality, market) {
        schedule.starts_just_one(day, periods)
      }
    }
  })
    and (policy.mortality.size == 0 or every period in periods { period.end - period.start <= 366 })
}

// The order of these calls decides which problem a refusal names, if there are several.
pub fn Plan.new(policy: Policy, market: Market, options: Options) -> Plan fails Problem {
  claim if are_good_terms(policy, market, options) {
    succeeds or fails :out_of_range
  } else {
    fails
  }

  claim if succeeds { result.is_for(policy, market) }

  terms.check_terms(policy, market, options)
  band_ends = mortality.band_ends(policy.mortality, market, market.days_until(policy.maturity))
  term = pieces.term_of(policy, band_ends, market)
  piece_ends = pieces.piece_ends(policy.mortality, band_ends, market, term)
  shape = Layout.new(policy, market, options, piece_ends, term)
  dated = schedule.cut_at_cash_outs(policy, market, term)
  periods = schedule.cut_at_bands(dated, piece_ends, proof_only(term))

  // Periods start in order, so one that starts on a piece's end is the only one that does.
  prove every end in piece_ends {
    end.day >= term or schedule.starts_just_one(end.day, periods)
  }

  finenesses = fineness.of_periods(periods, shape.uncut, term)
  Plan { layout: shape, periods, finenesses }
}
