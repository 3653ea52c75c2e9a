// Works out the stops that lie between today and the day that the policy is over.

import ./growth { Growth }
import ./mortality { Deaths, no_deaths }
import ./pace { Pace, Stride }
import ./payout { Payout }
import ./plan { Plan }
import ./scale { Fineness, Scale }
import ./schedule { Period }
import ./split { Split, nobody }
import ./stop { Due, Stop, When }
import ./tail
import ./terms { CashOut, Market, Policy }

// The stop is on this day, and is for these terms. If that's today, its payout at the center is
// exactly their amount for the fund.
pub spec fn is_for(stop: Stop, day: Int, cash_out: CashOut, fund: F64) -> Bool {
  stop.basis.day == day
    and stop.basis.offered.share == 1.0 - cash_out.charge
    and stop.basis.offered.fixed_charge == cash_out.fixed_charge
    and stop.basis.offered.floor == cash_out.floor
    and stop.lapses.paid == cash_out.lapse
    and (day != 0 or stop.payout.amount(1.0) == cash_out.amount(fund))
}

spec fn starts(stop: Stop, period: Period, policy: Policy, fund: F64) -> Bool {
  stop.basis.day == period.start
    and stop.basis.has_offer == (period.cash_out is not none)
    and if period.cash_out is some(i) {
      i < policy.cash_outs.size and is_for(stop, period.start, policy.cash_outs[i], fund)
    }
}

// A stop starts each period, and one more ends the last. Nobody dies in a period of no days.
pub spec fn are_along(stops: [Stop], periods: [Period], policy: Policy, fund: F64) -> Bool {
  stops.size == periods.size + 1
    and (every i, period in periods { starts(stops[i], period, policy, fund) })
    and every i in 1..=periods.size {
      stops[i].basis.day == periods[i - 1].end
        and (periods[i - 1].start < periods[i - 1].end or stops[i].deaths.paid == 0.0)
    }
}

// Returns a stop for the start of each period and one for the day that the policy is over, and the
// number of steps in all.
pub fn stops(plan: Plan, policy: Policy, market: Market, edit pace: Pace) -> (List<Stop>, Int) {
  proved require plan.is_for(policy, market)

  spec last = plan.periods.size
  claim are_along(result.0, plan.periods, policy, market.fund)
  claim result.0[last].basis.offered == Payout { share: 1.0, floor: policy.guarantee }

  // A period's deaths are paid at the stop that ends it.
  claim every i in 1..=last { result.0[i].pays(deaths_during(plan.periods[i - 1], policy)) }

  Plan { layout, periods, finenesses } = plan
  var found = List<Stop>(), pairs = 0, deaths = no_deaths
  var when = When { day: 0, time: 0.0, fineness: finenesses[0] }
  var rates = Rates { discount: Growth.new(-market.interest), fees: Growth.new(-policy.fee) }
  found.reserve_exact(periods.size + 1)
  for at, period in periods {
    invariant when.day == if at == 0 { 0 } else { periods[at - 1].end }
    invariant every i in 0..at { starts(found[i], periods[i], policy, market.fund) }
    invariant every i in 1..at { found[i].pays(deaths_during(periods[i - 1], policy)) }
    invariant at == 0 or identical(deaths, deaths_during(periods[at - 1], policy))

    // Nobody dies in a period of no days.
    invariant at == 0 or periods[at - 1].start < periods[at - 1].end or deaths.split.paid == 0.0
    invariant every i in 1..at {
      periods[i - 1].start < periods[i - 1].end or found[i].deaths.paid == 0.0
    }

    due = if period.cash_out is some(position) {
      cash_out = policy.cash_outs[position]
      Due { offer: terms.payout_of(cash_out), lapses: Split.paying(cash_out.lapse), deaths }
    } else {
      Due { offer: none, lapses: nobody, deaths }
    }

    found.push(rates.stop(when, due, market.fund))
    stride = pace.stride(period, finenesses[at])
    when = end_of(stride, when, finenesses[min(at + 1, periods.size - 1)], layout.uncut)
    pairs += stride.pairs
    deaths = deaths_during(period, policy)
  }

  // If the policy is over before maturity, it's valued as if it matured then.
  at_end = Due { offer: Payout { share: 1.0, floor: policy.guarantee }, lapses: nobody, deaths }
  found.push(rates.stop(when, at_end, market.fund))
  (found, 2 * pairs)
}

// When a period ends, given its steps, when it starts and the fineness of the one after it.
inline fn end_of(stride: Stride, start: When, next: Fineness, uncut: Scale) -> When {
  // What's paid on a date has to bend the finer of the two grids that meet there.
  fineness = max(stride.fineness, next)
  var time = start.time + stride.time

  // A change of grid counts as part of the period that has the coarser one.
  if stride.fineness < max(start.fineness, fineness) {
    time += uncut.at(stride.fineness).time_for(tail.regridding_spread)
  }

  When { day: start.day + stride.days, time, fineness }
}

inline fn deaths_during(period: Period, policy: Policy) -> Deaths {
  band = period.band else return no_deaths
  mortality.deaths_in(policy.mortality[band], period.end - period.start)
}

type Rates { discount: Growth, fees: Growth }

// In today's money, the fund is expected to lose just its fees.
inline fn Rates.stop(edit self, when: When, due: Due, fund: F64) -> Stop {
  claim result.basis.day == when.day and identical(result.basis.offered, due.offered())
  claim result.basis.has_offer == (due.offer is not none)
  claim identical(result.lapses, due.lapses) and result.pays(due.deaths)
  claim if when.day == 0 { result.payout.amount(1.0) == due.offered().amount(fund) }

  Stop.new(when, due, fund * @fees.after(when.day), @discount.after(when.day))
}
