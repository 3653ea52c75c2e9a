// A plain version of the whole calculation, one level and one step at a time. It calls none of the
// package's code, and leaves out the checks on the terms.

import cashout { Band, CashOut, Market, Options, Policy }
import time { Date }
import ../support/samples

pub data Level { fund: F64, staying: F64, leaving: F64 }
pub data Choices { terms: CashOut, levels: List<Level> }
pub data Plain { value: F64, delta: F64, steps: Int, choices: List<Choices> }

pub fn value(entered: Policy, market: Market, options: Options) -> Plain {
  maturity = min(entered.maturity, samples.last_death(entered, market.today) else entered.maturity)
  policy = Policy { ..samples.in_yearly_pieces(entered, market.today), maturity }
  dates = market.today.through(policy.maturity)
  term = dates.size - 1
  size = Int(options.levels).round_up(8)
  deviation = market.volatility * (F64(term) / 365.0).sqrt()
  coarse = (max(4.0 * deviation, options.span.ln()) + 4.0 * deviation) / F64(size / 2 - 1)
  days = List
    .filled_by(term + 1, day => day)
    .filter(day => day == 0 or is_contract_date(policy, dates[day]))
  exits = days.filter(day => policy.cash_outs.any(it => it.date == dates[day]))
  plan = Plan { days, exits, size, spacing: coarse, variance: (deviation / coarse).powi(2) }

  var grid = plan.grid_until(term)
  var values = funds_on(term, policy, market, grid).map(fund => max(fund, policy.guarantee))
  var choices = List<Choices>(), later = term, all_steps = 0, staying = List<F64>()
  for day in reverse days {
    cash_out = policy.cash_outs.first_where(it => it.date == dates[day])
    if day < later {
      if deaths(policy, dates[later], later - day) is some(dead) {
        funds = funds_on(later, policy, market, grid)
        for i, edit worth in values {
          worth = dead.survival * worth + dead.chance * max(funds[i], dead.benefit)
        }
      }

      values = moved(values, grid, plan.grid_until(later))
      grid = plan.grid_until(later)
      years = F64(later - day) / 365.0
      variance = (deviation / grid.spacing).powi(2) * (F64(later - day) / F64(term))
      var steps = 2
      while variance / F64(steps) > 0.5 { steps += 2 }
      discount = (-market.interest * years / F64(steps)).exp()
      for _ in 0..steps {
        values = step_back(values, variance / F64(steps), grid.spacing, discount)
      }

      if day > 0 and plan.grid_until(day).size > grid.size {
        values = moved(values, grid, plan.grid_until(day))
        grid = plan.grid_until(day)
      }

      all_steps += steps
      later = day
    }

    if day == 0 { staying = values }
    if cash_out is some(terms) {
      funds = funds_on(day, policy, market, grid)
      levels = List.filled_by(grid.size, i => {
        leaving = max((1.0 - terms.charge) * funds[i] - terms.fixed_charge, terms.floor)
        Level { fund: funds[i], staying: values[i], leaving }
      })

      values = levels.map(level => {
        terms.lapse * level.leaving + (1.0 - terms.lapse) * max(level.staying, level.leaving)
      })

      choices.insert(0, Choices { terms, levels })
    }
  }

  funds = funds_on(0, policy, market, grid)
  center = grid.size / 2
  tie = 1.0 + 1e-12 + 1e-15 * F64(all_steps)
  now = policy.cash_outs.first_where(it => it.date == market.today)
    else CashOut { date: market.today, charge: 1.0 }
  leaving_slope = mean_slope(market.fund, tie, fund => cashed_out(now, fund))
  delta = if deviation == 0.0 {
    mean_slope(market.fund, tie, fund => foreseen(policy, Market { ..market, fund }))
  } else if cashed_out(now, market.fund).worth > staying[center] * tie {
    leaving_slope
  } else {
    rise = staying[center + 1] - staying[center - 1]
    now.lapse * leaving_slope + (1.0 - now.lapse) * rise / (funds[center + 1] - funds[center - 1])
  }

  Plain { value: values[center], delta, steps: all_steps, choices }
}

data Grid { size: Int, spacing: F64 }

// `days` are today and the contract dates, and `exits` are the cash-out dates among them. The rest
// is for the grid that the options ask for.
data Plan { days: List<Int>, exits: List<Int>, size: Int, spacing: F64, variance: F64 }

// The grid for the period that ends on this day.
fn Plan.grid_until(self, day: Int) -> Grid {
  position = @days.find(day) else panic("it's a contract date")
  from_today = @grid_for(day, position)
  exit = @exits.last_where(it => it < day) else return from_today
  to_maturity = @grid_for(@days[@days.size - 1] - exit, @days.count(it => it > exit))
  if to_maturity.size > from_today.size { to_maturity } else { from_today }
}

// The coarsest grid on which that many days have a variance of a 32nd of the plan's size, within
// the limits that NOTES.md gives for the `count`th period.
fn Plan.grid_for(self, days: Int, count: Int) -> Grid {
  var cuts = 1
  while @variance > 0.0
      and @spacing <= 1.0
      and @variance * F64(cuts * cuts * days) < F64(@size * @days[@days.size - 1]) / 32.0
      and 2 * cuts * count <= 128
      and @spacing / F64(2 * cuts) >= 5e-6 {
    cuts *= 2
  }

  Grid { size: @size * cuts, spacing: @spacing / F64(cuts) }
}

// A level that's new gets its value from the straight line through two of the old.
fn moved(values: [F64], from: Grid, to: Grid) -> List<F64> {
  List.filled_by(to.size, i => {
    if to.size <= from.size { return values[i * from.size / to.size] }
    below = min(i * from.size / to.size, from.size - 2)
    past = F64(i * from.size - below * to.size) / F64(to.size)
    part = (past * from.spacing).expm1() / from.spacing.expm1()
    values[below] + part * (values[below + 1] - values[below])
  })
}

fn is_contract_date(policy: Policy, date: Date) -> Bool {
  date == policy.maturity
    or policy.cash_outs.any(it => it.date == date)
    or policy.mortality.any(it => it.end == date)
}

data Deaths { chance: F64, survival: F64, benefit: F64 }

// Those who die in the days up to a contract date, which all lie in one band.
fn deaths(policy: Policy, date: Date, days: Int) -> Deaths? {
  bands = policy.mortality.filter(it => it.end >= date)
  Band { q, benefit, .. } = try bands.min_by(it => it.end)
  years = F64(days) / 365.0
  Deaths { chance: -(years * (-q).log1p()).expm1(), survival: (1.0 - q).pow(years), benefit }
}

// An amount, and how much it rises for each unit that the fund does.
data Sloped { worth: F64, slope: F64 }

fn paid(share: F64, floor: F64, fund: F64, less: F64 = 0.0) -> Sloped {
  if share * fund - less > floor {
    Sloped { worth: share * fund - less, slope: share }
  } else {
    Sloped { worth: floor, slope: 0.0 }
  }
}

fn cashed_out(terms: CashOut, fund: F64, after_fees: F64 = 1.0, discount: F64 = 1.0) -> Sloped {
  share = (1.0 - terms.charge) * after_fees
  paid(share, terms.floor * discount, fund, less: terms.fixed_charge * discount)
}

fn average(chance: F64, then: Sloped, otherwise: Sloped) -> Sloped {
  Sloped {
    worth: chance * then.worth + (1.0 - chance) * otherwise.worth,
    slope: chance * then.slope + (1.0 - chance) * otherwise.slope,
  }
}

// A kink within a ratio of `tie` from the fund is at the fund.
fn mean_slope(fund: F64, tie: F64, value_at: fn(F64) -> Sloped) -> F64 {
  (value_at(fund / tie).slope + value_at(fund * tie).slope) / 2.0
}

// Today's value, for a holder who knows just how the fund will grow.
fn foreseen(policy: Policy, market: Market) -> Sloped {
  dates = market.today.through(policy.maturity)
  var worth = Sloped { worth: 0.0, slope: 0.0 }
  for day, date in reverse dates {
    if not is_contract_date(policy, date) { continue }
    after_fees = (-policy.fee * F64(day) / 365.0).exp()
    discount = (-market.interest * F64(day) / 365.0).exp()
    if date == policy.maturity {
      worth = paid(after_fees, policy.guarantee * discount, market.fund)
    }

    if policy.cash_outs.first_where(it => it.date == date) is some(terms) {
      leaving = cashed_out(terms, market.fund, after_fees, discount)
      worth =
        average(terms.lapse, leaving, if leaving.worth > worth.worth { leaving } else { worth })
    }

    since = dates[..day].find_last_where(it => is_contract_date(policy, it)) else 0
    if day > 0 and deaths(policy, date, day - since) is some(dead) {
      worth = average(dead.chance, paid(after_fees, dead.benefit * discount, market.fund), worth)
    }
  }

  worth
}

fn funds_on(day: Int, policy: Policy, market: Market, grid: Grid) -> List<F64> {
  Grid { size, spacing } = grid
  growth = (market.interest - policy.fee) * F64(day) / 365.0
  List.filled_by(size, i => market.fund * (growth + F64(i - size / 2) * spacing).exp())
}

fn step_back(values: [F64], moving: F64, spacing: F64, discount: F64) -> List<F64> {
  up = moving / (1.0 + spacing.exp())
  down = moving - up
  List.filled_by(values.size, i => {
    if i == 0 or i == values.size - 1 { return discount * values[i] }
    discount * (down * values[i - 1] + (1.0 - moving) * values[i] + up * values[i + 1])
  })
}
