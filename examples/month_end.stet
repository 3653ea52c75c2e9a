// Times an insurer's month-end run. Each policy of a made-up book is valued as the market stands,
// with a higher interest rate and with a higher volatility. A number as an argument sets the size
// of the book, `--exits` gives each policy yearly bands and lapses, and `--fixed` takes its charges
// as shares of the guarantee and not of the fund.

import cashout { Band, CashOut, Market, Options, Policy, Threshold }
import parallel
import random
import time { Date }

const today = Date { year: 2027, month: 1, day: 7 }

data Holding { policy: Policy, market: Market }

data Totals { value: F64 = 0.0, delta: F64 = 0.0, thresholds: F64 = 0.0, steps: Int = 0 }

fn day(days: Int) -> Date { today.plus_days(days) else panic("it's a valid date") }

fn between(edit rng: random.Rng, low: F64, high: F64) -> F64 { low + (high - low) * rng.float() }

table dates_per_year(percentile: Int) -> Int {
  0..=49  => 1
  50..=69 => 4
  70..=94 => 12
  else    => 365
}

// Stands in for reading one policy from the insurer's records.
fn holding(number: Int) -> Holding {
  var rng = random.new(number)
  term = 365 + rng.below(29 * 365 + 1)
  guarantee = between(edit rng, 20_000.0, 500_000.0)
  floor = if rng.below(3) == 0 { guarantee * between(edit rng, 0.7, 0.95) } else { 0.0 }
  per_year = dates_per_year(rng.below(100))

  // The dates are counted back from maturity, where the charge has fallen to nothing.
  count = (term - 1) * per_year / 365
  cash_outs = List.filled_by(count, i => {
    days_left = (count - i) * 365 / per_year
    CashOut { date: day(term - days_left), charge: 0.07 * F64(days_left) / F64(term), floor }
  })

  fee = between(edit rng, 0.005, 0.03)
  fund = guarantee * between(edit rng, 0.6, 1.6)
  Holding {
    policy: Policy { guarantee, maturity: day(term), fee, cash_outs },
    market: Market { today, fund, interest: 0.03, volatility: between(edit rng, 0.08, 0.25) },
  }
}

// About 5% lapse each year. The holder's chance of death starts at up to 2%, and rises by a tenth
// on each birthday.
fn with_exits(take policy: Policy, number: Int) -> Policy {
  var rng = random.new(-1 - number)
  term = Int(policy.maturity.day_number() - today.day_number())
  lapse = 0.05 * F64(term) / 365.0 / F64(policy.cash_outs.size + 1)
  for edit cash_out in policy.cash_outs { cash_out.lapse = lapse }

  birthday = 1 + rng.below(365)
  q = between(edit rng, 0.002, 0.02)
  policy.mortality = List.filled_by(term / 365 + 2, year => {
    Band { end: day(birthday + 365 * year), q: q * 1.1.powi(year), benefit: policy.guarantee }
  })

  policy
}

fn with_fixed_charges(take policy: Policy) -> Policy {
  for edit cash_out in policy.cash_outs {
    cash_out.fixed_charge = cash_out.charge * policy.guarantee
    cash_out.charge = 0.0
  }

  policy
}

fn fund_at(threshold: Threshold) -> F64 {
  if threshold is :at(fund) { fund } else { 0.0 }
}

fn Totals.add(edit self, policy: Policy, market: Market, options: Options = Options {}) {
  found = cashout.value(policy, market, options) catch e { panic("the book is valid, but {e}") }
  @value += found.value
  @delta += found.delta
  @steps += found.steps
  for boundary in found.boundaries {
    @thresholds += fund_at(boundary.below) + fund_at(boundary.above)
  }
}

fn Totals.add_holding(edit self, number: Int, has_exits: Bool, is_fixed: Bool) {
  Holding { policy: plain, market } = holding(number)
  charged = if is_fixed { with_fixed_charges(plain) } else { plain }
  policy = if has_exits { with_exits(charged, number) } else { charged }
  @add(policy, market)
  @add(policy, Market { ..market, interest: market.interest + 0.01 })
  @add(policy, Market { ..market, volatility: market.volatility + 0.02 })
  if number % 500 == 0 { @add(policy, market, Options { levels: 4096 }) }
}

fn Totals.merge(edit self, other: Totals) {
  @value += other.value
  @delta += other.delta
  @thresholds += other.thresholds
  @steps += other.steps
}

fn main() {
  has_exits = Env.args().any(arg => arg == "--exits")
  is_fixed = Env.args().any(arg => arg == "--fixed")
  size = match Env.args().filter(arg => arg != "--exits" and arg != "--fixed") {
    [count] => count.to_int() else panic("the argument is a number of policies")
    else => 20_000
  }

  start = Clock.monotonic()
  totals = parallel.fold(
    size,
    500,
    Totals {},
    (edit part, number) => part.add_holding(number, has_exits, is_fixed),
    (edit all, take part) => all.merge(part),
  )
  Console.print("value {totals.value}\ndelta {totals.delta}\nthresholds {totals.thresholds}")
  Console.print("{size} policies and {totals.steps} steps in {Clock.monotonic() - start}")
}
