// Times a 30-year policy on several grids, with yearly and with daily cash-out dates, and then
// again with a fixed charge on each.

import cashout { CashOut, Market, Options, Policy }
import time { Date }

const today = Date { year: 2027, month: 1, day: 7 }
const term = 30 * 365

fn day(days: Int) -> Date { today.plus_days(days) else panic("it's a valid date") }

fn time_valuation(levels: u32, days_between: Int, fixed_charge: F64) {
  cash_outs = List.filled_by(term / days_between, i => {
    CashOut { date: day((i + 1) * days_between), charge: 0.02, fixed_charge, floor: 70.0 }
  })

  policy = Policy { guarantee: 100.0, maturity: day(term), fee: 0.015, cash_outs }
  market = Market { today, fund: 100.0, interest: 0.03, volatility: 0.2 }

  var best = F64.infinity(), answer = ""
  for _ in 0..3 {
    start = Clock.monotonic()
    found = cashout.value(policy, market, Options { levels })
    best = min(best, (Clock.monotonic() - start).float_seconds())
    answer = "{found.steps} steps, value {found.value.to_fixed(5)}"
  }

  Console.print(
    "{levels} levels, {cash_outs.size} dates: {(best * 1000.0).to_fixed(2)} ms, {answer}"
  )
}

fn main() {
  for fixed_charge in [0.0, 2.0] {
    Console.print("With a fixed charge of {fixed_charge}")
    for levels in [u32(256), 1024, 4096, 16_384] {
      for days_between in [365, 1] { time_valuation(levels, days_between, fixed_charge) }
    }
  }
}
