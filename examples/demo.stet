// Values a ten-year policy, and prints when its holder should leave.

import cashout { CashOut, Market, Policy, Stretch, Threshold }
import time { Date }

fn describe(threshold: Threshold) -> Text {
  match threshold {
    :nowhere => "never"
    :at(fund) => fund.to_fixed(0)
    :everywhere => "always"
  }
}

// Leaving may pay between two funds even if it has neither threshold, so a report has to show this.
fn describe_stretch(stretch: Stretch) -> Text {
  match stretch {
    :nowhere => "never"
    :funds(low, high) => "{low.to_fixed(0)} to {high.to_fixed(0)}"
  }
}

fn main() {
  market = Market {
    today: Date { year: 2027, month: 1, day: 7 },
    fund: 100_000.0,
    interest: 0.03,
    volatility: 0.2,
  }

  // The holder may leave on each anniversary, for a charge that falls each year, and is always paid
  // at least 85,000.
  cash_outs = List.filled_by(9, i => CashOut {
    date: Date { year: 2028 + i, month: 1, day: 7 },
    charge: 0.005 * F64(9 - i),
    floor: 85_000.0,
  })

  maturity = Date { year: 2037, month: 1, day: 7 }
  policy = Policy { guarantee: 100_000.0, maturity, fee: 0.02, cash_outs }
  found = cashout.value(policy, market)
  held = cashout.value(Policy { ..policy, cash_outs: [] }, market)

  Console.print("Value              {found.value.to_fixed(0)}")
  Console.print("If held to the end {held.value.to_fixed(0).pad_start(6)}")
  Console.print("Delta              {found.delta.to_fixed(4)}")
  Console.print("")
  Console.print("Date        Leave below  Leave above    Leave between     Funds examined")
  for boundary in found.boundaries {
    below = describe(boundary.below).pad_start(11)
    above = describe(boundary.above).pad_start(11)
    between = describe_stretch(boundary.between).pad_start(15)
    examined = "{boundary.lowest_fund.to_fixed(0)} to {boundary.highest_fund.to_fixed(0)}"
    Console.print("{boundary.date}  {below}  {above}  {between}  {examined.pad_start(17)}")
  }
}
