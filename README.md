# cashout

This Stet package values a savings policy that promises a minimum payout, and finds the funds at which its holder does better to cash out than to stay. It's meant for an insurer's actuaries, who have to put a price on that promise.

At maturity, the policy pays its fund or a guaranteed amount, whichever is more. Its holder may leave early on the dates that you list, and may also die, or lapse when leaving doesn't pay.

## Valuing a policy
Add the package to your project with `stet add DIR local/cashout`, where DIR is this folder. Then describe the policy and the market, and call `cashout.value`. In this example, leaving costs 3% of the fund in 2028, or a flat 5,000 in 2029.

```stet
import local/cashout { CashOut, Market, Policy, Threshold }
import time { Date }

fn january(year: Int) -> Date { Date { year, month: 1, day: 7 } }

fn report(side: Str, threshold: Threshold) {
  match threshold {
    :nowhere => {}
    :at(fund) => Console.print("  leave {side} {fund.to_fixed(0)}")
    :everywhere => Console.print("  leave at any of them")
  }
}

fn main() {
  policy = Policy {
    guarantee: 50_000.0,
    maturity: january(2037),
    fee: 0.01,
    cash_outs: [
      CashOut { date: january(2028), charge: 0.03 },
      CashOut { date: january(2029), fixed_charge: 5_000.0 },
    ],
  }

  market = Market { today: january(2027), fund: 100_000.0, interest: 0.03, volatility: 0.2 }
  found = cashout.value(policy, market)
  Console.print("worth {found.value.to_fixed(0)}, with a delta of {found.delta.to_fixed(3)}")
  for boundary in found.boundaries {
    examined = "{boundary.lowest_fund.to_fixed(0)} to {boundary.highest_fund.to_fixed(0)}"
    Console.print("on {boundary.date}, of the funds from {examined}:")
    report("below", boundary.below)
    report("above", boundary.above)
    if boundary.between is :funds(low, high) {
      Console.print("  leave between {low.to_fixed(0)} and {high.to_fixed(0)}")
    }
  }
}
```
```text
worth 96051, with a delta of 0.958
on 2028-01-07, of the funds from 8080 to 1288179:
  leave between 65963 and 242316
on 2029-01-07, of the funds from 8243 to 1314273:
  leave above 85770
```
examples/demo.stet reports on a policy with nine dates and a floor. Run it with `stet run examples/demo.stet`.

## What goes in
The fund is taken to be lognormal. Interest and fees are yearly and continuously compounded, and a year is 365 days.

- A `Policy` has a `guarantee`, a `maturity` and a `fee`, which is all of its fees together as a rate on the fund. It may also have a list of `cash_outs`, and a list of bands as its `mortality`.
- A `CashOut` is a `date` on which the holder may leave. Leaving pays `(1 - charge) * fund - fixed_charge`, or the `floor` if that's more. Its `lapse` is the share of the remaining holders who leave on that date even at a loss. Those four numbers are 0 unless you give them. To allow leaving at any time, list every day.
- A `Band` of a mortality table lasts until its `end`. Its `q` is the chance of dying within a year, and a death pays the fund or the band's `benefit`, whichever is more. The table has to reach maturity. With no bands, nobody dies.
- A `Market` gives the date `today`, and the `fund`, `interest` and `volatility`.
- `Options` is an optional third argument. Its `levels` (1024) is the size of the grid. Its `span` (1.5) is the least factor, above and below the expected fund, over which boundaries are sought. A wider span spreads the same levels further apart, so the value and delta get less accurate.

Terms that can't be valued fail with a `Problem` that says what's wrong. NOTES.md has the ranges that are allowed, and the finer rules for dates, deaths and lapses.

## What comes out
- `value` is the expected worth of the whole policy, over all of the ways that it can end. Subtract the fund to get the insurer's cost, net of its fees and charges.
- `delta` is how much the value rises for each unit that the fund does.
- `boundaries` has one entry for each cash-out date that hasn't passed, which says where leaving pays.
- `steps` is the number of time steps that were taken.

**A boundary has three parts, and a report has to read them all.** Under the fund `below`, leaving pays because of the floor. Over the fund `above`, it pays because it saves the fees. Each of those is `:at(fund)`, `:nowhere` or `:everywhere`. If a later fixed charge makes staying better again at higher funds, as in the example, `above` is `:nowhere` and `between` is `:funds(low, high)`. Otherwise `between` is `:nowhere`.

A boundary only speaks of the funds from its `lowest_fund` to its `highest_fund`, and `low` is 0 if leaving pays right down to the first of those. `boundary.favors_leaving(fund)` puts the three parts together, and returns none outside that range.

## How long it takes
The package steps backward from maturity over a grid of fund levels, eight levels at a time. It usually has to step under a third of them, but a fixed charge makes it step them all. These times are from examples/bench.stet, for a 30-year policy with a floor, on one core with AVX-512. With AVX2 they're up to twice as long.

| Levels | Yearly dates | Daily dates | Yearly, with fixed charges | Daily, with fixed charges |
|-:|-:|-:|-:|-:|
| 256 | 0.02 ms | 1.2 ms | 0.02 ms | 2.5 ms |
| 1,024 | 0.13 ms | 1.6 ms | 0.5 ms | 6.4 ms |
| 4,096 | 6 ms | 8 ms | 32 ms | 56 ms |
| 16,384 | 0.35 s | 0.26 s | 4.1 s | 4.2 s |

- **A fixed charge can make a valuation many times slower,** and how many depends on the policy and the grid. A ten-year policy with yearly dates takes about 3 times as long if its guarantee equals its fund. With no guarantee, it takes 7 times as long on the default grid, and 11 times on 4,096 levels.
- Deaths and lapses can make it two to five times slower, where dates are daily or a benefit is far from the guarantee.
- A date that's close to today or to maturity gets a finer grid, and so does a fund that's almost still. That adds up to about 0.6 ms, or 5 ms with a fixed charge.
- **`levels` has no upper limit, and a huge grid can take days or exhaust memory.** Time grows with the cube of the levels, and 65,536 of them take about a minute and a half.

A call uses one core, so value a book with a parallel loop, as examples/month_end.stet does. On four cores, it values 20,000 policies three times each in about 4 s, or 16 s with fixed charges, and needs about 31 MB.

## How accurate it is
**With the default options, a policy with no bands and one cash-out date is valued to within 0.02%, and its delta to within 0.01, however close that date is to today or to maturity. Advice to leave loses less than 0.02%.** That covers terms of up to 40 years, volatility from 5% to 30%, interest and fees from 0 to 6%, charges up to a tenth of the fund, and a guarantee and floor up to twice the fund. It's tested, and not proved.

These are the worst errors that were found in that range, on policies that were drawn to be hard. They're largest for a long term and a high volatility, and nothing warns of them. Those with one date were compared with an integral of the Black-Scholes formula, and the others with this package on 4,096 or 8,192 levels. Only the first date's advice was measured.

| Policies | Levels | Value | Delta | Loss from advice to leave |
|-|-:|-:|-:|-:|
| 120,000 with one cash-out date | 1,024 | 0.013% | 0.0024 | 0.011% |
| 20,000 with one cash-out date | 256 | 0.07% | 0.009 | 0.05% |
| The same | 64 | 0.8% | 0.05 | 0.5% |
| The same | 32 | 4.6% | 0.62 | 5% |
| 1,000 with daily, monthly, quarterly or yearly dates | 1,024 | 0.009% | 0.0013 | 0.002% |
| 2,000 with two to four dates within days of each other, and of today or maturity | 1,024 | 0.005% | 0.0015 | 0.006% |
| 1,000 with such dates from 3 to 60 weeks from today | 1,024 | 0.011% | 0.0014 | **0.11%** |

- **Where contract dates fall within days of each other, far from both today and maturity, advice to leave can lose about 0.1%.** The grid isn't made finer there. Use more levels if that matters.
- If you may leave today, and the two choices tie to within the value's error, delta may be that of the other choice.
- On the day of maturity itself, a threshold that's within a level of the guarantee can be up to a level out, which is 3% on the widest default grid in that range. It errs toward staying.
- A calm fund a day from maturity gets its delta to within 0.001 at a volatility of 0.1%, 0.004 at 0.05%, and 0.05 at 0.01%. For a calmer fund still, delta can be wrong by 0.4 or more, if the fund is within about 0.001% of its guarantee.
- Doubling the levels makes the error about four times smaller, or about two times on average where a date is close. On the default grid, the tests' ten-year policy is within 0.001% of the exact formula.
- Where a floor or a benefit is so far above the fund that the fund's part of the value is lost in rounding, delta is given as the slope at the lowest funds, even if the true delta is more. That's 0, unless some holders die with no benefit or lapse with no floor or fixed charge.

## What's proved
No proof says that the value, delta or a boundary is right. The proofs cover these parts of the calculation.

- **Leaving pays the fund less both charges, or the floor if that's more.** It never pays less than 0, and raising a fixed charge never makes it pay more. Deaths and the payment at maturity are given no charge.
- **On every cash-out date, a living holder is valued at no less than what leaving pays,** at every level of the grid. If that date is today, this holds exactly of the value that you get. For a later date, it holds up to rounding in the amount before any fixed charge, and only for moderate sizes. Those are amounts up to 1e18, an expected fund of at least 1e-10, a discount from 1e-10 to 1e10, and levels within 1e10 times of the expected fund.
- **Each cash-out date that hasn't passed gets exactly one boundary,** in date order.
- **Every contract date lands on exactly one time step, on its own day.** That covers the cash-out dates that haven't passed, and the ends of bands and of their yearly pieces before the policy is over. The periods between them leave no gap, each gets just its own steps and band, and if there are bands, none lasts more than 366 days.
- **A policy is stepped from maturity,** or from the first end of a piece that nobody outlives, if that's sooner and is after today and every cash-out date.
- **The grid is told just once to pay each date's lapses and each period's deaths,** and the shares who are paid and who go on add up to 1, up to rounding. That it then pays them as it was told is only tested.
- **If a date that hasn't passed has a fixed charge, every level is stepped.**
- **The steps are stable.** Each is an average of three levels with no negative weight. Up to rounding, they make up the variance that their period is given.
- **The vector code gives the values that plain steps would, and doesn't overflow,** on values from 0 to 1e18. Each step may add an error of 1e-13 times the largest value, or 1e-23 if that's more.
- **Bad terms are refused,** by the ranges and the rules on dates in NOTES.md. Other terms can only be refused as `:out_of_range`.

Every call also checks that its answer holds no NaN or infinity, and would panic if a bug led to one. No proof rules out a panic, or shows that a call ends.

## What's only tested
That those parts add up to the right answer is only tested. So is working out the numbers that they're given, such as discounts, funds, variances and chances of death. So are choosing which levels to step and how fine a grid to use, moving values between grids, which problem a refusal names, and when terms are out of range.

- The value, delta and boundaries agree with a plain version that steps every level. Values agree to 1 part in 10^11, or 4 parts on 4,096 levels. Where fixed charges leave the value below the fund times delta, it's a part of that. Larger grids aren't compared, and fixed charges stop at 1,024 levels.
- Values agree with the Black-Scholes formula and with a binomial tree, with and without deaths, lapses and fixed charges.
- Delta is the slope that you get by valuing again with the fund nudged. The test allows 0.02, on policies with a few dates and a volatility of at least 5%, and 1e-6 if the fund can't move.
- Every holder is paid exactly once, and raising a fixed charge never raises the value beyond rounding.
- Entering a band in its yearly pieces changes no answer, and nor does moving maturity past the last death.
- No policy without deaths, lapses or fixed charges is worth less than any one way to leave it, or more than its fund plus its best floor.
- Extreme terms get a finite answer or a refusal, on grids of 32 to 1,024 levels.

## Changing the package
engine/README.md is a guide to the code and its tests. Check a change with `stet prove --thorough`, and then `stet test --thorough --scripts`, which also runs the example above.
