# cashout

A Stet package that values a savings guarantee, and marks where cashing out beats staying. The policy pays its fund or a guaranteed amount at maturity, whichever is more, and its holder may leave early on the dates that you list. Holders may also die, or lapse when it doesn't pay.

Add it to your project with `stet add DIR local/cashout`, where DIR is this folder.

```stet
import local/cashout { CashOut, Market, Policy }
import time { Date }

fn main() {
  policy = Policy {
    guarantee: 100_000.0,
    maturity: Date { year: 2037, month: 1, day: 7 },
    fee: 0.02,
    cash_outs: [CashOut { date: Date { year: 2032, month: 1, day: 7 }, charge: 0.02 }],
  }

  today = Date { year: 2027, month: 1, day: 7 }
  market = Market { today, fund: 100_000.0, interest: 0.03, volatility: 0.2 }

  found = cashout.value(policy, market)
  Console.print("worth {found.value.to_fixed(0)}, with a delta of {found.delta.to_fixed(3)}")
  for boundary in found.boundaries {
    if boundary.above is :at(fund) {
      Console.print("on {boundary.date}, leave if the fund is above {fund.to_fixed(0)}")
    }
  }
}
```
```text
worth 99766, with a delta of 0.632
on 2032-01-07, leave if the fund is above 117109
```
examples/demo.stet has a fuller contract. Build and run it with `stet build examples/demo.stet -o tmp/demo && tmp/demo`.

## Deaths and lapses
Give the policy a mortality table, and its cash-out dates a lapse share. This one imports `Band` too, and is worth 101835 in the market above, with a delta of 0.653.

```stet
policy = Policy {
  guarantee: 100_000.0,
  maturity: Date { year: 2037, month: 1, day: 7 },
  fee: 0.02,
  cash_outs: [CashOut { date: Date { year: 2030, month: 1, day: 7 }, charge: 0.02, lapse: 0.1 }],
  mortality: [
    Band { end: Date { year: 2032, month: 1, day: 7 }, q: 0.02, benefit: 100_000.0 },
    Band { end: Date { year: 2040, month: 1, day: 7 }, q: 0.05, benefit: 120_000.0 },
  ],
}
```
- Bands may come in any order. Each starts where the one before it ends, and the first reaches back to today, when the holder is alive. A holder survives d days of a band with chance (1 − q)^(d/365). The table has to reach maturity, where it's cut off. With no bands, nobody dies.
- A band is valued as if it had been entered in yearly pieces with the same q and benefit, counted back from its end, even if that's past maturity. A piece ends on the band's own day and month, or on 28 February where the year has no 29th. A band of a year or less stays whole.
- A death is paid on the next contract date, or that same day if it falls on one. The contract dates are the pieces' ends, the cash-out dates and maturity. It pays that day's fund or its band's benefit, whichever is more, with no charge, floor or guarantee.
- Nobody outlives a band or a piece whose q is 100%. If one ends before maturity, and after today and every cash-out date, the policy is valued as if it matured at the first such end. So a whole-life policy may have a maturity of 9999-12-31, though its table still has to reach that day.
- A date's `lapse` share of the holders still in force leaves for the cash-out amount, even at a loss, and even today or on the day of maturity.
- On one date, deaths are paid first, then the lapses leave, and then the rest choose.
- A boundary is advice for a holder who is alive and free to choose. Staying counts later deaths and lapses, but not that date's own. A cash-out date gets its boundary even if nobody would be left by then.

## Fixed charges
A cash-out date may charge a sum of money, such as a share of the premium or a flat fee, as well as a share of the fund. With this date in place of its own, the first policy is worth 99026, and its holder should leave above 128239.

```stet
CashOut { date: Date { year: 2032, month: 1, day: 7 }, charge: 0.02, fixed_charge: 3_000.0 }
```
- Leaving pays the fund less both charges, or the floor if that's more. The share is taken of the whole fund, and the floor is paid in full. With no floor, a holder whose fund can't cover the charges gets 0 and owes nothing.
- Those who lapse pay it too. Deaths and the payment at maturity bear no charge.
- **Leaving may then pay only between two funds, so read a boundary's `between` too,** or call `favors_leaving`. Say that it costs 3% to leave in 2028, and 5,000 in 2029. With a fee of 1% and a guarantee of 50,000, leaving in 2028 pays from 65963 to 242316. A larger fund does better to wait for the flat charge.
- **A policy with a fixed charge takes three to five times as long** on the default grid, and more on a larger one. See the times below.

## What goes in
Interest and fees are yearly and continuously compounded, and a year is 365 days.

| Type | Fields |
|-|-|
| `Policy` | `guarantee`, `maturity`, `fee` (all fees together, as a rate on the fund), `cash_outs` and `mortality` |
| `CashOut` | `date`, `charge`, `fixed_charge`, `floor` and `lapse`. Leaving pays `(1 - charge) * fund - fixed_charge`, or the floor if that's more. To allow it at any time, list every day. |
| `Band` | `end`, `q` (the chance of dying within a year, as in a life table) and `benefit` |
| `Market` | `today`, `fund`, `interest` and `volatility` |
| `Options`, an optional third argument | `levels` (1024) is the size of the grid. `span` (1.5) is the least factor, above and below the expected fund, over which boundaries are sought. A wider span spreads the same levels further apart, so the value and delta get less accurate. |

Terms that can't be valued fail with a `Problem` that says what's wrong.

**`levels` has no upper limit, and a huge grid can take days or exhaust memory.** Time grows with the cube of the levels. 65,536 take about a minute and a half, and 40,000 with a fixed charge take 50 s, so a million would take days, and the largest that's accepted would need over 30 GB.

## What comes out
- `value` is the expected worth of the whole policy, over all of the ways that it can end. Subtract the fund to get the insurer's cost, net of its fees and charges.
- `delta` is how much the value rises for each unit that the fund does. Where a floor or a benefit is so far above the fund that the fund's part of the value is lost in rounding, it's given as the slope at the lowest funds, even if the true delta is more. That's 0, unless some holders die with no benefit or lapse with no floor or fixed charge.
- `boundaries` has one entry for each cash-out date. Above the fund `above`, leaving pays because it saves the fees. Below the fund `below`, it pays because of the floor. Each is `:at(fund)`, `:nowhere` or `:everywhere`, which speaks only of the funds from `lowest_fund` to `highest_fund`. If a later fixed charge makes staying better again at higher funds in that range, `above` is `:nowhere` and `between` is `:funds(low, high)`, where `low` is 0 if leaving pays right down to `lowest_fund`. Otherwise `between` is `:nowhere`. `favors_leaving(fund)` puts these together, and returns none outside that range.
- `steps` is the number of time steps that were taken.

## Method and speed
The fund is lognormal. The grid is evenly spaced in its logarithm, and moves with its expected growth. Values are kept in today's money, so each is an average of three neighboring levels one step later. Time is cut at the contract's dates first, and each period then gets as many steps as stability needs. The vector code works on eight levels at once, and takes two steps in each pass.

Where the fund would move by too few levels to show a payout's bend, each level is cut into as many as 128. That's done from today to a close date, which for a calm fund may be maturity, and from a cash-out date to a close maturity. On the default grid, close means within about a 128th of the term, or more for a calm fund. engine/fineness.stet has the rule.

Only a window of the grid is stepped, typically under a third of it. Outside it, a level's value is either a straight line in its fund, or too far away to affect an answer. The window reaches 7 standard deviations, so what it leaves out is no larger than the steps' rounding errors. engine/tail.stet explains how it's chosen. A fixed charge can bend the value at any fund, so if a date that hasn't passed has one, every level is stepped.

These times are from examples/bench.stet, for a 30-year policy with a floor, on one core with AVX-512. With AVX2 they're up to twice as long.

| Levels | Yearly dates | Daily dates | Yearly, with fixed charges | Daily, with fixed charges |
|-:|-:|-:|-:|-:|
| 256 | 0.02 ms | 1.2 ms | 0.02 ms | 2.5 ms |
| 1,024 | 0.13 ms | 1.6 ms | 0.5 ms | 6.4 ms |
| 4,096 | 6 ms | 8 ms | 32 ms | 56 ms |
| 16,384 | 0.35 s | 0.26 s | 4.1 s | 4.2 s |

So fixed charges take about 6 times as long on 4,096 levels, and 10 to 15 times on 16,384, which no longer fit in the fastest cache. The gap is wider still there for a fund with no volatility, whose window is tiny.

A date tomorrow, or on the day before maturity, adds about 0.03 ms to that policy on the default grid, or 0.4 ms with a fixed charge. A fund that's almost still, with a volatility such as 0.0001%, gets a finer grid for dozens of its periods, which adds about 0.6 ms, or up to 5 ms with a fixed charge. A volatility of exactly 0 needs none.

A call uses one core, so value a book with a parallel loop, as examples/month_end.stet does. It values 20,000 policies three times each. With `--exits`, each policy also has yearly bands, and lapses on every cash-out date. With `--fixed`, its charges are fixed sums.

| Book | One core | Four cores |
|-|-:|-:|
| No deaths or lapses | 14 s, 7 MB | 4.3 s, 31 MB |
| Yearly bands and lapses | 19 s, 7 MB | 5.5 s, 32 MB |
| Fixed charges | 47 s, 7 MB | 16 s, 31 MB |
| Fixed charges, bands and lapses | 58 s, 7 MB | 19 s, 34 MB |

Deaths and lapses cost the most where dates are daily, or where a benefit is far from the guarantee. Such a policy can take two to five times as long as it would without them.

## How accurate it is
**With the default options, a policy with no bands and one cash-out date is valued to within 0.02%, and its delta to within 0.01, however close that date is to today or to maturity. Advice to leave loses less than 0.02%.** That covers terms of up to 40 years, volatility from 5% to 30%, interest and fees from 0 to 6%, charges up to a tenth of the fund, and a guarantee and floor up to twice the fund. It's tested, and not proved.

These are the worst errors that were found in that range, on policies that were drawn to be hard. They're largest for a long term and a high volatility, and nothing warns of them. Those with one date were compared with an integral of the Black-Scholes formula, and the others with this package on 4,096 or 8,192 levels. Only the first date's advice was measured.

| Policies | Levels | Value | Delta | Loss from advice to leave |
|-|-:|-:|-:|-:|
| 120,000 with one cash-out date | 1,024 | 0.013% | 0.0024 | 0.011% |
| 20,000 with one cash-out date | 256 | 0.07% | 0.009 | 0.05% |
| The same | 64 | 0.8% | 0.05 | 0.5% |
| The same | 32 | 4.6% | 0.62 | 5% |
| 1,000 with daily, monthly, quarterly or yearly dates | 1,024 | 0.009% | 0.0013 | 0.002% |
| 2,000 with two to four dates within days of each other, and of today or maturity | 1,024 | 0.005% | 0.0015 | 0.006% |
| 1,000 with such dates from 3 to 60 weeks from today | 1,024 | 0.011% | 0.0014 | **0.11%** |

- **Where contract dates fall within days of each other, far from both today and maturity, advice to leave can lose about 0.1%.** The grid isn't made finer there. Use more levels if that matters.
- If you may leave today, and the two choices tie to within the value's error, delta may be that of the other choice.
- On the day of maturity itself, a threshold that's within a level of the guarantee can be up to a level out, which is 3% on the widest default grid in that range. It errs toward staying.
- A calm fund a day from maturity gets its delta to within 0.001 at a volatility of 0.1%, 0.004 at 0.05%, and 0.05 at 0.01%. For a calmer fund still, delta can be wrong by 0.4 or more, if the fund is within about 0.001% of its guarantee.
- Doubling the levels makes the error about four times smaller, or about two times on average where a date is close. On the default grid, the tests' ten-year policy is within 0.001% of the exact formula.

## What's proved
No proof says that the value, delta or a boundary is right, or puts an upper limit on the value. The rules below cover parts of the calculation. That the parts add up to the right answer is only tested. So is working out the numbers that they're given: the discount, the expected fund, each level's fund, the fund's variance, its chance of rising and the chance of death in a period. So are choosing how fine a period's grid is, and moving the values from one grid to the next.

- **Leaving pays the fund less both charges, or the floor if that's more.** So it never pays less than its floor, or less than 0, and raising a fixed charge never makes it pay more. Deaths and the payment at maturity are given no charge.
- **If you may leave today, the value that you get is at least what leaving pays,** with no allowance for rounding.
- **On every cash-out date, a living holder is valued at no less than what leaving pays,** at every level of the grid. The grid discounts that amount to today. It's proved to do so up to rounding in the amount before any fixed charge, but only for moderate sizes. Those are amounts up to 1e18, an expected fund of at least 1e-10, a discount from 1e-10 to 1e10, and levels within 1e10 times of the expected fund.
- **Each cash-out date that hasn't passed gets exactly one boundary,** in date order.
- **Every contract date lands on exactly one time step, on its own day.** That covers each cash-out date that hasn't passed, and each end of a band or a yearly piece before the policy is over, even if a date is both. The periods between them run from today until then with no gap or overlap. If there are bands, none lasts more than 366 days. Each gets all of the steps for its length and no others, and is given the band that it lies in.
- **A policy is stepped from maturity, or from the first end of a piece that nobody outlives,** if that's sooner, and is after today and every cash-out date.
- **Each date's lapses and each period's deaths are counted once. Only part of this is proved.** The grid is told just once to pay each group: that date's lapse share at its cash-out amount, and the deaths at the period's end. The shares who are paid and who go on add up to 1, up to rounding. That the grid then pays them as it was told, and that no money is made or lost, is only tested.
- **If a date that hasn't passed has a fixed charge, every level of the grid is stepped,** from maturity to today.
- **The steps are stable.** Each is an average of three levels, with no negative weight. Up to rounding, the weights add up to 1, leave at least half in the middle, and make up the variance that their period is given.
- **The vector code gives the values that plain steps would, and doesn't overflow,** on values from 0 to 1e18. Each step may add an error of 1e-13 times the largest value, or 1e-23 if that's more. That real terms keep the values in that range, and that larger ones don't overflow, is only tested.
- **Bad terms are refused,** by the ranges and the rules on dates in NOTES.md. That the refusal names the right problem and date is only tested. Other terms can only be refused as `:out_of_range`, and when that happens is only tested too.

## What's checked on every call
- An answer never holds a NaN or an infinity. If a bug led to one, the call would panic. That no terms do is only tested.
- Some indexes and internal ranges are checked at run time too. No proof rules out a panic, or shows that a call ends.

## What's only tested
- Value and delta agree with a plain version that steps every level of the same grids. So do the thresholds, and the advice to leave or stay at each level that's examined. Nothing is proved about where the thresholds lie, or about delta.
- That comparison is also what checks that the window is wide enough. It uses generated contracts on up to about 330 levels, with spans of up to e^450, and on the default 1,024, and twelve fixed ones on 2,048 or 4,096, with and without deaths and lapses. Larger grids aren't compared, and contracts with fixed charges stop at 1,024 levels. Values agree to 1 part in 10^11, or 4 parts on 4,096 levels, where more rounding builds up. If fixed charges leave the value below the fund times delta, it's 1 part of that.
- Entering a band in its yearly pieces changes no answer, and nor does moving maturity past the last death, to the last digit.
- Delta is the slope that you get by valuing again with the fund nudged, even close to a kink in today's value. The test allows 0.02, on terms of a year or more with at most five evenly spaced cash-out dates, at most two bands and a volatility of at least 5%. It allows 1e-6 if the fund can't move.
- Raising a fixed charge never raises a policy's value by more than 1 part in 10^12.
- With no fee, charge, floor, guarantee or benefit, a policy is worth its fund to within 1e-9, whatever its deaths and lapses.
- Values agree with the Black-Scholes formula and with a binomial tree, with and without deaths, lapses and fixed charges. A last date's boundary breaks even by the formula.
- No policy without deaths, lapses or fixed charges is worth less than any one way to leave it, or more than its fund plus its best floor.
- Extreme terms get a finite answer or a refusal, on grids of 32 to 1,024 levels. Without deaths or lapses, amounts up to the largest and smallest that are accepted give the same answer in proportion. If there are no fixed charges either, delta stays from 0 to 1, apart from rounding, which grows with the ratio of the value to the fund.
