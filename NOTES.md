# Notes

## Rules that must always hold
1. On a date when I'm alive and may leave, my policy is never valued below what I'd get by leaving.
2. Every contract date lands on exactly one time step. None is moved, merged or skipped. That includes the end of each band, and of each yearly piece of one, between today and the day that the policy is over, even when it's also a cash-out date.
3. Steps are always short enough to be stable, whatever the volatility, interest and fees.
4. The fast results agree closely with a plain version's.
5. I'm told to cash out only where that pays better than staying, so a tie counts as staying. Leaving has to win by more than rounding could explain, which on the default grid is about 1 part in 10^11 of the amount before any fixed charge.
6. Terms that can't be valued are refused. I never get a NaN or an infinity as an answer.
7. Every holder is paid exactly once, by death, lapse, cashing out or maturity. So with no fee, charge, floor, guarantee or benefit, a policy is worth just its fund.
8. Leaving never pays less than its floor, or less than 0.
9. Raising a fixed charge never raises the value, apart from rounding.
10. Entering a band in its yearly pieces never changes an answer.
11. Take the first band or yearly piece whose q is 100%, and that ends after today and after every cash-out date. The policy is over at its end, or at maturity if that's sooner or there's no such end, and is valued as if it matured then. So moving maturity later than that end, even to 9999-12-31, never changes an answer. The range over which boundaries are sought, and whether amounts are too large, go by the day that the policy is over. Every other refusal goes by the terms as they were entered.
12. With the default options, a policy with no bands and one cash-out date is valued to within 0.02%, and its delta to within 0.01, however close that date is to today or to maturity. Advice to leave loses less than 0.02%. This covers terms of up to 40 years, volatility from 5% to 30%, interest and fees from 0 to 6%, charges up to a tenth of the fund, and a guarantee and floor up to twice the fund. The limit on delta doesn't cover a tie today, where the cash-out date is today and the two choices are within the grid's error of each other.

## Other rules
- A policy has a single premium, and no partial withdrawals. A holder who hasn't died or lapsed cashes out exactly when that pays better.
- A grid that's too coarse for the terms is used anyway, and not refused.
- Cash-out dates may come in any order. Today and the day of maturity are allowed, and a date that has passed plays no part and gets no boundary. Its charges, floor and lapse share still have to be valid.
- A cash-out date after maturity is refused, and so is one that's listed twice and hasn't passed.
- Bands may come in any order. Each starts where the one before it ends, and the first reaches back to today, when the holder is alive. A holder survives d days of a band with chance (1 − q)^(d/365). The table is cut off at maturity.
- A band's yearly pieces have its own q and benefit, and are counted back from its end, even if that's past maturity. A piece ends on the band's own day and month, or on 28 February where the year has no 29th. A band of a year or less stays whole.
- A death is paid on the next contract date, or that same day if it falls on one, and goes by that day's fund. It gets no floor or guarantee. The contract dates are the pieces' ends, the cash-out dates and maturity.
- On one date, deaths are paid first, then the lapses leave for the cash-out amount, and then the rest choose. That holds today and on the day of maturity too.
- A boundary is advice for a holder who is alive and free to choose. Staying counts later deaths and lapses, but not that date's own. A cash-out date gets its boundary even if nobody would be left by then.
- A band that ends today or earlier plays no part. Its q and benefit still have to be valid, as do those of a band past maturity.
- Two bands with the same end after today are refused, even past maturity. So is a table whose last band ends before maturity, even if all of its bands have ended, or nobody outlives it.
- The fund must be above 0, and a charge on the fund, a lapse share and a q from 0 to 1. Interest may be negative. The guarantee, fee, fixed charges, floors, benefits and volatility may be 0, but not less.
- Boundaries are sought within 4 standard deviations (over the whole term) of the fund's expected value on that date, or within `span` if that's wider.
- A period that ends close to today is stepped on a finer grid. Its levels are cut in two until the fund's variance from today to its end is `levels` / 32, with a level as the unit. So are the periods from a cash-out date to a close day on which the policy is over, by the variance between those. The nth period from either end is cut at most 128 / n times finer, levels are never cut closer than 0.0005%, and those that are over e times apart aren't cut.
- `levels` is at least 32, and is rounded up to a multiple of 8. `span` is at least 1.01.
- Terms are refused if some amount on the way could pass e^700, or a fund could fall below e^-700. A fixed charge that hasn't passed counts like a floor. So does the benefit of a band that has a q above 0 and a day between today and maturity, even if nobody would be left to get it.
- If leaving wins today, or the fund can't move (on the day of maturity, or with no volatility), delta is the value's exact slope. At a kink, as where a floor ties with a share of the fund, it's the mean of the slopes on either side. Otherwise it's the slope of staying, measured between the levels beside the fund, and those who lapse today count at the exact slope of the cash-out amount.
