# Notes

## Open questions about the spec
The brief doesn't name the product or the model, so these are choices for the owner to confirm.
- **Which guarantee?** A single-premium policy that pays the larger of its fund and a fixed amount at maturity. Deaths, further premiums and partial withdrawals aren't modelled, and the holder cashes out exactly when that pays better.
- **Which value?** That of the whole policy, fund included, since that's what can be compared with a cash-out amount.
- **Which fees and market?** One yearly fee, taken continuously as a share of the fund. The fund is lognormal, and interest and volatility are constant.
- **Which cash-out terms?** A list of dates. Each pays the fund less a percentage charge, or a fixed floor if that's more.
- **Must every level be stepped?** The brief has each grid value computed from three neighbors. That's taken to name the method, and to allow skipping the levels that can't change an answer by more than rounding does.
- **How accurate must an answer be?** The levels are spaced for the whole term and the `span`, and nothing warns when that's too coarse for a date that's very near or a fund that's very calm. README.md has an example. A day from maturity at 0.1% volatility, a fund that's 0.02% short of its guarantee gets a delta of 0.39 where it should be almost 0. The alternative is to add levels until the nearest date is resolved, which is much slower, or to refuse such terms.
- **What if delta is lost in rounding?** Where a floor is some 10^11 times the fund or more, delta is given as 0. That's wrong if the fund is wild enough to reach the floor: at 800% for a year, it should be 0.78. Just short of that ratio, delta has been seen to pass 1 by 0.0006. The value is right in both cases, so they're answered. The alternative is to refuse them.
- **Should `levels` have an upper limit?** It has none but a u32's. Time grows with its cube, to over a minute at 65,536, and the largest values need more than 30 GB, so a mistaken one hangs the caller or exhausts its memory. The alternative is to refuse more than some number of levels.

## Rules that must always hold
1. On a date when I may leave, my policy is never valued below what I'd get by leaving.
2. Every contract date lands on exactly one time step. None is moved, merged or skipped.
3. Steps are always short enough to be stable, whatever the volatility, interest and fees.
4. The fast results agree closely with a plain version's.
5. I'm told to cash out only where that pays better than staying.
6. Terms that can't be valued are refused. I never get a NaN or an infinity as an answer.

## Other rules
- Cash-out dates may come in any order. Today and the day of maturity are allowed, and a date that has passed plays no part and gets no boundary. Its charge and floor still have to be valid.
- A cash-out date after maturity is refused, and so is one that's listed twice and hasn't passed.
- The fund must be above 0, and a charge from 0 to 1. Interest may be negative. The guarantee, fee, floors and volatility may be 0, but not less.
- A tie counts as staying. Leaving has to win by more than rounding could explain, which is about 1 part in 10^11 on the default grid.
- Boundaries are sought within 4 standard deviations (over the whole term) of the fund's expected value on that date, or within `span` if that's wider.
- `levels` is at least 32, and is rounded up to a multiple of 8. `span` is at least 1.01.
- Terms are refused if some amount on the way could pass e^700, or a fund could fall below e^-700.
- If leaving wins today, or the fund can't move (on the day of maturity, or with no volatility), delta is the exact slope of the best payout. Where that payout's floor ties with its share of the fund, it's the mean of their slopes. Otherwise it's the slope of staying, measured between the levels beside the fund.
