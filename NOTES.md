# Notes

## Open questions about the spec
- **Is a table whose bands have all ended the same as no table?** Such bands play no part, but the last one also ends before maturity. It's refused, since a stale table would otherwise be valued as if nobody died.
- **Which benefits "could be paid"?** Those of the bands that have a q above 0 and at least one day between today and maturity. One counts even if everyone has died or lapsed before its band, as a floor does, since a boundary may still depend on it.
- **May a caller's program list every field or every refusal?** One that builds policies and reads answers needs no change. But a `match` on `Problem` with no `else` has to name the new refusals, and a pattern for `Policy` or `CashOut` with no `..` has to name the new field. That's taken to be acceptable, since no new field or refusal could avoid it.

## Rules that must always hold
1. On a date when I'm alive and may leave, my policy is never valued below what I'd get by leaving.
2. Every contract date lands on exactly one time step. None is moved, merged or skipped. That includes each band's end between today and maturity, even when it's also a cash-out date.
3. Steps are always short enough to be stable, whatever the volatility, interest and fees.
4. The fast results agree closely with a plain version's.
5. I'm told to cash out only where that pays better than staying.
6. Terms that can't be valued are refused. I never get a NaN or an infinity as an answer.
7. Every holder is paid exactly once, by death, lapse, cashing out or maturity. So with no fee, charge, floor, guarantee or benefit, a policy is worth just its fund.

## Other rules
- A policy has a single premium, and no partial withdrawals. A holder who hasn't died or lapsed cashes out exactly when that pays better.
- A grid that's too coarse for the terms, and a delta that's lost in rounding, are answered and not refused.
- Cash-out dates may come in any order. Today and the day of maturity are allowed, and a date that has passed plays no part and gets no boundary. Its charge, floor and lapse share still have to be valid.
- A cash-out date after maturity is refused, and so is one that's listed twice and hasn't passed.
- A band that ends today or earlier plays no part. Its q and benefit still have to be valid, as do those of a band past maturity.
- Two bands with the same end after today are refused, even past maturity. So is a table whose last band ends before maturity.
- The fund must be above 0, and a charge, a lapse share and a q from 0 to 1. Interest may be negative. The guarantee, fee, floors, benefits and volatility may be 0, but not less.
- A tie counts as staying. Leaving has to win by more than rounding could explain, which is about 1 part in 10^11 on the default grid.
- Boundaries are sought within 4 standard deviations (over the whole term) of the fund's expected value on that date, or within `span` if that's wider.
- `levels` is at least 32, and is rounded up to a multiple of 8. `span` is at least 1.01.
- Terms are refused if some amount on the way could pass e^700, or a fund could fall below e^-700. A benefit that could be paid counts like a floor.
- If leaving wins today, or the fund can't move (on the day of maturity, or with no volatility), delta is the value's exact slope. At a kink, as where a floor ties with a share of the fund, it's the mean of the slopes on either side. Otherwise it's the slope of staying, measured between the levels beside the fund, and those who lapse today count at the exact slope of the cash-out amount.
