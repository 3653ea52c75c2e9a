# Reviews

## 2027-01-07, of commit 7a3e70a
**No bug found.**

### What was tried
All of it went through a separate program that added the package with `stet add`.
- About 290,000 generated contracts were compared with a plain version written for this review, in extended precision, for value, delta and the advice at each level. They had up to 3,000 levels and 60 years, both charges, floors, deaths, lapses, ties, dates today and at maturity, and amounts from 5e-324 to 1e300. Another 60 had daily dates for 10 to 60 years. Nothing panicked, and no level was told to leave at a loss. The only differences seen were on absurd terms, such as a floor of 1e-200 or a fund of 1e-14 beside a benefit of 79, where rounding lost a tiny gain or blurred delta.
- On 20,000 contracts, shuffling the dates and bands changed no answer, and raising a fixed charge never raised the value beyond rounding. On 30,000 with no volatility, delta was the slope found by nudging the fund.
- 1,500 ordinary policies were valued on 1,024 and on 4,096 levels. Dates close to today or to maturity were checked against the Black-Scholes formula.
- Policies were timed with and without a fixed charge.

### For the owner to decide
README.md or NOTES.md names each of these gaps, but they could hurt a user. Unless one says otherwise, today is 2027-01-07, the fund and the guarantee are 100, interest is 3%, volatility is 20%, the fee is 2% and the grid is the default.

1. **Delta can be half as large again as it should be just before a floor's date, with no warning.** The fund is 99, maturity is 2057-01-07, and a cash-out on 2027-01-08 has a floor of 100. Leaving then wins at any fund, so the formula applies, and gives a delta of 0.170. The package gives 0.261, or 0.180 on 4,096 levels. README.md's only example of a bad delta is a very calm fund, but an ordinary book meets this one whenever a policy near its floor has an anniversary just after the valuation.
2. **A boundary just before maturity can advise a small loss,** against rule 5 of NOTES.md. The fund is 91, maturity is 2057-01-07, and a cash-out on the day before has a floor of 100.3. The boundary says to leave below 100.02. At a fund of 100, leaving pays 100.30, and by the formula staying is worth 100.41. On 4,096 levels it says 99.74.
3. **A report that reads only `below` and `above` can say "never leave" where leaving pays.** This is the first open question in NOTES.md. With a fund of 100,000, a guarantee of 50,000, a fee of 1%, maturity on 2037-01-07, a charge of 3% on 2028-01-07 and a fixed charge of 5,000 on 2029-01-07, both are `:nowhere` for 2028, though leaving pays from 65,963 to 242,316. README.md's first example and examples/demo.stet, which callers will copy, don't read `between`.
4. **A fixed charge can cost more time than README.md's "three to five times".** With no guarantee, maturity on 2037-01-07 and a 2% charge on each anniversary before it, adding a fixed charge of 3 took 6 to 8 times as long (0.06 ms against 0.4 ms at best), and 11 times on 4,096 levels. With the guarantee it took about 3 times. This bears on the second open question in NOTES.md.
