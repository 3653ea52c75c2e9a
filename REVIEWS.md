# Reviews
Each speaks of the commit that it names. The first review's gaps 1 and 2 have since been mended, and so have all four of the second's. The owner has settled the questions behind the first review's other two.

## 2027-01-07, of commit 7a3e70a
**No bug found.**

### What was tried
All of it went through a separate program that added the package with `stet add`.
- About 290,000 generated contracts were compared with a plain version written for this review, in extended precision, for value, delta and the advice at each level. They had up to 3,000 levels and 60 years, both charges, floors, deaths, lapses, ties, dates today and at maturity, and amounts from 5e-324 to 1e300. Another 60 had daily dates for 10 to 60 years. Nothing panicked, and no level was told to leave at a loss. The only differences seen were on absurd terms, such as a floor of 1e-200 or a fund of 1e-14 beside a benefit of 79, where rounding lost a tiny gain or blurred delta.
- On 20,000 contracts, shuffling the dates and bands changed no answer, and raising a fixed charge never raised the value beyond rounding. On 30,000 with no volatility, delta was the slope found by nudging the fund.
- 1,500 ordinary policies were valued on 1,024 and on 4,096 levels. Dates close to today or to maturity were checked against the Black-Scholes formula.
- Policies were timed with and without a fixed charge.

### For the owner to decide
README.md or NOTES.md names each of these gaps, but they could hurt a user. Unless one says otherwise, today is 2027-01-07, the fund and the guarantee are 100, interest is 3%, volatility is 20%, the fee is 2% and the grid is the default.

1. **Delta can be half as large again as it should be just before a floor's date, with no warning.** The fund is 99, maturity is 2057-01-07, and a cash-out on 2027-01-08 has a floor of 100. Leaving then wins at any fund, so the formula applies, and gives a delta of 0.170. The package gives 0.261, or 0.180 on 4,096 levels. README.md's only example of a bad delta is a very calm fund, but an ordinary book meets this one whenever a policy near its floor has an anniversary just after the valuation.
2. **A boundary just before maturity can advise a small loss,** against rule 5 of NOTES.md. The fund is 91, maturity is 2057-01-07, and a cash-out on the day before has a floor of 100.3. The boundary says to leave below 100.02. At a fund of 100, leaving pays 100.30, and by the formula staying is worth 100.41. On 4,096 levels it says 99.74.
3. **A report that reads only `below` and `above` can say "never leave" where leaving pays.** This is the first open question in NOTES.md. With a fund of 100,000, a guarantee of 50,000, a fee of 1%, maturity on 2037-01-07, a charge of 3% on 2028-01-07 and a fixed charge of 5,000 on 2029-01-07, both are `:nowhere` for 2028, though leaving pays from 65,963 to 242,316. README.md's first example and examples/demo.stet, which callers will copy, don't read `between`.
4. **A fixed charge can cost more time than README.md's "three to five times".** With no guarantee, maturity on 2037-01-07 and a 2% charge on each anniversary before it, adding a fixed charge of 3 took 6 to 8 times as long (0.06 ms against 0.4 ms at best), and 11 times on 4,096 levels. With the guarantee it took about 3 times. This bears on the second open question in NOTES.md.

## 2027-01-07, a second review, of commit 19c242d
**No bug found.**

### What was tried
The review above mostly compared the package with a plain version on the same grid, up to 3,000 levels. This one looked at the grid's own error, at larger grids and at other builds, again through a separate caller.
- 2,000 ordinary policies of up to 40 years, with both charges, rising floors, deaths and lapses, were compared with a reference that takes no time steps, and integrates the lognormal from date to date. Values were within 0.02%, and deltas within 0.007. Across each boundary's whole range, the worst advice to leave lost 0.007%, and the worst advice to stay lost 0.03%.
- About 65,000 erratic contracts were valued with the window, and again with a fixed charge of 5e-324, which has every level stepped. 4,000 had 4,096 levels, and 888 had 8,192 to 32,768. Values agreed to about 1 part in 10^10, and no boundary changed its kind. In 81 of them a threshold moved by 0.01% to 0.7%. In the 25 where it moved most, leaving and staying tied to 2 parts in 10^10 at both places.
- On 10,000 contracts, the AVX-512, AVX2 and development builds gave the same answers to the last digit, and so did the JavaScript build on 100. Multiplying every amount by 2^40 scaled the value exactly, and adding dates and bands that had passed changed nothing. With no fee, charge, floor, guarantee or benefit, each was worth its fund. The month-end book gave the same totals on one core and on four.
- A million daily dates in reverse order, and 300,000 bands, each took about 0.2 s. Values that fall to 0 over part of the grid caused no real slowdown, on up to 16,384 levels.

### For the owner to decide
These add to the four above, and assume the same terms unless they say otherwise. README.md or NOTES.md names each gap, but they could hurt a user.

1. **One long band gives a far lower value than the same table in yearly bands.** Maturity is 2057-01-07, q is 3% and the benefit is 150. As one band the policy is worth 76.56, and as 30 yearly bands it's worth 97.24. Both follow the rule that a death is paid on the next contract date, but with one band a death tomorrow is paid in 30 years. For the same reason, adding yearly cash-outs that pay nothing (a charge of 100%) takes it from 76.56 to 97.24. README.md gives the rule but not the size of its effect, and its example has bands of five and eight years.
2. **A floor that's due tomorrow can cost more than README.md's 0.13%, and distorts a volatility shock.** With maturity on 2067-01-07, volatility of 30% and a floor of 100 on 2027-01-08, the value is 100.380. Leaving then wins at any fund, so the formula applies, and gives 100.620. That's 0.24% of the value, but 39% of the insurer's cost, which is the value less the fund. On 4,096 levels it's 100.610. With maturity on 2057-01-07, raising volatility from 20% to 22%, as examples/month_end.stet does, adds 0.029 where it should add 0.042.
3. **A whole-life policy entered with a maturity of 9999-12-31 gets a coarse grid, with no warning.** It has 30 yearly bands with a benefit of 100 and q of 3%, except that q is 100% in the last, which ends on 2057-01-07, and in one more that runs to maturity. A cash-out on 2028-01-07 has a charge of 2%. Nobody outlives 2057, so a later maturity shouldn't matter. With maturity on 2057-01-07, the value is 96.545 and delta is 0.924, as in the reference. With 9999-12-31 they're 96.484 and 0.908, and at 6% interest the terms are refused as `:out_of_range`.
4. **The span can spoil a calm fund's answer, even at its default.** With a fund of 99.96, volatility of 0.5% and maturity tomorrow, delta is 0.278 where the formula gives 0.077. A span of 1.01 gives 0.078, but README.md doesn't suggest narrowing it. With volatility of 1%, a fee of 3% and maturity on 2028-01-07, widening the span to 100 takes the value from the formula's 97.432 to 97.400, which loses 8% of what the guarantee adds.
