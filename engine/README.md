# A guide to the code

`cashout.value` makes a plan, steps back through it, and checks that the answer is finite.

1. plan.stet checks the terms (terms, mortality), finds the day that the policy is over (pieces), chooses the grid (layout), cuts the term into periods (schedule) and picks how fine each one's grid is (fineness).
2. course.stet works out what's paid at each stop (stop, growth), and pace.stet works out the steps between them (steps, stencil).
3. valuation.stet goes back through the stops with a `Sweep`, which pays the deaths, takes the steps, pays the lapses and lets the rest choose. boundary.stet and delta.stet read the answers from its grid.

grid.stet holds the values, and rows.stet is its vector code. extent.stet has the two ways of working. With no fixed charges, only a window of levels is stepped, which tail.stet chooses, and an outline stands in for the others. With them, the whole grid is stepped.

## Words
| Word | Meaning |
|-|-|
| maturity | The date that the caller entered. |
| term | The days from today until the policy is over. That's at maturity, or sooner if every holder has died. |
| terms | What the caller supplies. |
| piece | A year or less of a mortality band. |
| period | The days from one contract date to the next. |
| stop | The start or end of a period, with what's paid then. |
| offer | What a living holder may take at a stop: the cash-out amount, or the payment at maturity. |
| line, bend | A value that's straight in the fund, and a fund at which two of those meet. |
| level | A position on the grid at hand. Only scale.stet converts from one grid to another. |
| spread | How far some steps spread a bend, as a variance in the levels of the grid at hand. |
| time | The spread from today on the uncut grid, so it's the same on every grid. |

## Tests
A module's own tests are beside it. Those in tests/ use the package as a caller would, and have a file for each subject.

- tests/support has the sample policies, the generators and the checks that those files share.
- tests/reference has four other ways to get an answer: a plain version, a binomial tree, the Black-Scholes formula and an integral of it. They mustn't share any of the engine's calculations, or one slip could change both.
