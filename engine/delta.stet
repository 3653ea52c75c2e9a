// Finds how much today's value rises for each unit that the fund does.
//
// A difference between levels only gives that where the value is smooth. A payout that's due today
// has kinks, and so has the value of a fund that can't move, so those are given their exact slopes.

import ./grid { Grid }
import ./payout { Payout }

// What staying is worth today, and its slope.
pub data Staying { value: F64, delta: F64 }

// `values` are today's, before any cash-out. `margin` is the share of a value that may be rounding
// error.
pub fn Staying.new(values: Grid, fund: F64, margin: F64) -> Staying {
  Staying { value: values.value(values.center()), delta: slope_at_center(values, fund, margin) }
}

// `values` are today's, after any cash-out. `staying` is none if the fund can't move.
pub fn of(values: Grid, staying: Staying?, fund: F64, margin: F64) -> F64 {
  if staying is some(it) and values.value(values.center()) <= it.value * (1.0 + margin) {
    return it.delta
  }

  // The policy is worth just its best payout. At the bend, this takes the mean of the two slopes.
  Payout { share, floor } = values.best
  if (share - floor).abs() <= margin * floor { return 0.5 * share / fund }
  if share > floor { share / fund } else { 0.0 }
}

fn slope_at_center(values: Grid, center_fund: F64, margin: F64) -> F64 {
  below = values.center() - 1
  above = values.center() + 1

  // Levels that joined the window at different times have rounded differently. Where the floor
  // dwarfs the fund, that could pass for a steep slope, though the policy is worth just its floor.
  Payout { share, floor } = values.best
  if values.value(above) - floor <= margin * (floor - share) { return 0.0 }

  rise = values.value(above) - values.value(below)
  rise / (center_fund * (values.multiple(above) - values.multiple(below)))
}
