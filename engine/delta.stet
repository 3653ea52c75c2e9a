// Finds how much today's value rises for each unit that the fund does.
//
// A difference between levels only gives that where the value is smooth. A payout that's due today
// has kinks, and so has the value of a fund that can't move, so those are given their exact slopes.

import ./grid { Grid }
import ./line { Line }
import ./outline { Outline }
import ./stop { Stop }

// `staying` holds today's values, before any cash-out. `margin` is the share of a value that may be
// rounding error.
pub fn of_moving_fund(staying: Grid, today: Stop, fund: F64, margin: F64) -> F64 {
  leaving = of_still_fund([today], fund, margin)
  if today.payout.amount(1.0) > staying.value(staying.center()) * (1.0 + margin) { return leaving }
  today.lapses.blend(slope_at_center(staying, fund, margin), leaving)
}

// At a kink, this takes the mean of the slopes on either side.
pub fn of_still_fund(stops: [Stop], fund: F64, margin: F64) -> F64 {
  var below = Line { base: 0.0, slope: 0.0 }, above = below
  for stop in reverse stops {
    below = before_stop(stop, below, 1.0 - margin)
    above = before_stop(stop, above, 1.0 + margin)
  }

  0.5 * (below.slope + above.slope) / fund
}

// Takes the value's straight line at some multiple back through a stop.
inline fn before_stop(stop: Stop, staying: Line, multiple: F64) -> Line {
  leaving = stop.payout.line_at(multiple)
  var value = if leaving.at(multiple) > staying.at(multiple) { leaving } else { staying }
  if stop.lapses.paid > 0.0 { value = value.blended_with(leaving, stop.lapses) }
  if stop.deaths.paid > 0.0 {
    value = value.blended_with(stop.death_payout.line_at(multiple), stop.deaths)
  }

  value
}

fn slope_at_center(values: Grid, center_fund: F64, margin: F64) -> F64 {
  below = values.center() - 1
  above = values.center() + 1

  // Levels that joined the window at different times have rounded differently. Where the floor
  // dwarfs the fund, that could pass for a steep slope, though the value is on its lowest line.
  Outline { share, floor, .. } = values.outline
  low = values.outline.low_line()
  if values.value(above) - low.at(values.multiple(above)) <= margin * (floor - share) {
    return low.slope / center_fund
  }

  rise = values.value(above) - values.value(below)
  rise / (center_fund * (values.multiple(above) - values.multiple(below)))
}
