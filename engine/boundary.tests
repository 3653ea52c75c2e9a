import ./payout { Payout }
import ./samples { grid_of }

// Staying is worth the fund, or 100 if that's more. Funds from 14 to 739 are examined, on a grid
// that runs from 2 to over 5,000.
fn stretch_for(base: F64, slope: F64) -> (Threshold, Stretch) {
  var staying = grid_of(800, 0.01, Payout { share: 100.0, floor: 100.0 })
  staying.widen()
  Search { reach: 200, margin: 0.0 }.stretch(staying, 100.0, Line { base, slope: 100.0 * slope })
}

test "a line that staying overtakes wins between two funds" {
  (base, slope, from, to) = each((60.0, 0.5, 80.0, 120.0), (98.0, 0.5, 0.0, 196.0))
  (above, between) = stretch_for(base, slope)
  expect above == :nowhere
  expect between is :funds(low, high) and low.is_near(from, 1e-9) and high.is_near(to, 1e-9)
}

test "a line that wins up to the highest fund that's examined has a plain threshold" {
  (base, slope) = each((-20.0, 1.5), (21.6, 0.98))  // The second is overtaken at 1,080.
  (above, between) = stretch_for(base, slope)
  expect above is :at(fund) and fund.is_near(80.0, 1e-9)
  expect between == :nowhere
  expect stretch_for(99.0, 0.9) == (:everywhere, :nowhere)
}

test "a line that only ties, or only wins at funds that aren't examined, wins nowhere" {
  (base, slope) = each((0.0, 1.0), (100.0, 0.0), (-1000.0, 2.0), (105.0, -1.0))
  expect stretch_for(base, slope) == (:nowhere, :nowhere)
}

test "a stretch favors leaving only inside its ends" {
  boundary = Boundary {
    date: Date { year: 2027, month: 1, day: 7 },
    below: :nowhere,
    above: :nowhere,
    between: :funds(80.0, 120.0),
    lowest_fund: 14.0,
    highest_fund: 739.0,
  }

  expect boundary.favors_leaving(each(80.1, 119.9)) == true
  expect boundary.favors_leaving(each(14.0, 80.0, 120.0, 739.0)) == false
}
