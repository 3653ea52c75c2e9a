import ./samples { grid_of }
import ./stencil { Stencil }
import ./steps { Steps }

test "the quick logarithm is never too low, and not much too high" (power: i8, fraction: u16) {
  x = (1.0 + F64(fraction) / 65_536.0) * 2.0.powi(power)
  expect x.ln() <= ln_or_more(x) <= x.ln() + 0.07
}

test "a payout beats staying by the distance that it's sure to" {
  spacing = each(0.001, 0.02, 0.5)
  taken = Steps.covering(each(0.05, 0.9, 7.5, 60.0), 1.0 / (1.0 + spacing.exp()))
  var whole = grid_of(200, spacing, Payout { share: 1.0, floor: 1.0 })
  whole.step_back(Stencil.new(taken.weights), taken.pairs, 0, 199)
  for strength in [1.0 + 1e-9, 1.0001, 1.01, 2.0] {
    distance = distance_to_win(strength, 1.0, taken.spread(), spacing).ceil().to_int() else 0
    expect whole.value(100 - distance) < strength
    expect whole.value(100 + distance) < strength * whole.multiple(100 + distance)
  }
}
