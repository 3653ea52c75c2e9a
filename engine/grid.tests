import random
import ./steps { Steps }

type Rows = Int where 4 <= it <= 21

fn Grid.all_values(self) -> List<F64> { List.filled_by(@levels(), level => @value(level)) }

// Jagged values, so that reading a wrong neighbor can't go unnoticed.
fn jagged_grid(rows: Rows, seed: u32) -> Grid {
  var grid = Grid.new(rows * lanes, 0.1), rng = random.new(seed)
  for edit row in grid.values {
    for lane in 0..lanes { row[lane] = rng.float() }
  }

  grid
}

fn plain_step(values: [F64], weights: Weights) -> List<F64> {
  var out = copy values
  for i in 1..values.size - 1 {
    out[i] = weights.down * values[i - 1] + weights.stay * values[i] + weights.up * values[i + 1]
  }

  out
}

test whole_rows {
  32          => 32
  33          => 40
  0xffff_ffff => 0x1_0000_0000
}

test "funds rise by the same ratio from level to level" (rows: Rows) {
  grid = Grid.new(rows * lanes, 0.1)
  expect grid.multiple(grid.center()) == 1.0
  for level in 1..grid.levels() {
    expect (grid.multiple(level) / grid.multiple(level - 1)).is_near(0.1.exp(), 1e-14)
  }
}

test "vector steps agree with plain ones" (rows: Rows, seed: u32, variance: u8, up: u8) {
  var grid = jagged_grid(rows, seed), plain = grid.all_values()
  steps = Steps.covering(F64(variance) / 40.0, F64(up) / 255.0)
  grid.step_back(steps.weights, steps.pairs)
  for _ in 0..steps.pairs {
    plain = plain_step(plain_step(plain, steps.weights), steps.weights)
  }

  for level, value in plain { expect (grid.value(level) - value).abs() <= 1e-14 }
}

test "steps in which the fund can't move change nothing" {
  var grid = jagged_grid(4, 1)
  grid.step_back(Steps.empty().weights, 3)
  expect grid.all_values() == jagged_grid(4, 1).all_values()
}

test "a value is raised to its payout, and never lowered" (rows: Rows, seed: u32) {
  var grid = jagged_grid(rows, seed)
  before = grid.all_values()
  grid.raise_to(Payout { share: 0.36, floor: 0.3 })
  for level, value in before {
    expect grid.value(level) == max(value, max(0.36 * grid.multiple(level), 0.3))
  }
}
