import random
import ./steps { Steps, Weights }

type Count = Int where 4 <= it <= 21

fn Rows.all_values(self) -> List<F64> { List.filled_by(@levels(), level => @value(level)) }

// Jagged numbers, so that reading a wrong neighbor can't go unnoticed.
fn jagged(count: Count, seed: Int) -> List<F64> {
  var rng = random.new(seed)
  List.filled_by(count * lanes, _ => rng.float())
}

fn jagged_rows(count: Count, seed: Int) -> Rows {
  Rows.new(jagged(count, seed), jagged(count, seed + 1), count * lanes)
}

fn plain_step(values: [F64], weights: Weights) -> List<F64> {
  var out = copy values
  for i in 1..values.size - 1 {
    out[i] = weights.down * values[i - 1] + weights.stay * values[i] + weights.up * values[i + 1]
  }

  out
}

test "values come back in the order that they were laid out" (before: Count, count: Count) {
  var rows = jagged_rows(before, 1), written = List.filled(count * lanes, 0.0)
  values = jagged(count, 7)
  rows.lay_out(values, jagged(count, 8))
  rows.write_values(edit written)
  expect rows.all_values() == values and written == values
}

test "vector steps agree with plain ones" (count: Count, seed: u32, variance: u8, up: u8) {
  var rows = jagged_rows(count, seed), plain = rows.all_values()
  steps = Steps.covering(F64(variance) / 40.0, F64(up) / 255.0)
  rows.step_back(Stencil.new(steps.weights), steps.pairs)
  for _ in 0..2 * steps.pairs { plain = plain_step(plain, steps.weights) }

  for level, value in plain { expect (rows.value(level) - value).abs() <= 1e-14 }
}

test "the longest run agrees with plain steps, even when values grow the most" {
  var rows = jagged_rows(each(4, 7), 1), plain = rows.all_values()
  steps = Steps.covering(F64(max_run), each(0.0, 0.5, 1.0))
  rows.step_back(Stencil.new(steps.weights), max_run)
  for _ in 0..2 * max_run { plain = plain_step(plain, steps.weights) }

  for level, value in plain { expect (rows.value(level) - value).abs() <= 1e-14 }
}

test "steps in which the fund can't move change nothing" {
  var rows = jagged_rows(4, 1)
  rows.step_back(Stencil.new(Steps.empty().weights), 3)
  expect rows.all_values() == jagged(4, 1)
}

test "a value is raised to its payout, and never lowered" (count: Count, seed: u32) {
  var rows = jagged_rows(count, seed)
  multiples = jagged(count, Int(seed) + 1)
  rows.raise_to(Payout { share: 0.9, floor: 0.3 })
  for level, value in jagged(count, seed) {
    expect rows.value(level) == max(value, max(0.9 * multiples[level], 0.3))
  }
}

test "the first and last levels that a line beats are found" (count: Count, seed: u32, base: u8) {
  values = jagged(count, seed)
  multiples = jagged(count, Int(seed) + 1)
  line = Line { base: -F64(base) / 255.0, slope: 0.9 }
  wins = List.filled_by(values.size, i => line.at(multiples[i]) > values[i] * 1.25)
  found = jagged_rows(count, seed).beaten_by(line, 0.25)
  expect found.map(it => it.0) == wins.find(true) and found.map(it => it.1) == wins.find_last(true)
}
