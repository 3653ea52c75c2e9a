// A day's variance is a quarter of a level's square, and the default grid asks for 32.
fn for_dates(days: [Int], variance: F64 = 1000.0, spacing: F64 = 0.01) -> List<Int> {
  periods = List.filled_by(days.size + 1, i => Period {
    start: if i == 0 { 0 } else { i32(days[i - 1]) },
    end: i32(days.get(i) else 4000),
    cash_out: if i == 0 { none } else { i - 1 },
  })

  of_periods(periods, Scale.uncut(1024, spacing, 256, variance), 4000).map(it => Int(it))
}

test "the grid is only finer on the way from today to a close date" {
  expect for_dates([]) == [1]
  expect for_dates([0, 128]) == [1, 1, 1]
  expect for_dates([127]) == [2, 1]
  expect for_dates([0, 1, 2, 31, 500]) == [1, 16, 8, 4, 1, 1]
}

test "the grid is only finer on the way from a cash-out date to a close maturity" {
  expect for_dates([3872, 4000]) == [1, 1, 1]
  expect for_dates([3873]) == [1, 2]
  expect for_dates([1, 3500, 3969, 3999, 4000]) == [16, 1, 1, 4, 16, 16]
}

test "a very calm fund gets less away from the ends, and a still one gets none" {
  expect for_dates([1, 2, 3, 4], 1e-9) == [128, 64, 32, 64, 128]
  expect for_dates([1], 0.0) == [1, 1]
}

test "levels are never cut too close together, or if they're very far apart" {
  expect for_dates([1], spacing: 2e-5) == [4, 1]
  expect for_dates([1], spacing: 1.1) == [1, 1]
}
