test "each day agrees with the exponential, in any order" (rate: i8, moves: List<i8>) {
  var growth = Growth.new(F64(rate) / 500.0), days = 0
  expect growth.after(0) == 1.0
  for move in moves {
    days = (days + move).abs()
    exact = (F64(rate) / 500.0 * years(days)).exp()
    expect growth.after(days).is_near(exact, 1e-15 * exact * (1.0 + exact.ln().abs()))
  }
}
