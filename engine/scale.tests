const uncut = Scale.uncut(1024, 0.01, 300, 1000.0)

test "a finer grid covers the same funds with more levels" {
  finer = uncut.at(4)
  expect (finer.levels, finer.spacing, finer.reach, finer.variance)
    == (4096, 0.0025, 1200, 16_000.0)
  expect finer.place_of(512.0, uncut) == 2048.0 and uncut.place_of(2049.0, finer) == 512.25
  expect finer.spread_in(3.0) == 48.0 and finer.time_for(48.0) == 3.0
}

test "a scale is the same to the last digit, whichever grid it's reached from" {
  (from, to) = (2.pow(each(0..=7)), 2.pow(each(0..=7)))
  expect uncut.at(from).at(to) == uncut.at(to)
}
