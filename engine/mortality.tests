import time { Date }

fn day(days: Int) -> Date {
  Date.of(2028, 2, 10)?.plus_days(days) else panic("it's a valid date")
}

fn ends_for(days: [Int], to_maturity: Int = 40) -> List<(Int, Int)> {
  bands = days.map(n => Band { end: day(n), q: 0.1, benefit: 1.0 })
  market = Market { today: day(0), fund: 1.0, interest: 0.0, volatility: 0.1 }
  band_ends(bands, market, to_maturity).map(end => (end.day, Int(end.band)))
}

test "the bands that end after today are put in order" {
  expect ends_for([]) == []
  expect ends_for([50, 0, 1, -3, 40]) == [(1, 2), (40, 4), (50, 0)]
}

test "two bands may only share an end that isn't after today" {
  twice = each(1, 40, 90)
  expect ends_for([twice, 50, twice]) fails :repeated_band(_)
  expect ends_for([0, -1, 40, -1, 0]) == [(40, 2)]
}

test "a table has to reach maturity, even if all of its bands have ended" {
  expect ends_for([39, 5]) fails :short_table(Date { year: 2028, month: 3, day: 20 })
  expect ends_for([-9, 0]) fails :short_table(Date { year: 2028, month: 2, day: 10 })
  expect ends_for([-9, 0], to_maturity: 0) == []
}
