fn date(text: Str) -> Date { Date.parse(text) else panic("it's a valid date") }

// The bands' ends are in order, and today is 2027-01-07.
fn cut(ends: [Str], maturity: Str) -> List<Text> {
  market = Market { today: date("2027-01-07"), fund: 1.0, interest: 0.0, volatility: 0.1 }
  bands = ends.map(end => Band { end: date(end), q: 0.1, benefit: 1.0 })
  days = market.days_until(date(maturity))
  piece_ends(bands, mortality.band_ends(bands, market, days), market, days).map(piece => {
    end = market.today.plus_days(piece.day) else panic("it's a valid date")
    "{end} in {piece.band}"
  })
}

test "a band of a year or less stays whole" {
  expect cut([], "2030-01-01") == []
  expect cut(["2027-02-28", "2028-02-29", "2029-02-28"], "2029-02-28")
    == ["2027-02-28 in 0", "2028-02-29 in 1", "2029-02-28 in 2"]
}

test "a band that's a day longer than a year gets a piece of one day" {
  expect cut(["2028-01-08"], "2028-01-08") == ["2027-01-08 in 0", "2028-01-08 in 0"]
}

test "pieces end on their own band's day and month, and stop once they reach maturity" {
  expect cut(["2027-06-01", "9996-02-29"], "2029-03-01")
    == ["2027-06-01 in 0", "2028-02-29 in 1", "2029-02-28 in 1", "2030-02-28 in 1"]
}
