import time { Date }

type Day = Int where -5 <= it <= 40

fn day(days: Int) -> Date {
  Date.of(2028, 2, 10)?.plus_days(days) else panic("it's a valid date")
}

// The policy matures after 40 days, with a variance of 2.5 for each.
fn steps_in(period: Period) -> Steps { steps_for(period.end - period.start, 40, 100.0, 0.5) }

fn periods_for(days: [Int]) -> List<Period> {
  cash_outs = days.map(n => CashOut { date: day(n) })
  policy = Policy { guarantee: 1.0, maturity: day(40), fee: 0.0, cash_outs }
  market = Market { today: day(0), fund: 1.0, interest: 0.0, volatility: 0.1 }
  cut_at_cash_outs(policy, market, 40)
}

fn outline(days: [Int]) -> List<(Int, Int, Int)> {
  periods_for(days).map(period => (Int(period.start), Int(period.end), steps_in(period).pairs))
}

test "periods end on the dates, whatever order those come in" {
  expect outline([]) == [(0, 40, 100)]
  expect outline([30, -3, 10, 11]) == [(0, 10, 25), (10, 11, 3), (11, 30, 48), (30, 40, 25)]
}

test "leaving today or at maturity takes no steps of its own" {
  expect outline([0, 40]) == [(0, 0, 0), (0, 40, 100), (40, 40, 0)]
}

test "a date that's listed twice is refused" {
  expect periods_for([0, 0]) fails :repeated_date(Date { year: 2028, month: 2, day: 10 })
  expect periods_for([7, 20, 7]) fails :repeated_date(Date { year: 2028, month: 2, day: 17 })
}

test "a date that has passed may be listed twice" { expect outline([-1, 10, -1]) == outline([10]) }

test "the steps before each date add up to its share of the variance" (days: List<Day>) {
  distinct = Set.of(days.map(n => Int(n))).keys()
  var covered = 0.0, reached = List<Int>()
  for period in periods_for(distinct) {
    if period.cash_out is some(position) {
      expect distinct[position] == period.start
      expect covered.is_near(2.5 * F64(period.start), 1e-11)
      reached.push(period.start)
    }

    Steps { pairs, weights } = steps_in(period)
    covered += 2.0 * F64(pairs) * (weights.down + weights.up)
  }

  expect covered.is_near(100.0, 1e-11)
  expect reached == distinct.filter(n => n >= 0).sorted()
}

fn cut(dates: [Int], ends: [Int]) -> List<(Int, Int, Size?, Size?)> {
  bands = List.filled_by(ends.size, i => BandEnd { day: ends[i], band: i })
  cut_at_bands(periods_for(dates), bands, proof_only(40))
    .map(it => (Int(it.start), Int(it.end), it.cash_out, it.band))
}

test "a band's end makes one cut, unless there's one already or it isn't before maturity" {
  expect cut([], [each(40, 41), 90]) == [(0, 40, none, 0)]
  expect cut([10], []) == [(0, 10, none, none), (10, 40, 0, none)]
  expect cut([10, 30], [3, 4, 10, 50])
    == [(0, 3, none, 0), (3, 4, none, 1), (4, 10, none, 2), (10, 30, 0, 3), (30, 40, 1, 3)]
  expect cut([0, 40], [1, 40]) == [(0, 0, none, 0), (0, 1, 0, 0), (1, 40, none, 1), (40, 40, 1, 1)]
}
