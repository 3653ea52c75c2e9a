import time { Date }

type Day = Int where -5 <= it <= 40

fn day(days: Int) -> Date {
  Date.of(2028, 2, 10)?.plus_days(days) else panic("it's a valid date")
}

// The policy matures after 40 days, with a variance of 2.5 for each.
fn steps_in(period: Period) -> Steps { steps_for(period.end - period.start, 40, 100.0, 0.5) }

fn plan_for(days: [Int]) -> List<Period> {
  cash_outs = days.map(n => CashOut { date: day(n) })
  policy = Policy { guarantee: 1.0, maturity: day(40), fee: 0.0, cash_outs }
  plan(policy, Market { today: day(0), fund: 1.0, interest: 0.0, volatility: 0.1 })
}

fn outline(days: [Int]) -> List<(Int, Int, Int)> {
  plan_for(days).map(period => (Int(period.start), Int(period.end), steps_in(period).pairs))
}

test "periods end on the dates, whatever order those come in" {
  expect outline([]) == [(0, 40, 100)]
  expect outline([30, -3, 10, 11]) == [(0, 10, 25), (10, 11, 3), (11, 30, 48), (30, 40, 25)]
}

test "leaving today or at maturity takes no steps of its own" {
  expect outline([0, 40]) == [(0, 0, 0), (0, 40, 100), (40, 40, 0)]
}

test "a date that's listed twice is refused" {
  expect plan_for([0, 0]) fails :repeated_date(Date { year: 2028, month: 2, day: 10 })
  expect plan_for([7, 20, 7]) fails :repeated_date(Date { year: 2028, month: 2, day: 17 })
}

test "a date that has passed may be listed twice" { expect outline([-1, 10, -1]) == outline([10]) }

test "the steps before each date add up to its share of the variance" (days: List<Day>) {
  distinct = Set.of(days.map(n => Int(n))).keys()
  var covered = 0.0, reached = List<Int>()
  for period in plan_for(distinct) {
    if period.cash_out is some(position) {
      expect distinct[position] == period.start
      expect covered.is_near(2.5 * F64(period.start), 1e-11)
      reached.push(period.start)
    }

    Steps { pairs, weights } = steps_in(period)
    covered += 2.0 * F64(pairs) * (weights.down + weights.up)
  }

  expect covered.is_near(100.0, 1e-11)
  expect reached == distinct.filter(n => n >= 0).sorted()
}
