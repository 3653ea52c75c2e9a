// What a caller supplies, and the checks on it. Rates are yearly and continuously compounded, so
// 0.03 is 3% a year. All amounts are in one currency.

import time { Date }
import ./floats { larger }
import ./grid
import ./payout { Payout }

// At maturity, a policy pays its fund or its guarantee, whichever is more.
pub data Policy {
  guarantee: F64,
  maturity: Date,
  fee: F64,  // All of the fees together, as the rate at which they're taken from the fund.
  cash_outs: List<CashOut> = [],  // In any order. Those that have already passed play no part.
  mortality: List<Band> = [],  // Likewise. With no bands, nobody dies.
}

// A date on which the holder may leave, and be paid the fund less its charges, or a floor if that's
// more.
pub data CashOut {
  date: Date,
  charge: F64 = 0.0,        // A share of the whole fund, from 0 to 1.
  fixed_charge: F64 = 0.0,  // In money.
  floor: F64 = 0.0,

  // This share of the holders still in force, from 0 to 1, leaves on the date even at a loss.
  lapse: F64 = 0.0,
}

// What leaving on this date pays, if the fund then stands at `fund`.
pub fn CashOut.amount(self, fund: F64) -> F64 {
  // It's the fund after its charges, or the whole floor, and neither is more.
  spec net = (1.0 - @charge) * fund - @fixed_charge
  claim if @floor >= 0.0 {
    (result == net or result == @floor) and not result < net and result >= @floor
  }

  // A holder never owes anything.
  claim if @floor >= 0.0 { result >= 0.0 }

  larger((1.0 - @charge) * fund - @fixed_charge, @floor)
}

pub proof fn a_higher_fixed_charge_never_pays_more(terms: CashOut, higher: F64, fund: F64) {
  require terms.floor >= 0.0, 0.0 <= terms.fixed_charge <= higher

  claim CashOut { ..terms, fixed_charge: higher }.amount(fund) <= terms.amount(fund)
}

// The terms must have passed `check_terms`.
pub fn payout_of(cash_out: CashOut) -> Payout {
  Payout {
    share: 1.0 - cash_out.charge,
    fixed_charge: cash_out.fixed_charge,
    floor: cash_out.floor,
  }
}

// One band of a mortality table. It starts where the one before it ends, and the first reaches back
// to today. One of more than a year is valued in yearly pieces, counted back from its end.
pub data Band {
  end: Date,
  q: F64,        // The chance of dying within a year, from 0 to 1.
  benefit: F64,  // A death pays this, or the fund if that's more.
}

// How things stand on the date of the valuation.
pub data Market { today: Date, fund: F64, interest: F64, volatility: F64 }

pub data Options {
  // The number of fund levels, which is rounded up to a multiple of 8. Doubling it makes the error
  // up to 4 times smaller, and takes up to 8 times as long. It has no upper limit, so a huge one
  // can take days or exhaust memory.
  levels: u32 = 1024,

  // However calm the fund is, boundaries are sought at least this many times above and below its
  // expected value.
  span: F64 = 1.5,
}

// In a narrower grid, rounding could swamp the differences between neighboring levels.
const min_span = 1.01

pub type Problem =
  | bad_guarantee
  | bad_fee
  | bad_fund
  | bad_interest
  | bad_volatility
  | already_matured
  | bad_charge(Date)
  | bad_floor(Date)
  | after_maturity(Date)
  | repeated_date(Date)
  | too_few_levels
  | bad_span
  | out_of_range
  | bad_lapse(Date)
  | bad_q(Date)
  | bad_benefit(Date)
  | repeated_band(Date)
  | short_table(Date)
  | bad_fixed_charge(Date)

Problem is Shown {
  fn text(self) -> Text {
    match self {
      :bad_guarantee => "the guarantee must be a finite number, 0 or more"
      :bad_fee => "the fee must be a finite number, 0 or more"
      :bad_fund => "the fund must be a finite number above 0"
      :bad_interest => "the interest rate must be a finite number"
      :bad_volatility => "the volatility must be a finite number, 0 or more"
      :already_matured => "the policy matured before the date of the valuation"
      :bad_charge(date) => "the charge for cashing out on {date} must be from 0 to 1"
      :bad_floor(date) => "the floor for cashing out on {date} must be a finite number, 0 or more"
      :after_maturity(date) => "the cash-out date {date} is after the policy matures"
      :repeated_date(date) => "the cash-out date {date} is listed more than once"
      :too_few_levels => "the grid must have at least {grid.min_levels} levels"
      :bad_span => "the span must be a finite number, {min_span} or more"
      :out_of_range => "these terms could lead to amounts that a 64-bit float can't hold"
      :bad_lapse(date) => "the lapse share on {date} must be from 0 to 1"
      :bad_q(date) => "the chance of death q in the band to {date} must be from 0 to 1"
      :bad_benefit(date) => "the benefit in the band to {date} must be a finite number, 0 or more"
      :repeated_band(date) => "more than one mortality band ends on {date}"
      :short_table(date) => "the last mortality band ends on {date}, before the policy matures"
      :bad_fixed_charge(date) => "the fixed charge on {date} must be a finite number, 0 or more"
    }
  }
}

// The ranges that NOTES.md gives.
pub spec fn are_valid(policy: Policy, market: Market, options: Options) -> Bool {
  infinity = F64.infinity()
  0.0 <= policy.guarantee < infinity
    and 0.0 <= policy.fee < infinity
    and 0.0 < market.fund < infinity
    and -infinity < market.interest < infinity
    and 0.0 <= market.volatility < infinity
    and market.days_until(policy.maturity) >= 0
    and options.levels >= 32
    and 1.01 <= options.span < infinity
    and (every band in policy.mortality { 0.0 <= band.q <= 1.0 and 0.0 <= band.benefit < infinity })
    and every cash_out in policy.cash_outs {
      0.0 <= cash_out.charge <= 1.0
        and 0.0 <= cash_out.fixed_charge < infinity
        and 0.0 <= cash_out.floor < infinity
        and 0.0 <= cash_out.lapse <= 1.0
    }
}

pub fn check_terms(policy: Policy, market: Market, options: Options) fails Problem {
  claim succeeds == are_valid(policy, market, options)

  if not is_at_least(policy.guarantee, 0.0) { fail :bad_guarantee }
  if not is_at_least(policy.fee, 0.0) { fail :bad_fee }
  if not (market.fund.is_finite() and market.fund > 0.0) { fail :bad_fund }
  if not market.interest.is_finite() { fail :bad_interest }
  if not is_at_least(market.volatility, 0.0) { fail :bad_volatility }
  if market.days_until(policy.maturity) < 0 { fail :already_matured }
  if options.levels < grid.min_levels { fail :too_few_levels }
  if not is_at_least(options.span, min_span) { fail :bad_span }
  for CashOut { date, charge, fixed_charge, floor, lapse } in policy.cash_outs {
    if not 0.0 <= charge <= 1.0 { fail :bad_charge(date) }
    if not is_at_least(fixed_charge, 0.0) { fail :bad_fixed_charge(date) }
    if not is_at_least(floor, 0.0) { fail :bad_floor(date) }
    if not 0.0 <= lapse <= 1.0 { fail :bad_lapse(date) }
  }

  for Band { end, q, benefit } in policy.mortality {
    if not 0.0 <= q <= 1.0 { fail :bad_q(end) }
    if not is_at_least(benefit, 0.0) { fail :bad_benefit(end) }
  }
}

fn is_at_least(number: F64, least: F64) -> Bool { least <= number < F64.infinity() }

pub fn Market.days_until(self, date: Date) -> Int {
  claim result == time.epoch_day(date) - time.epoch_day(@today)

  Int(date.day_number()) - Int(@today.day_number())
}

// The day count is Actual/365 Fixed.
pub fn years(days: Int) -> F64 { F64(days) / 365.0 }
