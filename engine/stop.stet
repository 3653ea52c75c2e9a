// Puts what's paid on some day into the grid's terms.

import ./mortality { Deaths }
import ./payout { Payout }
import ./scale { Fineness, Time }
import ./split { Split }

// What's paid on some day, in that day's money.
pub data Due {
  leaving: Payout?,  // It's none on a day that only ends a band.
  lapses: Split,
  deaths: Deaths,  // Since the stop before.
}

pub inline fn Due.paid(self) -> Payout { @leaving else Payout { share: 0.0, floor: 0.0 } }

// Where a stop comes in the sweep. `day` is counted from today.
pub data When { day: Int, time: Time, fineness: Fineness }

// How a stop was worked out. Only proofs need this.
pub data Basis {
  day: Int,  // Days from today.
  may_leave: Bool,
  paid: Payout,   // What leaving pays, in that day's money.
  expected: F64,  // The fund that's expected on that day, in today's money.
  discount: F64,  // What 1 on that day is worth today.
}

// A day on which the policy may end. Its payout is in the grid's terms: today's money, for a
// level's multiple in place of its fund.
pub type Stop {
  pub readonly payout: Payout,
  pub readonly lapses: Split,  // Those who have to take the payout.
  pub readonly death_payout: Payout,
  pub readonly deaths: Split,
  pub readonly center_fund: F64,
  pub readonly time: Time,
  pub readonly fineness: Fineness,  // Of the grid on which it's paid.
  pub readonly basis: ProofOnly<Basis>,
}
  // Up to rounding, a level's payout is what leaving pays for its fund, discounted to today.
  claim every multiple: F64 {
    if is_ordinary(@basis, multiple) {
      is_close(
        @payout.amount(multiple),
        @basis.discount * @basis.paid.amount(@center_fund * multiple),
        @payout.fixed_charge,
      )
    }
  }

// A death is paid the whole fund or the benefit, with no charge, in today's money.
pub spec fn Stop.pays(self, deaths: Deaths) -> Bool {
  identical(@deaths, deaths.split)
    and identical(@death_payout.share, @basis.expected)
    and @death_payout.fixed_charge == 0.0
    and identical(@death_payout.floor, deaths.benefit * @basis.discount)
}

// The prover only follows rounding for numbers of a moderate size.
spec fn is_ordinary(basis: Basis, multiple: F64) -> Bool {
  basis.paid.share <= 1.0
    and basis.paid.fixed_charge <= 1e18
    and basis.paid.floor <= 1e18
    and 1e-10 <= basis.expected <= 1e18
    and 1e-10 <= basis.discount <= 1e10
    and 1e-10 <= multiple <= 1e10
}

// Rounding errors are in proportion to the amount before a fixed charge is taken off.
spec fn is_close(a: F64, b: F64, charged: F64) -> Bool {
  (a - b).abs() <= 1e-14 * (a + charged) + 1e-30
}

pub inline fn Stop.new(when: When, due: Due, expected: F64, discount: F64) -> Stop {
  claim identical(result.basis, Basis {
    day: when.day,
    may_leave: due.leaving is not none,
    paid: due.paid(),
    expected,
    discount,
  })

  claim identical(result.lapses, due.lapses) and result.pays(due.deaths)

  // Where there's nothing to discount, the payout at the center is exact.
  claim if discount == 1.0 { result.payout.amount(1.0) == due.paid().amount(expected) }

  When { day, time, fineness } = when
  Due { leaving, lapses, deaths } = due
  paid = due.paid()
  prove identical(paid.share * expected * 1.0, paid.share * expected)
  prove if discount == 1.0 { identical(discount, 1.0) }
  prove identical(paid.fixed_charge * 1.0, paid.fixed_charge)
  prove identical(paid.floor * 1.0, paid.floor)
  Stop {
    payout: Payout {
      share: paid.share * expected,
      fixed_charge: paid.fixed_charge * discount,
      floor: paid.floor * discount,
    },
    lapses,
    death_payout: Payout { share: expected, floor: deaths.benefit * discount },
    deaths: deaths.split,
    center_fund: expected / discount,
    time,
    fineness,
    basis: proof_only(Basis { day, may_leave: leaving is not none, paid, expected, discount }),
  }
}
