// Puts what's paid on some day into the grid's terms.

import ./mortality { Deaths }
import ./payout { Payout }
import ./scale { Fineness, Time }
import ./split { Split }

// What's paid on some day, in that day's money.
pub data Due {
  // What a living holder may take. That's the cash-out amount, or at the last stop, the payment at
  // maturity. It's none on a day that only ends a piece of a band.
  offer: Payout?,

  lapses: Split,
  deaths: Deaths,  // Since the stop before.
}

pub inline fn Due.offered(self) -> Payout { @offer else Payout { share: 0.0, floor: 0.0 } }

// Where a stop comes in the sweep. `day` is counted from today.
pub data When { day: Int, time: Time, fineness: Fineness }

// How a stop was worked out. Only proofs need this.
pub data Basis {
  day: Int,  // Days from today.
  has_offer: Bool,
  offered: Payout,  // In that day's money.
  expected: F64,    // The fund that's expected on that day, in today's money.
  discount: F64,    // What 1 on that day is worth today.
}

// A day on which the policy may end. Its payout is in the grid's terms: today's money, for a
// level's multiple in place of its fund.
pub type Stop {
  pub readonly payout: Payout,
  pub readonly lapses: Split,  // Those who have to take the payout.
  pub readonly death_payout: Payout,
  pub readonly deaths: Split,
  pub readonly center_fund: F64,
  pub readonly time: Time,
  pub readonly fineness: Fineness,  // Of the grid on which it's paid.
  pub readonly basis: ProofOnly<Basis>,
}
  // Up to rounding, a level's payout is what's offered for its fund, discounted to today.
  claim every multiple: F64 {
    if is_ordinary(@basis, multiple) {
      is_close(
        @payout.amount(multiple),
        @basis.discount * @basis.offered.amount(@center_fund * multiple),
        @payout.fixed_charge,
      )
    }
  }

// A death is paid the whole fund or the benefit, with no charge, in today's money.
pub spec fn Stop.pays(self, deaths: Deaths) -> Bool {
  identical(@deaths, deaths.split)
    and identical(@death_payout.share, @basis.expected)
    and @death_payout.fixed_charge == 0.0
    and identical(@death_payout.floor, deaths.benefit * @basis.discount)
}

// The prover only follows rounding for numbers of a moderate size.
spec fn is_ordinary(basis: Basis, multiple: F64) -> Bool {
  basis.offered.share <= 1.0
    and basis.offered.fixed_charge <= 1e18
    and basis.offered.floor <= 1e18
    and 1e-10 <= basis.expected <= 1e18
    and 1e-10 <= basis.discount <= 1e10
    and 1e-10 <= multiple <= 1e10
}

// Rounding errors are in proportion to the amount before a fixed charge is taken off.
spec fn is_close(a: F64, b: F64, charged: F64) -> Bool {
  (a - b).abs() <= 1e-14 * (a + charged) + 1e-30
}

pub inline fn Stop.new(when: When, due: Due, expected: F64, discount: F64) -> Stop {
  claim identical(result.basis, Basis {
    day: when.day,
    has_offer: due.offer is not none,
    offered: due.offered(),
    expected,
    discount,
  })

  claim identical(result.lapses, due.lapses) and result.pays(due.deaths)

  // Where there's nothing to discount, the payout at the center is exact.
  claim if discount == 1.0 { result.payout.amount(1.0) == due.offered().amount(expected) }

  When { day, time, fineness } = when
  Due { offer, lapses, deaths } = due
  offered = due.offered()
  prove identical(offered.share * expected * 1.0, offered.share * expected)
  prove if discount == 1.0 { identical(discount, 1.0) }
  prove identical(offered.fixed_charge * 1.0, offered.fixed_charge)
  prove identical(offered.floor * 1.0, offered.floor)
  Stop {
    payout: Payout {
      share: offered.share * expected,
      fixed_charge: offered.fixed_charge * discount,
      floor: offered.floor * discount,
    },
    lapses,
    death_payout: Payout { share: expected, floor: deaths.benefit * discount },
    deaths: deaths.split,
    center_fund: expected / discount,
    time,
    fineness,
    basis: proof_only(Basis { day, has_offer: offer is not none, offered, expected, discount }),
  }
}
