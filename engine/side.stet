// The two ends of the grid, which mirror each other.

import ./line { Line }
import ./outline { Outline }
import ./payout { Payout }

// A floor wins below some fund, and a share of the fund wins above one.
pub table Side | outward: Int {
  low          | -1
  high         | 1
}

// The part of a payout that wins on this side.
pub inline fn Side.part(self, payout: Payout) -> Payout {
  match self {
    :low => Payout { ..payout, share: 0.0 }
    :high => Payout { ..payout, floor: 0.0 }
  }
}

// The same part, as a straight line. Taking off a fixed charge leaves rounding errors in proportion
// to the charge, however little remains, so the margin is taken of that too.
pub inline fn Side.line(self, payout: Payout, margin: F64) -> Line {
  match self {
    :low => Line { base: payout.floor, slope: 0.0 }
    :high => Line { base: -payout.fixed_charge * (1.0 + margin), slope: payout.share }
  }
}

pub inline fn Side.strength(self, payout: Payout) -> F64 {
  match self {
    :low => payout.floor
    :high => payout.share
  }
}

// Says whether a payout beats the best later one by more than the margin, far out on this side. If
// it doesn't, it can't beat staying anywhere.
pub inline fn Side.can_win(self, payout: Payout, best: Payout, margin: F64) -> Bool {
  @strength(payout) > @strength(best) * (1.0 + margin)
}

pub inline fn Side.opposite(self) -> Side {
  if self is :low { :high } else { :low }
}

// Says whether a level is on this side of all of an outline's bends.
pub inline fn Side.is_past_bend(self, outline: Outline, multiple: F64) -> Bool {
  outermost_line = match self {
    :low => outline.low_line().at(multiple)
    :high => outline.best.share * multiple
  }

  outermost_line >= outline.amount(multiple)
}

// Returns the innermost level that passes the test, or the grid's outermost if none does. Each
// level beyond one that passes must pass too. It's quickest if the answer is near the guess.
pub inline fn Side.innermost(self, levels: Int, guess: Int, passes: fn(Int) -> Bool) -> Int {
  require 0 <= guess < levels

  // Strides double until they cross the answer, and then halve.
  start_passes = passes(guess)
  direction = if start_passes { -@outward } else { @outward }
  var near = guess, far = guess, stride = 1
  loop {
    invariant 0 <= near < levels and stride >= 1
    decreases if direction > 0 { levels - near } else { near }

    far = (near + direction * stride).clamp(0, levels - 1)
    if far == near { return near }
    if passes(far) != start_passes { break }
    near = far
    stride *= 2
  }

  while (far - near).abs() > 1 {
    decreases (far - near).abs()

    middle = (near + far) / 2
    if passes(middle) == start_passes { near = middle } else { far = middle }
  }

  if start_passes { near } else { far }
}
