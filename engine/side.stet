// The two ends of the grid, which mirror each other.

import ./line { Line }
import ./outline { Outline }
import ./payout { Payout }

// A floor wins below some fund, and a share of the fund wins above one.
pub table Side | outward: Int {
  low          | -1
  high         | 1
}

// The straight line that a payout follows on this side of its bend.
pub inline fn Side.line(self, payout: Payout) -> Line {
  match self {
    :low => payout.low_line()
    :high => payout.high_line()
  }
}

// The number that decides which of two payouts is worth more, far out on this side.
pub inline fn Side.strength(self, payout: Payout) -> F64 {
  match self {
    :low => payout.floor
    :high => payout.share
  }
}

// The strength of the best that a holder can expect by staying.
pub inline fn Side.best(self, outline: Outline) -> F64 {
  match self {
    :low => outline.floor
    :high => outline.share
  }
}

// Says whether a payout beats the best later one by more than the margin, far out on this side. If
// it doesn't, it can't beat staying anywhere.
pub inline fn Side.can_win(self, payout: Payout, staying: Outline, margin: F64) -> Bool {
  @strength(payout) > @best(staying) * (1.0 + margin)
}

// The outline, if the holder may choose the payout on this side alone.
pub inline fn Side.raised(self, outline: Outline, payout: Payout) -> Outline {
  both = outline.raised_to(payout)
  match self {
    :low => Outline { ..outline, floor: both.floor }
    :high => Outline { ..outline, share: both.share }
  }
}

pub inline fn Side.opposite(self) -> Side {
  if self is :low { :high } else { :low }
}

// An amount that's made of straight lines in the fund, which meet at its bends.
pub trait Bent {
  // Says whether a level is on that side of all of them.
  is_past_bends(self, side: Side, multiple: F64) -> Bool
}

pub Payout is Bent {
  inline fn is_past_bends(self, side: Side, multiple: F64) -> Bool {
    side.line(self).at(multiple) >= @amount(multiple)
  }
}

pub Outline is Bent {
  inline fn is_past_bends(self, side: Side, multiple: F64) -> Bool {
    outermost_line = match side {
      :low => @low_line().at(multiple)
      :high => @share * multiple
    }

    outermost_line >= @amount(multiple)
  }
}

// Returns the innermost level that passes the test, or the grid's outermost if none does. Each
// level beyond one that passes must pass too. It's quickest if the answer is near the guess.
pub inline fn Side.innermost(self, levels: Int, guess: Int, passes: fn(Int) -> Bool) -> Int {
  require 0 <= guess < levels

  // Strides double until they cross the answer, and then halve.
  start_passes = passes(guess)
  direction = if start_passes { -@outward } else { @outward }
  var near = guess, far = guess, stride = 1
  loop {
    // Each stride moves at least a level, and none leaves the grid.
    invariant 0 <= near < levels and stride >= 1
    decreases if direction > 0 { levels - near } else { near }

    far = (near + direction * stride).clamp(0, levels - 1)
    if far == near { return near }
    if passes(far) != start_passes { break }
    near = far
    stride *= 2
  }

  while (far - near).abs() > 1 {
    decreases (far - near).abs()

    middle = (near + far) / 2
    if passes(middle) == start_passes { near = middle } else { far = middle }
  }

  if start_passes { near } else { far }
}
