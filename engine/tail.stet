// Decides how far the window has to reach on one side. A level can be left out for two reasons.
//
// The value only departs from its outline where a payout has bent it, and a bend spreads as the
// fund does. So a level that's far from the last bend is still straight. On a date when this side's
// payout wins, the side is made straight again, and the spreading starts afresh.
//
// Also, a level only matters by its effect on the thresholds and on today's value, and that fades
// with distance in the same way. The two multiply, so the levels that count lie in an ellipse,
// which runs from the last bend to the outermost level that an answer will be read from.

import ./floats { larger, smaller }
import ./grid { Grid }
import ./outline { Outline }
import ./payout { Payout }
import ./scale { Scale, Time }
import ./side { Bent, Side }
import ./split { Split }
import ./stop { Stop }

// What's left out lies past this many standard deviations, and is smaller than the steps' rounding
// errors.
const deviations = 7.0

// While a bend has spread this little, it's enough to know that it moves at most a level a step.
const short_spread = 5.0

// A change of grid moves a bend by up to one of the coarser grid's levels. On that grid it counts
// for this much spread, which is ample, and means that no short spread includes one.
pub const regridding_spread = short_spread

pub type Tail {
  // At the time `since`, the value was straight from this level outward.
  pub readonly anchor: Int,
  since: Time,

  // This is worked out when it's first needed.
  target: Target? = none,

  // This level may be left as it is, for steps back to the time `edge_until`.
  edge: Int = 0,
  edge_until: Time = F64.infinity(),
}

// The tail next starts afresh at this time, or else it's today. Until then, no answer depends on a
// level beyond this one, other than through the steps.
type Target { level: F64, time: Time }

// Starts at a time when every value is on the grid's outline.
pub inline fn Tail.new(side: Side, grid: Grid, now: Time) -> Tail {
  Tail { anchor: grid.bend(side, grid.outline, grid.center()), since: now }
}

// This side's payout has won from that level outward.
pub inline fn Tail.restart(edit self, level: Int, now: Time) {
  self = Tail { anchor: level, since: now }
}

// Finds its levels on a grid that has replaced the last, and never moves one inward.
pub fn Tail.regrid(edit self, side: Side, from: Scale, to: Scale) {
  // This rounds down, so it takes another level to be sure of being no further in.
  anchor = to.place_of(F64(@anchor), from).to_int() else panic("it's a level of the grid")

  // A target allows one level for rounding a bend to the grid, and one for the neighbor that an
  // answer is read from. Those were the old grid's, which may be far smaller, so both are allowed
  // again.
  allowance = F64(2 * side.outward)
  self = Tail {
    anchor: (anchor + side.outward).clamp(0, to.levels - 1),
    since: @since,
    target: @target.map(it => Target { ..it, level: to.place_of(it.level, from) + allowance }),
  }
}

// How far a bend has spread from the anchor, once the steps have gone back to this time.
inline fn Tail.spread_by(self, time: Time, grid: Grid) -> F64 {
  grid.scale.spread_in(@since - time)
}

// A payout may have put a bend past the anchor.
pub inline fn Tail.follow_bend(edit self, side: Side, grid: Grid, amount: any Bent) {
  level = grid.past_bend(side, amount, @anchor)
  if level != @anchor {
    @anchor = level
    @edge_until = F64.infinity()
  }
}

// A run of steps that goes back between two times, and the stops that it hasn't reached yet.
pub data Run { from: Time, until: Time, stops: [Stop] }

// Returns a level that can be left as it is during the run. `margin` is what leaving has to win by.
pub inline fn Tail.edge_for(edit self, side: Side, grid: Grid, run: Run, margin: F64) -> Int {
  if run.until >= @edge_until { return @edge }
  next = run.stops[run.stops.size - 1]
  spread = @spread_by(next.time, grid)
  if spread <= short_spread and side.can_win(next.payout, grid.outline, margin) {
    return @level_at(side, grid, steps_within(spread))
  }

  @plan_edge(side, grid, run, margin)
  @edge
}

// Each step counts for at least a third.
inline fn steps_within(spread: F64) -> F64 { 3.0 * spread }

// Returns a level that's more than `distance` beyond the anchor, or else the grid's outermost.
inline fn Tail.level_at(self, side: Side, grid: Grid, distance: F64) -> Int {
  levels = distance.to_int() else panic("a spread is under 2^57")
  (@anchor + side.outward * (levels + 1)).clamp(0, grid.levels() - 1)
}

// Chooses an edge that lasts for the run, and for long enough that the window seldom has to move.
// Daily dates seldom need this, and are slower if it's inline.
fn Tail.plan_edge(edit self, side: Side, grid: Grid, run: Run, margin: F64) {
  target = @target else @find_target(side, grid, run.stops, margin)
  @target = target
  offset = F64(side.outward) * (target.level - F64(@anchor))
  whole = @spread_by(target.time, grid)
  if whole <= F64(grid.levels()) / 2.0 {
    // One edge will do. The way out to it from the anchor, and back to the target, is long enough.
    furthest = deviations * whole.sqrt()
    @edge = @level_at(side, grid, smaller(0.5 * (offset + furthest) + 1.0, furthest))
    @edge_until = target.time
    return
  }

  // Take the ellipse where it's widest between the start of the run and the end of this edge's use.
  least_use = grid.scale.time_for(F64(grid.levels()) / 8.0)
  @edge_until = larger(smaller(run.until, run.from - least_use), target.time)
  first = larger(@spread_by(run.from, grid), 0.0)
  last = @spread_by(@edge_until, grid)
  widest = 0.5 * whole * (1.0 + offset / (offset * offset + deviations * deviations * whole).sqrt())
  at = smaller(larger(widest, first), last)
  ellipse = offset * (at / whole) + deviations * (at * (1.0 - at / whole)).sqrt()
  @edge = @level_at(side, grid, smaller(ellipse + 1.0, deviations * last.sqrt()))
}

// Looks ahead through the stops, from the last to the first, until this side's payout can win.
inline fn Tail.find_target(self, side: Side, grid: Grid, stops: [Stop], margin: F64) -> Target {
  other = side.opposite()
  var preview = Preview { outline: grid.outline, anchor: @anchor }, last_read = grid.center()
  for stop in reverse stops {
    // The other side's payout may move the bend, and its threshold lies inside that.
    staying = preview.outline
    moved = other.raised(staying, stop.payout)
    if side.can_win(stop.payout, staying, margin) {
      spread = @spread_by(stop.time, grid)
      distance = if side is :low and moved.low_line().slope > 0.0 {
        // A floor may first beat a slope anywhere, so all that isn't straight has to be stepped.
        deviations * spread.sqrt()
      } else {
        weaker = side.best(staying) * (1.0 + margin)
        distance_to_win(side.strength(stop.payout), weaker, spread, grid.scale.spacing)
      }

      bend = F64(grid.past_bend(side, moved, preview.anchor))
      return Target { level: bend + F64(side.outward) * (distance + 1.0), time: stop.time }
    }

    if other.strength(stop.payout) > other.best(staying) {
      last_read = grid.past_bend(side, moved, last_read)
    }

    preview.pay_off(side, grid, stop.payout, stop.lapses)
    preview.outline = preview.outline.raised_to(stop.payout)
    preview.pay_off(side, grid, stop.death_payout, stop.deaths)
  }

  // Today's delta is read from the levels beside the center.
  Target { level: F64(last_read + side.outward), time: 0.0 }
}

// What the grid's outline will be at some stop. It has to change just as the sweep changes that.
// Any bend that it no longer shows is inside the anchor.
type Preview { outline: Outline, anchor: Int }

inline fn Preview.pay_off(edit self, side: Side, grid: Grid, payout: Payout, split: Split) {
  if split.paid == 0.0 { return }
  @anchor = grid.past_bend(side, payout, grid.past_bend(side, @outline, @anchor))
  @outline = @outline.blended_with(payout, split)
}

// Returns how many levels beyond the bend a payout of some strength is sure to beat staying, if the
// best later one is `weaker`, and the bend has spread that far.
//
// At k standard deviations from a bend, for a k of 1 or more, a value exceeds the best payout by a
// share of less than `deviation / 2 * e^(-k^2 / 2)`, where `deviation` is the fund's logarithm's.
inline fn distance_to_win(strength: F64, weaker: F64, spread: F64, spacing: F64) -> F64 {
  levels = spread.sqrt()
  k_squared = 2.0 * ln_or_more(0.5 * spacing * levels * (weaker / (strength - weaker)))
  levels * smaller(larger(k_squared, 1.0).sqrt(), deviations)
}

const ln_2 = 2.0.ln()

// A float's bits are nearly its logarithm. For a normal one, this is too high by less than 0.07.
inline fn ln_or_more(x: F64) -> F64 {
  (F64(Int(x.bits() >> 32)) * (1.0 / 1_048_576.0) - 1023.0 + 0.09) * ln_2
}
