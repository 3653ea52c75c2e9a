// What the engine's tests share.

import ./grid { Grid }
import ./payout { Payout }
import ./scale { Scale }

// An uncut grid, for a test that takes its own steps and chooses its own reach.
pub fn grid_of(levels: Size, spacing: F64, payout: Payout) -> Grid {
  Grid.new(Scale.uncut(levels, spacing, 0, 0.0), payout)
}
