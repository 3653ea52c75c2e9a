import ./samples { grid_of }
import ./steps { Steps }

type Count = Int where 4 <= it <= 21

const kinked = Payout { share: 1.0, floor: 1.0 }

fn Grid.all_values(self) -> List<F64> { List.filled_by(@levels(), level => @value(level)) }

test whole_rows {
  32          => 32
  33          => 40
  0xffff_ffff => 0x1_0000_0000
}

test "funds rise by the same ratio from level to level" (count: Count) {
  grid = grid_of(count * lanes, 0.1, kinked)
  expect grid.multiple(grid.center()) == 1.0
  for level in 1..grid.levels() {
    expect (grid.multiple(level) / grid.multiple(level - 1)).is_near(0.1.exp(), 1e-14)
  }
}

test "a window that holds every bend gives the whole grid's values" (margins: List<(u8, u8)>) {
  var whole = grid_of(400, 0.01, kinked), windowed = grid_of(400, 0.01, kinked)
  stencil = Stencil.new(Steps.covering(1.0, 1.0 / (1.0 + 0.01.exp())).weights)
  for i, (below, above) in margins.first_items(20) {
    // A bend spreads by a level with each step.
    spread = 6 * (i + 1) + 1
    whole.step_back(stencil, 3, 0, 399)
    windowed.step_back(stencil, 3, max(200 - spread - below, 0), min(200 + spread + above, 399))
    for level, value in whole.all_values() { expect windowed.value(level).is_near(value, 1e-13) }
  }
}

test "a window that's too large is narrowed before long" {
  var grid = grid_of(400, 0.01, kinked)
  grid.step_back(Stencil.new(Steps.empty().weights), 1, 0, 399)
  for _ in 0..20 {
    grid.step_back(Stencil.new(Steps.empty().weights), 1, 180, 219)
  }

  expect grid.window.levels() == 48
}

test "a window that's widened holds every level, with the value that it had" (lowest: u8) {
  var grid = grid_of(512, 0.01, kinked)
  grid.step_back(Stencil.new(Steps.covering(1.0, 0.5).weights), 40, lowest, Int(lowest) + 100)
  before = grid.all_values()
  expect not grid.is_whole()
  grid.widen()
  expect grid.is_whole() and grid.all_values() == before
}

test "values are raised inside the window and outside it" (lowest: u8, size: u8) {
  var grid = grid_of(512, 0.01, kinked)
  grid.step_back(Stencil.new(Steps.covering(1.0, 0.5).weights), 40, lowest, Int(lowest) + size)
  before = grid.all_values()
  payout = each(Payout { share: 1.1, floor: 0.5 }, Payout { share: 0.5, floor: 1.1 })
  grid.raise_to(payout)
  for level, value in before {
    expect grid.value(level) == max(value, payout.amount(grid.multiple(level)))
  }
}

// A floor of 0 makes the value slope at low funds, and the others put bends on and off the grid.
data Change { share: u8, floor: u8, paid: u8, is_choice: Bool }

test "holders are paid off inside the window and outside it" (changes: List<Change>, lowest: u8) {
  var grid = grid_of(400, 0.01, Payout { share: 1.0, floor: each(0.0, 1.0) })
  grid.step_back(Stencil.new(Steps.covering(1.0, 0.5).weights), 40, lowest, Int(lowest) + 20)
  for change in changes.first_items(8) {
    floor = if change.floor % 3 == 0 { 0.0 } else { F64(change.floor) / 100.0 }
    payout = Payout { share: F64(change.share) / 100.0, floor }
    paid = F64(change.paid) / 255.0
    before = grid.all_values()
    if change.is_choice {
      grid.raise_to(payout)
    } else {
      grid.blend_with(payout, Split.paying(paid))
    }

    for level, value in before {
      amount = payout.amount(grid.multiple(level))
      after = if change.is_choice {
        max(value, amount)
      } else {
        (1.0 - paid) * value + paid * amount
      }

      expect grid.value(level).is_near(after, 1e-14 * after)
    }
  }
}

test "a finer grid joins the old values with straight lines, wherever the window is" (lowest: u8) {
  ratio = each(2, 16)
  var grid = grid_of(320, 0.01, Payout { share: 1.0, floor: each(0.0, 1.0) })
  highest = min(Int(lowest) + 100, 319)
  grid.step_back(Stencil.new(Steps.covering(1.0, 0.5).weights), 40, lowest, highest)
  grid.blend_with(kinked, Split.paying(0.5))
  finer = grid.at(ratio)
  expect finer.levels() == 320 * ratio and finer.multiple(160 * ratio) == 1.0
  for level, value in finer.all_values() {
    below = min(level / ratio, 318)
    part = (finer.multiple(level) - grid.multiple(below))
      / (grid.multiple(below + 1) - grid.multiple(below))
    expect value.is_near((1.0 - part) * grid.value(below) + part * grid.value(below + 1), 1e-13)
  }
}

test "a coarser grid keeps its levels' values, wherever the window is" (lowest: u8, size: u8) {
  ratio = each(2, 16)
  var grid = Grid.new(Scale.uncut(512 / ratio, 0.01 * F64(ratio), 0, 0.0).at(ratio), kinked)
  grid.blend_with(Payout { share: 1.0, floor: 0.5 }, Split.paying(0.5))
  grid.step_back(Stencil.new(Steps.covering(1.0, 0.5).weights), 40, lowest, Int(lowest) + size)
  coarser = grid.at(1)
  expect coarser.levels() == 512 / ratio and coarser.scale.fineness == 1
  for level, value in coarser.all_values() {
    expect coarser.multiple(level).is_near(grid.multiple(level * ratio), 1e-13)
    expect value.is_near(grid.value(level * ratio), 1e-13)
  }
}
