// Shows that mixing whole rows takes one step for each of their levels.

part of rows

// The levels that one row holds.
spec fn row_of(levels: [F64], row: Int) -> Row {
  require 0 <= row < levels.size / lanes

  count = levels.size / lanes
  [
    levels[row],
    levels[count + row],
    levels[2 * count + row],
    levels[3 * count + row],
    levels[4 * count + row],
    levels[5 * count + row],
    levels[6 * count + row],
    levels[7 * count + row],
  ]
}

proof fn rows_hold_their_levels(rows: [Row]) {
  claim every row in 0..rows.size { identical(rows[row], row_of(in_order(rows), row)) }
}

proof fn rows_give_their_levels(rows: [Row], levels: [F64]) {
  require levels.size == rows.size * lanes
  require every row in 0..rows.size { identical(rows[row], row_of(levels, row)) }

  claim identical(in_order(rows), levels)
}

proof fn rows_give_their_levels_times(rows: [Row], levels: [F64], scale: F64) {
  require levels.size == rows.size * lanes
  require every row in 0..rows.size { identical(rows[row], times(row_of(levels, row), scale)) }

  claim every level in 0..levels.size { identical(in_order(rows)[level], levels[level] * scale) }
}

proof fn rows_mix_to_a_step(stencil: Stencil, levels: [F64]) {
  require levels.size >= min_rows * lanes, levels.size % lanes == 0

  spec pass = Pass.new(stencil)
  spec last = levels.size / lanes - 1
  spec bottom = row_of(levels, 0)
  spec top = row_of(levels, last)
  claim identical(
    pass.first.mix(below_first(bottom, top), bottom, row_of(levels, 1)),
    row_of(stencil.step(levels), 0),
  )
  claim identical(
    pass.last.mix(row_of(levels, last - 1), top, above_last(bottom, top)),
    row_of(stencil.step(levels), last),
  )
  claim every row in 1..last {
    identical(
      pass.inner.mix(row_of(levels, row - 1), row_of(levels, row), row_of(levels, row + 1)),
      row_of(stencil.step(levels), row),
    )
  }
}

// Just before it takes in `row`, a pass holds the right rows of the levels and of their first step.
spec fn Held.is_at(self, row: Int, levels: [F64], half: [F64]) -> Bool {
  3 <= row <= levels.size / lanes
    and half.size == levels.size
    and identical(@behind, row_of(levels, row - 2))
    and identical(@here, row_of(levels, row - 1))
    and identical(@half_behind, row_of(half, row - 3))
    and identical(@half_here, row_of(half, row - 2))
}
