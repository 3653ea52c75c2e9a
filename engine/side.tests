test "the innermost level is found from any guess" {
  levels = 21
  guess = each(0..levels)
  for answer in -1..=levels {
    in_grid = answer.clamp(0, levels - 1)
    expect Side.low.innermost(levels, guess, level => level <= answer) == in_grid
    expect Side.high.innermost(levels, guess, level => level >= answer) == in_grid
  }
}
