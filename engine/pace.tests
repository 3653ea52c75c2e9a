fn numbers(stride: Stride) -> (Int, Int, [F64; 4]) {
  Stencil { down, up, shrink, .. } = stride.stencil
  (stride.days, stride.pairs, [stride.time, down, up, shrink])
}

test "a remembered stride is the same as a fresh one" (lengths: List<u8>) {
  spreading = Spreading { term: 255, uncut: Scale.uncut(32, 0.4, 8, 700.0) }
  var pace = Pace.new(spreading)
  for length in lengths {
    (days, fineness) = (Int(length) % 12, 1 + Int(length) / 128)
    fresh = Stride.new(days, fineness, spreading)
    remembered = pace.stride(Period { start: 3, end: i32(3 + days), cash_out: none }, fineness)
    expect numbers(remembered) == numbers(fresh)
  }
}
