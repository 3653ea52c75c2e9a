fn numbers(stride: Stride) -> (Int, Int, [F64; 4]) {
  Stencil { down, up, shrink, .. } = stride.stencil
  (stride.days, stride.pairs, [stride.spread, down, up, shrink])
}

test "a remembered stride is the same as a fresh one" (lengths: List<u8>) {
  var pace = Pace.new(255, 700.0, 0.4)
  for length in lengths {
    days = Int(length) % 12
    fresh = Stride.new(days, 255, 700.0, 0.4)
    remembered = pace.stride(Period { start: 3, end: i32(3 + days), cash_out: none })
    expect numbers(remembered) == numbers(fresh)
  }
}
