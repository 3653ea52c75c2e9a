// Unlike `max` and `min`, these have no rule for NaNs, so each takes one instruction.

pub inline fn larger(a: F64, b: F64) -> F64 {
  claim a.is_nan() or b.is_nan() or result == max(a, b)

  if a > b { a } else { b }
}

pub inline fn smaller(a: F64, b: F64) -> F64 {
  if a < b { a } else { b }
}
