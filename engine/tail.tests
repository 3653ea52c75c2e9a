test "the quick logarithm is never too low, and not much too high" (power: i8, fraction: u16) {
  x = (1.0 + F64(fraction) / 65_536.0) * 2.0.powi(power)
  expect x.ln() <= ln_or_more(x) <= x.ln() + 0.07
}
