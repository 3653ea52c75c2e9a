fn pairs_for(variance: Variance) -> Int { Steps.covering(variance, 0.5).pairs }

test pairs_for {
  0.0       => 1
  0.3       => 1
  1.0       => 1
  1.0000001 => 2
  4096.0    => 4096
  1e17      => 100_000_000_000_000_000
}

test "at the limit of stability, half of the weight moves" {
  expect Steps.covering(3.0, 0.25).weights == Weights { down: 0.375, stay: 0.5, up: 0.125 }
}

test "steps add up to the variance, and fewer wouldn't be stable" (thousandths: u32, up: u8) {
  variance = F64(thousandths) / 1000.0
  steps = Steps.covering(variance, F64(up) / 255.0)
  covered = 2.0 * F64(steps.pairs) * (steps.weights.down + steps.weights.up)
  expect (covered - variance).abs() <= 1e-14 * variance
  expect steps.pairs == 1 or variance / F64(2 * (steps.pairs - 1)) > 0.5
}

test "a spread covers the variance, and a third for each step" (thousandths: u16) {
  variance = F64(thousandths) / 1000.0
  steps = Steps.covering(variance, 0.5)
  expect steps.spread().is_near(max(variance, 2.0 * F64(steps.pairs) / 3.0), 1e-12)
}
