// Division rounds toward zero, so it can only take energy away. These lemmas tell the prover so.

// If a weighted sum of squares is within a limit before rounding, it's within it afterward.
pub proof fn stays_within(a: Int, b: Int, divisor: Int, a_weight: Int, b_weight: Int, limit: Int) {
  require divisor > 0, a_weight >= 0, b_weight >= 0
  require a_weight * (a * a) + b_weight * (b * b) <= limit * (divisor * divisor)
  claim a_weight * square(a / divisor) + b_weight * square(b / divisor) <= limit

  // Each of the two squares shrinks, and so their weighted sum does.
  scale = divisor * divisor
  square_shrinks(a, divisor)
  square_shrinks(b, divisor)  // The prover can do without this, but the argument needs both.
  mul_monotonic(square(a / divisor) * scale, a * a, a_weight)
  mul_monotonic(square(b / divisor) * scale, b * b, b_weight)
}

proof fn square_shrinks(number: Int, divisor: Int) {
  require divisor > 0
  claim square(number / divisor) * (divisor * divisor) <= number * number
}

pub spec fn square(number: Int) -> Int { number * number }
