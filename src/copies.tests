import vectors { vec2 }

test "a width that shrinks to exactly the stylus's isn't too fine, however it's rounded" {
  for hundredths in 10..=40_000 {
    dot = Figure.dot(vec2(0.0, 0.0), F64(hundredths) / 100.0)
    for scale in 1..=100 {
      exact = F64(hundredths * scale) / 10_000.0
      expect not is_too_fine(dot, scale, exact) and is_too_fine(dot, scale, exact + 1e-11)
    }
  }
}
