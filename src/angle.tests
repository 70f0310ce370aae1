test "a sine has both precisions, and its angle wraps around" {
  (angle, coarse, fine) = each(
    (0, 0, 0),
    (512, 2896, 11_863_283),
    (1024, 4096, 1 << 24),
    (-1024, -4096, -(1 << 24)),
    (5120, 4096, 1 << 24),
  )

  expect sine(angle).coarse == coarse and sine(angle).fine == fine
}

test "a sine and a cosine lie on the unit circle, for any angle" (angle: Int) {
  (sin, cos) = (sine(angle), cosine(angle))
  expect is_on_circle(sin.coarse, cos.coarse, coarse_one)
  expect is_on_circle(sin.fine, cos.fine, fine_one)
}

fn is_on_circle(x: Int, y: Int, radius: Int) -> Bool {
  (radius - 1).pow(2) < x.pow(2) + y.pow(2) < (radius + 1).pow(2)
}
