import shading { direction }

const curled = Shape {
  root: vec2(30, 20),
  heading: vec2(0.6, 0.8),
  curl: 0.06,
  breadth: 1.3,
  tuck: 5,
}

test "a point on a rim is found to have that ring and that angle" {
  (ring, angle) = (F32(each(1, 7, 24)), F32(each(-4..=4)) * 0.7)
  at = curled.point(ring, angle)
  expect curled.ring_at(at).is_near(ring, 0.01)
  expect curled.angle_at(at, ring).is_near(angle, 0.01)
}

test "a shell stays inside its bounds" {
  (center, radius) = curled.bounds(24)
  expect (curled.point(24, F32(each(-15..=15)) * 0.2) - center).length() <= radius
}

test "an arc is thin, and thinner still at its tails" {
  shape = Shape { root: vec2(0, 0), heading: direction(0) }
  expect (shape.point(9, 0) - shape.point(8, 0)).length().is_near(0.27, 0.001)
  expect (shape.point(9, 2) - shape.point(8, 2)).length() < 0.17
}
