const size: Vec2 = vec2(100, 60)

// A drag can leave the picture, so a stroke may be anywhere.
test "a stroke misses the room just when every point along it is outside" (
  start: (i8, i8),
  end: (i8, i8),
) {
  from = size / 2 + vec2(F32(start.0), F32(start.1))
  to = size / 2 + vec2(F32(end.0), F32(end.1))
  points = List.filled_by(2001, k => from.mix(to, F32(k) / 2000))
  if misses(from, to, size) {
    expect points.all(at => outside(at, size) > 0)
  } else {
    // The points are less than 0.2 of a tile apart.
    expect points.any(at => outside(at, size) < 0.1)
  }
}

test "a stroke that passes a corner misses the room, and one that clips it doesn't" {
  expect misses(vec2(90, 75), vec2(115, 50), size) and misses(vec2(115, 50), vec2(90, 75), size)
  expect not misses(vec2(85, 70), vec2(110, 45), size)
}
