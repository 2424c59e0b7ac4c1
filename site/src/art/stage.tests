fn size_for(aspect: F32) -> Vec2 {
  (width, height) = room.size_for(aspect)
  vec2(F32(width), F32(height))
}

// Start again takes the picture's shape from the old room's camera, which rounds it a little.
test "a new room fills its picture, unless that's twice as long as it's wide" {
  old_room = each(vec2(62, 71), vec2(96, 63), vec2(128, 62))
  for width in 300..2000 {
    for height in (width + 1) / 2..=width * 2 by 7 {
      aspect = F32(width) / F32(height)
      old_view = framing(old_room, aspect).size
      for size in [size_for(aspect), size_for(old_view.x / old_view.y)] {
        expect overrun(size, framing(size, aspect)) > 0
      }
    }
  }
}
