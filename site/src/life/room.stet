// The layout of the attic.
import shading { Vec2, vec2 }
import ../rules/grid

pub const window_radius: F32 = 7

// The room's width and height in tiles, for a picture that's `aspect` times as wide as it's high.
pub fn size_for(aspect: F32) -> (Int, Int) {
  width = (aspect * 64).to_int_clamped(62, grid.side)
  (width, (F32(width) / aspect).to_int_clamped(62, grid.side))
}

// How far a place is beyond the nearest edge of the room. It's negative inside.
pub fn outside(at: Vec2, size: Vec2) -> F32 {
  max(max(-at.x, at.x - size.x), max(-at.y, at.y - size.y))
}

// The window is on the left, and low enough that a nest on the beam won't hide it.
pub fn window(size: Vec2) -> Vec2 {
  if size.x > size.y { vec2(size.x * 0.11, 38) } else { vec2(13, size.y * 0.68) }
}
