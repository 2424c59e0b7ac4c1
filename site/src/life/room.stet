// The layout of the attic.
import shading { Vec2, vec2 }
import ../rules/grid

pub const window_radius: F32 = 7
const shortest_side = 62

// The room's width and height in tiles, for a picture that's `aspect` times as wide as it's high.
pub fn size_for(aspect: F32) -> (Int, Int) {
  width = (aspect * 64).to_int_clamped(shortest_side, grid.side)
  (width, (F32(width) / aspect).to_int_clamped(shortest_side, grid.side))
}

// A width or a height as a whole number, or none if no room has such a side.
pub fn tiles_in(length: F32) -> Int? {
  tiles = length.to_int_clamped(shortest_side, grid.side)
  if F32(tiles) == length { tiles } else { none }
}

// How far a place is beyond the nearest edge of the room. It's negative inside.
pub fn outside(at: Vec2, size: Vec2) -> F32 {
  max(max(-at.x, at.x - size.x), max(-at.y, at.y - size.y))
}

// Whether no part of a stroke is in the room. Then it's wholly past one edge, or else its line has
// all four corners on one side.
pub fn misses(from: Vec2, to: Vec2, size: Vec2) -> Bool {
  (low, high) = (from.min(to), from.max(to))
  sides = [Vec2.zero(), vec2(size.x, 0), vec2(0, size.y), size].map(
    corner => (to - from).cross(corner - from)
  )
  high.x < 0
    or high.y < 0
    or low.x > size.x
    or low.y > size.y
    or sides.all(side => side > 0)
    or sides.all(side => side < 0)
}

// The window is on the left, and low enough that a nest on the beam won't hide it.
pub fn window(size: Vec2) -> Vec2 {
  if size.x > size.y { vec2(size.x * 0.11, 38) } else { vec2(13, size.y * 0.68) }
}
