// Places in the room are Vec2s, and are measured in tiles.
import random { Rng }
import shading { Vec2, floor, saturate, vec2 }
import ../rules/grid { Spot }

pub const down: Vec2 = vec2(0, 1)

pub fn center_of(spot: Spot) -> Vec2 {
  vec2(F32(grid.column(spot)) + 0.5, F32(grid.row(spot)) + 0.5)
}

// A place that's off the grid gives the nearest tile that's on it.
pub fn spot_under(at: Vec2) -> Spot {
  last = grid.side - 1
  floor(at.y).to_int_clamped(0, last) * grid.side + floor(at.x).to_int_clamped(0, last)
}

// How `offset` looks to something that faces along `heading`, with x running straight ahead.
pub fn seen_along(offset: Vec2, heading: Vec2) -> Vec2 {
  vec2(offset.dot(heading), heading.cross(offset))
}

pub fn distance_to_line(at: Vec2, from: Vec2, to: Vec2) -> F32 {
  along = saturate((at - from).dot(to - from) / max((to - from).length_squared(), 0.0001))
  (at - from.mix(to, along)).length()
}

pub fn between(edit rng: Rng, low: F32, high: F32) -> F32 { low + F32(rng.float()) * (high - low) }

// These two are false of a NaN. A direction's length is only 1.0 to within rounding.
pub fn is_direction(heading: Vec2) -> Bool { 0.99 < heading.length() < 1.01 }

pub fn is_near_grid(at: Vec2, within: F32) -> Bool {
  -within <= at.x <= F32(grid.side) + within and -within <= at.y <= F32(grid.side) + within
}
