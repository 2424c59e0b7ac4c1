// The wooden beams that nests hang from.
import shading { Vec2, abs, vec2 }
import ../rules/cutaway { Cutaway }
import ../rules/grid { Spot }
import ./entrance
import ./geometry { center_of, distance_to_line, spot_under }

pub const half_thickness: F32 = 1.45
const shortest: F32 = 4

// The tangent of 50 degrees, rounded up.
const steepest: F32 = 1.192

// Any higher, and a rafter would lie wholly in the room's wall, where no nest could hang from it.
const highest: F32 = 0.1

pub data Rafter { from: Vec2, to: Vec2 }

pub fn Rafter.length(self) -> F32 { (@to - @from).length() }

pub fn Rafter.middle(self) -> Vec2 { @from.mix(@to, 0.5) }

// It's true if the rafter slopes by more than 50 degrees. That's too steep to be a nest's roof,
// though a nest may still hang from its lower end.
pub fn Rafter.is_too_steep(self) -> Bool { abs(@to.y - @from.y) > abs(@to.x - @from.x) * steepest }

// How far its line goes down over a distance to the right. It's none if the rafter is upright, or
// is too steep.
pub fn Rafter.drop_over(self, across: F32) -> F32? {
  run = @to - @from
  if run.x == 0 or @is_too_steep() { none } else { across * run.y / run.x }
}

// The distance to its outline, which is negative inside. The shader and the lens both use it.
pub fn Rafter.outside(self, at: Vec2) -> F32 {
  local = geometry.seen_along(at - @middle(), (@to - @from).normalize_or_zero())
  corner = vec2(abs(local.x) - @length() / 2 - 0.9, abs(local.y) - half_thickness + 0.3)
  corner.max(Vec2.zero()).length() + min(max(corner.x, corner.y), 0) - 0.3
}

pub fn Rafter.spots(self) -> List<Spot> {
  List
    .filled_by(grid.tile_count, spot => Spot(spot))
    .filter(spot => distance_to_line(center_of(spot), @from, @to) < half_thickness)
}

// The longest part of a stroke that's in the room and clear of every nest, if that's long enough.
pub fn fitted(from: Vec2, to: Vec2, room: Vec2, cutaway: Cutaway) -> Rafter? {
  steps = ((to - from).length() * 2).to_int_clamped(1, 2000)
  var best: Rafter? = none, start: Vec2? = none
  for k in 0..=steps {
    at = from.mix(to, F32(k) / F32(steps))
    if not (0 <= at.x <= room.x and 0 <= at.y <= room.y and is_clear(at, cutaway)) {
      start = none
      continue
    }

    end = vec2(at.x, max(at.y, highest))
    part = Rafter { from: start else end, to: end }
    start = part.from
    if part.length() >= (best?.length() else shortest) { best = part }
  }

  best
}

fn is_clear(at: Vec2, cutaway: Cutaway) -> Bool {
  grid.around(spot_under(at), 2).all(
    spot => cutaway.tiles[spot] is :air | :wall | :wood and entrance.porch_at(cutaway, spot) is none
  )
}

// Whether the cutaway's wood is just where these rafters are drawn, so that none lies over a nest.
pub fn are_the_wood(rafters: [Rafter], cutaway: Cutaway) -> Bool {
  var is_under = List.filled(grid.tile_count, false)
  for beam in rafters {
    if not [beam.from, beam.to].all(end => geometry.is_near_grid(end, 1000)) { return false }
    for spot in beam.spots() { is_under[spot] = true }
  }

  every spot, tile in cutaway.tiles { tile == :wall or is_under[spot] == (tile == :wood) }
}
