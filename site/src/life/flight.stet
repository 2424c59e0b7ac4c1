// How a wasp gets about. Outside it flies freely, in front of the cutaway. In a nest it keeps to
// the passage.
import shading { Vec2, direction, noise, vec2 }
import ../nest/comb
import ../nest/geometry { center_of, spot_under }
import ../rules/cutaway { Cutaway }
import ../rules/grid { Spot }

const flying_speed: F32 = 27
const crawling_speed: F32 = 15

// `at` is where its jaws are. `route` has the tiles of the passage that it has yet to pass.
pub data Body {
  at: Vec2,
  velocity: Vec2 = Vec2.zero(),
  facing: Vec2 = vec2(0, -1),
  route: List<Spot> = [],
  is_inside: Bool = false,
  is_leaving: Bool = false,
}

// Plans a route along the passage to a place in a nest, or to the entrance if `goal` is none.
pub fn Body.plan_route(edit self, cutaway: Cutaway, nest: Size, goal: Vec2?) {
  to_here = if @is_inside { passage_near(cutaway, nest, @at) } else { [] }
  to_goal = if goal is some(place) { passage_near(cutaway, nest, place) } else { [] }

  // Both start at the entrance, so a wasp that's staying in turns off where they part.
  var shared = 0
  while shared + 1 < min(to_here.size, to_goal.size)
      and to_here[shared + 1] == to_goal[shared + 1] {
    shared += 1
  }

  @route = to_here[shared..].reversed() + to_goal[shared..]
  @is_leaving = goal is none
}

// The passage from the entrance to the open tile that's nearest to a place.
fn passage_near(cutaway: Cutaway, nest: Size, at: Vec2) -> List<Spot> {
  nearest = grid.around(spot_under(at), 6)
    .filter(spot => cutaway.signs[spot]?.nest == nest)
    .min_by(spot => (center_of(spot) - at).length())
  cutaway.way_to(nearest else cutaway.entrances[nest])
}

// Follows the route and then makes for `goal`, and returns true once it's there. `wander` is any
// number that changes slowly, and is different for each wasp.
pub fn Body.travel(edit self, goal: Vec2, cutaway: Cutaway, wander: F32, seconds: F32) -> Bool {
  // The tunnel may grow longer while a wasp is on its way, either in or out.
  if not @is_inside and @route.first() is some(next) and (cutaway.signs[next]?.steps else 0) > 1 {
    @route = cutaway.way_to(next) + @route[1..]
  }

  while @route.first() is some(next) and (comb.lane(cutaway, next) - @at).length() < 1.1 {
    @is_inside = cutaway.tiles[next] != :air
    _ = @route.remove(0)
    if @route.is_empty() and @is_inside and @is_leaving {
      @route = cutaway.way_to(next).reversed().filter(spot => spot != next)
    }
  }

  if @route.first() is some(next) {
    @steer(comb.lane(cutaway, next), wander, seconds)
    return false
  }

  @steer(goal, wander, seconds)
  (goal - @at).length() < 0.5
}

fn Body.steer(edit self, goal: Vec2, wander: F32, seconds: F32) {
  (toward, distance) = ((goal - @at).normalize_or_zero(), (goal - @at).length())
  if @is_inside {
    @velocity = toward * crawling_speed
  } else {
    // It swerves on a long flight, and straightens up as it slows to land.
    swerve = (noise(vec2(wander, 0.5)) - 0.5) * min(distance * 0.14, 2.2)
    wanted = toward.rotate(direction(swerve)) * min(flying_speed, 4 + distance * 3.5)
    @velocity = @velocity.mix(wanted, min(seconds * (4 + 30 / (distance + 1)), 1))
  }

  @at += @velocity * min(seconds, distance / max(@velocity.length(), 0.01))
  @turn_to(@velocity.normalize_or_zero(), seconds)
}

// Stands at a place, and turns to face a direction.
pub fn Body.perch(edit self, at: Vec2, facing: Vec2, seconds: F32) {
  (@at, @velocity) = (@at.mix(at, min(seconds * 20, 1)), Vec2.zero())
  @turn_to(facing, seconds)
}

fn Body.turn_to(edit self, facing: Vec2, seconds: F32) {
  angle = @facing.cross(facing).atan2(@facing.dot(facing))
  @facing = @facing.rotate(direction(angle * min(seconds * 11, 1))).normalize() else @facing
}

// A wasp may circle well outside the room. Its route may have had a cell hung across it since it
// was planned, but never paper.
pub fn Body.is_sound(self, cutaway: Cutaway) -> Bool {
  geometry.is_near_grid(@at, F32(grid.side))
    and @velocity.length() < flying_speed + 1
    and geometry.is_direction(@facing)
    and @route.size <= 2 * grid.tile_count
    and @route.all(spot => cutaway.tiles[spot] is :hollow | :comb or cutaway.entrances.has(spot))
    and every k in 1..@route.size { grid.distance_squared(@route[k - 1], @route[k]) <= 1 }
}
