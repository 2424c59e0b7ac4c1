// The cold draft that blows from the pointer toward the nests.
import random { Rng }
import shading { Vec2, direction, mix, noise, vec2 }
import ../nest/building { Building }
import ../nest/geometry { between, center_of, spot_under }
import ../rules/warmth

pub const wisp_seconds: F32 = 1.8
const wisp_speed: F32 = 24
const wisps_a_second: F32 = 34

// A wisp only shows which way the draft goes. Its trail starts with its head.
pub data Wisp { trail: [Vec2; 9], heading: Vec2, age: F32 = 0 }

// `force` is how hard the pointer blows, from 0.0 to 1.0. `strength` follows it, and lingers.
pub type Draft {
  pub readonly at: Vec2 = Vec2.zero(),
  pub readonly force: F32 = 0,
  pub readonly strength: F32 = 0,
  pub readonly wisps: List<Wisp> = [],
  rng: Rng = random.new(0),
}

pub fn Draft.new() -> Draft { Draft {} }

pub fn Draft.blow(edit self, at: Vec2, force: F32) { (@at, @force) = (at, force) }

pub fn Draft.stop(edit self) { @force = 0 }

pub fn Draft.step(edit self, building: Building, seconds: F32) {
  rate: F32 = if @force > @strength { 3 } else { 0.45 }
  @strength = mix(@strength, @force, min(seconds * rate, 1))
  if @force == 0 and @wisps.is_empty() { return }

  target = nearest_heart(building, @at) else @at + vec2(30, 0)
  due = (@force * wisps_a_second * seconds + between(edit @rng, 0, 1)).to_int_clamped(0, 20)
  for _ in 0..due {
    start = @at + direction(between(edit @rng, 0, 6.3)) * between(edit @rng, 1, 3)
    heading = ((target - @at).normalize() else geometry.down).rotate(
      direction(between(edit @rng, -0.45, 0.45))
    )
    @wisps.push(Wisp { trail: [start; 9], heading })
  }

  for edit wisp in @wisps { wisp.drift(target, building, seconds) }
  @wisps.retain(wisp => wisp.age < wisp_seconds)
}

fn nearest_heart(building: Building, at: Vec2) -> Vec2? {
  hearts = List.filled_by(building.nests.size, nest => warmth.heart_of(building.cutaway, nest))
  hearts.filter_map(heart => heart.map(center_of)).min_by(heart => (heart - at).length())
}

// A wisp curls as it goes, and turns aside from a nest to slide around it.
fn Wisp.drift(edit self, heart: Vec2, building: Building, seconds: F32) {
  head = @trail[0]
  var turn = (noise(head * 0.13 + vec2(@age, 0)) - 0.5) * 5
  if building.cutaway.tiles[spot_under(head + @heading * 4)] is :paper | :hollow {
    turn = if @heading.cross(heart - head) > 0 { -9 } else { 9 }
    @age += seconds * 0.5
  }

  @heading = @heading.rotate(direction(turn * seconds))
  @trail[0] = head + @heading * (wisp_speed * seconds)
  for k in 1..@trail.size {
    behind = @trail[k] - @trail[k - 1]
    @trail[k] = @trail[k - 1] + behind.normalize_or_zero() * min(behind.length(), 0.9)
  }

  @age += seconds
}

// ## Keeping

// A drag can take the pointer far out of a tiny picture, but never this many tiles.
const furthest: F32 = 1e9

pub data Kept { at: Vec2, force: F32, strength: F32, wisps: List<Wisp>, rng: Rng }

pub fn Draft.kept(self) -> Kept {
  Kept { at: @at, force: @force, strength: @strength, wisps: @wisps, rng: @rng }
}

// Rounding may take the strength a hair past the force.
pub fn Kept.opened(self) -> Draft? {
  is_sound = geometry.is_near_grid(@at, furthest)
    and 0 <= @force <= 1
    and 0 <= @strength < 1.001
    and @wisps.all(wisp => wisp.is_sound())
  if not is_sound { return none }
  Draft { at: @at, force: @force, strength: @strength, wisps: @wisps, rng: @rng }
}

fn Wisp.is_sound(self) -> Bool {
  @trail.all(at => geometry.is_near_grid(at, furthest))
    and geometry.is_direction(@heading)
    and 0 <= @age < wisp_seconds
}
