// The shape of one shell of the envelope. It grows from a root as a clam does: each arc is a
// crescent around the last, thickest at the front. The builders and the shaders both use it.
import shading { Vec2, clamp, noise, sqrt, vec2 }
import ./geometry

// With each arc, the rim's radius grows by `spread`, and its center moves ahead by `drift`.
const spread: F32 = 0.175
const drift: F32 = 0.095

// `curl` bends the shell to one side, and `breadth` widens it. Its root is under older paper, and
// its first arc starts `tuck` rings out from there, where it first shows.
pub data Shape { root: Vec2, heading: Vec2, curl: F32 = 0, breadth: F32 = 1, tuck: F32 = 0 }

// A place in the shell's own frame, where every rim is a circle on the x axis.
fn Shape.straightened(self, at: Vec2) -> Vec2 {
  local = geometry.seen_along(at - @root, @heading)
  vec2(local.x, (local.y - @curl * local.x * local.x) / @breadth)
}

// How many arcs it takes to reach a place. The first arc covers 0.0 to 1.0.
pub fn Shape.ring_at(self, at: Vec2) -> F32 {
  local = @straightened(at)
  (ahead, squash) = (local.x * drift, spread * spread - drift * drift)
  (sqrt(ahead * ahead + squash * local.length_squared()) - ahead) / squash - @tuck
}

// How far round its ring a place is, where 0.0 is the front.
pub fn Shape.angle_at(self, at: Vec2, ring: F32) -> F32 {
  local = @straightened(at)
  local.y.atan2(local.x - (ring + @tuck) * drift)
}

// The ring as it's drawn, since no wasp makes a perfect curve. It's within half an arc of the true
// one.
pub fn Shape.wobbled(self, ring: F32, angle: F32) -> F32 {
  ring + (noise(vec2(angle * 2.2, ring * 0.1) + @root) - 0.5) * clamp(ring + 2, 0, 14) * 0.06
}

// The place that has this ring and this angle.
pub fn Shape.point(self, ring: F32, angle: F32) -> Vec2 {
  ahead = (ring + @tuck) * (drift + spread * angle.cos())
  aside = (ring + @tuck) * spread * angle.sin() * @breadth + @curl * ahead * ahead
  @root + vec2(ahead, aside).rotate(@heading)
}

// The center and the radius of a circle that holds this many rings.
pub fn Shape.bounds(self, rings: F32) -> (Vec2, F32) {
  all_rings = rings + @tuck
  length = all_rings * (drift + spread)
  radius = all_rings * spread * max(@breadth, 1) + @curl.abs() * length * length * 0.6
  (@root + @heading * (all_rings * drift), radius)
}

// The thickness of an arc, at an angle from its front.
pub fn thickness_at(angle: F32) -> F32 { spread + drift * angle.cos() }
