// The attic and everything in it. It knows nothing of the GPU, so tests can run it quickly.
import random { Rng }
import shading { Vec2, vec2 }
import ./nest/building { Building }
import ./nest/rafter { Rafter }
import ./rules/grid

// `size` is the room's, in tiles.
pub type World {
  pub readonly size: Vec2,
  pub readonly building: Building,
  pub readonly rafters: List<Rafter> = [],
  pub readonly time: F64 = 0.0,
  rng: Rng,
}

// An empty room, in the shape of a window that's `aspect` times as wide as it's high.
pub fn World.empty(aspect: F32, seed: Int) -> World {
  width = (aspect * 64).to_int_clamped(62, grid.side)
  height = (F32(width) / aspect).to_int_clamped(62, grid.side)
  World {
    size: vec2(F32(width), F32(height)),
    building: Building(width, height),
    rng: random.new(seed),
  }
}

// The room as a visitor first finds it.
pub fn World.furnished(aspect: F32, seed: Int) -> World {
  var world = World.empty(aspect, seed)

  // The beam runs on past the room, in case the window is widened.
  world.add_rafter(Rafter { from: vec2(-200, 3.5), to: vec2(world.size.x + 200, 3.5) })
  world
}

fn World.add_rafter(edit self, rafter: Rafter) {
  @building.add_wood(rafter.spots())
  @rafters.push(rafter)
}

pub fn World.step(edit self, seconds: F32) { @time += F64(seconds) }
