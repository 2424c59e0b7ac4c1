// The attic and everything in it. It knows nothing of the GPU, so tests can run it quickly.
import random { Rng }
import shading { Vec2, vec2 }
import ./life/pinboard { Pinned }
import ./nest/building { Building }
import ./nest/geometry { between }
import ./nest/rafter { Rafter }
import ./rules/grid
import ./rules/paper { Dye }

// `size` is the room's, in tiles.
pub type World {
  pub readonly size: Vec2,
  pub readonly building: Building,
  pub readonly rafters: List<Rafter> = [],
  pub readonly board: List<Pinned> = [],
  pub readonly time: F64 = 0.0,
  rng: Rng,
}

// An empty room, in the shape of a window that's `aspect` times as wide as it's high.
pub fn World.empty(aspect: F32, seed: Int) -> World {
  width = (aspect * 64).to_int_clamped(62, grid.side)
  height = (F32(width) / aspect).to_int_clamped(62, grid.side)
  World {
    size: vec2(F32(width), F32(height)),
    building: Building(width, height),
    rng: random.new(seed),
  }
}

// The room as a visitor first finds it.
pub fn World.furnished(aspect: F32, seed: Int) -> World {
  var world = World.empty(aspect, seed)

  // The beam runs on past the room, in case the window is widened.
  world.add_rafter(Rafter { from: vec2(-200, 3.5), to: vec2(world.size.x + 200, 3.5) })
  _ = world.pin_sheet(:red, world.size * vec2(0.85, 0.5))
  world
}

fn World.add_rafter(edit self, rafter: Rafter) {
  @building.add_wood(rafter.spots())
  @rafters.push(rafter)
}

// Returns false if there's no space left on the wall.
pub fn World.pin_sheet(edit self, dye: Dye, wanted: Vec2) -> Bool {
  at = pinboard.free_place(wanted, @building, @board) else return false
  @building.add_sheet(dye)
  @board.push(Pinned { at, tilt: between(edit @rng, -0.2, 0.2), since: @time })
  true
}

pub fn World.step(edit self, seconds: F32) { @time += F64(seconds) }
