// Helpers for any test that runs an attic. Those that need the page are in visits.tests.
import shading { Camera2d, Vec2, vec2 }
import ./art/stage
import ./world { World }

// ## Time passing

// A step stands for one frame, and its length changes just what the wasps build.
pub fn run_for(edit world: World, seconds: Size, step: F32 = 0.25) {
  for _ in 0..(F32(seconds) / step).round().to_int_clamped() { world.step(step) }
}

pub fn run_until(edit world: World, is_done: fn(World) -> Bool, step: F32 = 0.25) {
  while not is_done(world) { world.step(step) }
}

// ## Pixels and places

// A picture's size in pixels, which needn't be whole. A pixel is counted from its top left corner,
// and a place is in the room, in tiles.
pub data Picture { width: F64, height: F64 }

// This is the picture in a window of 1280 by 800.
pub const usual_picture = Picture { width: 1280.0, height: 714.0 }

// The page goes by the canvas's own pixels, which are whole.
pub fn Picture.aspect(self) -> F32 { F32(@width.round()) / F32(@height.round()) }

fn Picture.camera(self, world: World) -> Camera2d { stage.framing(world.size, @aspect()) }

pub fn Picture.place_at(self, x: F64, y: F64, world: World) -> Vec2 {
  camera = @camera(world)
  camera.top_left + vec2(F32(x / @width), F32(y / @height)) * camera.size
}

pub fn Picture.pixel_of(self, at: Vec2, world: World) -> (F64, F64) {
  camera = @camera(world)
  across = (at - camera.top_left) / camera.size
  (F64(across.x) * @width, F64(across.y) * @height)
}

// ## Building an attic

pub fn empty_attic(seed: Int) -> World { World.empty(usual_picture.aspect(), seed) }

// Draws a rafter from one place to another, and returns true if a swarm comes.
pub fn draw_rafter(edit world: World, from: Vec2, to: Vec2) -> ignorable Bool {
  world.add_rafter(world.sketch_rafter(from, to) else panic("no rafter"))
}

// The same, from one pixel of the usual picture to another.
pub fn draw_by_pixels(edit world: World, from: Vec2, to: Vec2) -> ignorable Bool {
  start = usual_picture.place_at(F64(from.x), F64(from.y), world)
  end = usual_picture.place_at(F64(to.x), F64(to.y), world)
  draw_rafter(edit world, start, end)
}
