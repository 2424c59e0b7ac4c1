// What every shader shares: the part of the room that's in view, and the light in it.
import shading { Camera2d, Rgb, Vec2, exp, rgb, saturate, smoothstep, vec2 }
import ../life/room { window_radius }
import ../nest/geometry

// A room is a whole number of tiles, so it can fall short of its own picture by one, or with
// rounding by a hair more.
const slack: F32 = 1.001

// `pixel` is the width of one pixel, and `overrun` is how far the wall is drawn past the room, both
// in tiles. `night` runs from 0.0 to 1.0.
pub data Stage { camera: Camera2d, pixel: F32, room: Vec2, overrun: F32 = 0, time: F32, night: F32 }

// All of the room, in a picture of this shape. Any space that's left over is at the sides or below.
pub fn framing(room: Vec2, aspect: F32) -> Camera2d {
  size = vec2(aspect, 1) * max(room.y, room.x / aspect)
  Camera2d { top_left: vec2((room.x - size.x) / 2, 0), size }
}

// The wall runs on to the edges of a picture that the room all but fills.
pub fn overrun(size: Vec2, camera: Camera2d) -> F32 {
  if room.outside(camera.top_left + camera.size, size) <= slack { slack } else { 0 }
}

// How far a place is into the surround. It's negative wherever the attic shows.
pub fn Stage.past_wall(self, at: Vec2) -> F32 { room.outside(at, @room) - @overrun }

// How much of a pixel a shape covers, given the distance to its outline, which is negative inside.
pub fn Stage.coverage(self, distance: F32) -> F32 { saturate(0.5 - distance / (@pixel * 1.3)) }

pub fn Stage.window(self) -> Vec2 { room.window(@room) }

// The shaft of light from the window, from 0.0 to 1.0.
pub fn Stage.shaft(self, at: Vec2) -> F32 {
  local = geometry.seen_along(at - @window(), vec2(0.93, 0.37))
  across = local.y / (window_radius + max(local.x, 0) * 0.16)
  rays = 0.7 + 0.3 * shading.noise(vec2(across * 4, @time * 0.15))
  smoothstep(1.15, 0.6, across.abs()) * smoothstep(-3, 7, local.x) * exp(-max(local.x, 0) * 0.016)
    * rays
}

// It's 1.0 halfway between day and night, and 0.0 in either.
pub fn Stage.twilight(self) -> F32 { 4 * @night * (1 - @night) }

// The color of the sun or the moon.
pub fn Stage.beam_color(self) -> Rgb {
  rgb(1, 0.78, 0.42).mix(rgb(0.12, 0.22, 0.5), @night).mix(rgb(1.2, 0.36, 0.14), @twilight())
}

pub fn Stage.light(self, at: Vec2) -> Rgb {
  room_light =
    rgb(0.94, 0.92, 0.9).mix(rgb(0.2, 0.24, 0.42), @night) + rgb(0.12, -0.06, -0.1) * @twilight()
  room_light + @beam_color() * (@shaft(at) * 0.3)
}
