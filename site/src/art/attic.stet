// The back wall of the attic, its window and its rafters.
import gpu
import graphics { RenderPass, Texture }
import shading {
  Quad, Rgb, Rgba, Vec2, abs, black, exp, floor, fract, noise, rgb, smoothstep, vec2,
}
import ../life/room { window_radius }
import ../nest/geometry
import ../nest/rafter { Rafter, half_thickness }
import ./field
import ./stage { Stage }

const board_width: F32 = 8.5

pub fn backdrop(at: Vec2, stage: Stage, map: Texture) -> Rgb {
  from_middle = (at - stage.room * vec2(0.5, 0.42)) / stage.room
  vignette = 0.35 + 0.8 * exp(-from_middle.length_squared() * 3.2)
  wall = boards(at, stage) * stage.light(at) * vignette
  lit = with_window(wall, at, stage) + stage.beam_color() * (stage.shaft(at) * 0.075)

  // A nest casts a shadow by day, and a halo at night. It's dark behind any chink in one.
  here = field.sample(map, at)
  shadow = smoothstep(0, 1, field.sample(map, at - vec2(1.8, 2)).bulk) * 0.65
  halo = here.glow() * rgb(1, 0.75, 0.45) * (stage.night * 0.3)
  (lit * (1 - shadow) + halo) * (1 - smoothstep(0.6, 1, here.bulk) * 0.8)
}

// The boards are painted a dark blue, which sets off every color of paper.
fn boards(at: Vec2, stage: Stage) -> Rgb {
  (board, across) = (floor(at.x / board_width), fract(at.x / board_width))
  tone = noise(vec2(board * 7.3, 0.5))
  wander = noise(vec2(at.x * 0.25, at.y * 0.06 + board * 9)) * 5
  grain = noise(vec2(at.x * 2.2 + wander, at.y * 0.07 + board * 5))
  seam = stage.coverage((0.5 - abs(across - 0.5)) * board_width - 0.08)
  rgb(0.02, 0.04, 0.06) * ((0.8 + tone * 0.3 + grain * 0.25) * (1 - seam * 0.6))
}

fn with_window(wall: Rgb, at: Vec2, stage: Stage) -> Rgb {
  offset = at - stage.window()
  from_rim = offset.length() - window_radius
  if from_rim > 3 { return wall }

  bars = min(abs(offset.x), abs(offset.y)) - 0.2
  frame = rgb(0.1, 0.06, 0.035) * stage.light(at) * (1.1 - offset.y * 0.04 - from_rim * 0.4)
  (wall * (0.55 + 0.45 * smoothstep(0.8, 3, from_rim)))
    .mix(frame, stage.coverage(from_rim - 0.9))
    .mix(sky(offset, stage), stage.coverage(max(from_rim, -bars)))
}

fn sky(offset: Vec2, stage: Stage) -> Rgb {
  low = smoothstep(-7, 8, offset.y)
  day = rgb(0.2, 0.46, 0.8).mix(rgb(0.8, 0.85, 0.75), low)
  sunset = rgb(0.3, 0.12, 0.3).mix(rgb(1, 0.45, 0.1), low)
  clear = day.mix(night_sky(offset, stage), stage.night).mix(sunset, stage.twilight())

  drifting = offset * vec2(0.16, 0.36) + vec2(stage.time * 0.03, 0)
  cloud = smoothstep(0.5, 0.8, noise(drifting) * 0.7 + noise(drifting * 3) * 0.3)
  clear.mix(stage.light(stage.window()), cloud * (1 - stage.night * 0.75))
}

fn night_sky(offset: Vec2, stage: Stage) -> Rgb {
  from_moon = offset - vec2(-2.8, -2.9)
  moon = stage.coverage(max(from_moon.length() - 1.7, 1.5 - (from_moon - vec2(0.8, -0.4)).length()))
  square = (offset * 0.6).map(floor)
  scatter = vec2(noise(square * 7), noise(square * 7 + 50)) * 0.7 + 0.15
  star = smoothstep(0.09, 0.02, (offset * 0.6 - square - scatter).length())
  rgb(0.008, 0.018, 0.075).mix(rgb(1, 0.95, 0.75), max(moon, star * scatter.x))
}

// ## Rafters

data Plank { beam: Rafter, alpha: F32 }

pub fn draw_rafters(edit pass: RenderPass, rafters: [Rafter], sketches: [Rafter], stage: Stage) {
  planks =
    rafters.map(beam => Plank { beam, alpha: 1 }) + sketches.map(beam => Plank { beam, alpha: 0.5 })

  // The quad is larger than the beam, to take in the shadow.
  pass.draw_quads(
    gpu.Buffer.of(planks),
    :alpha,
    plank => Quad.stroke(plank.beam.from, plank.beam.to, half_thickness + 3.5),
    (pixel, plank) => {
      color = rafter_color(plank.beam, pixel.position_2d(), stage)
      color.rgb().with_alpha(color.a * plank.alpha)
    },
  )
}

fn rafter_color(beam: Rafter, at: Vec2, stage: Stage) -> Rgba {
  heading = (beam.to - beam.from).normalize_or_zero()
  local = geometry.seen_along(at - beam.from, heading)
  (outside, shaded) = (beam.outside(at), beam.outside(at - vec2(0.5, 1)))
  coverage = stage.coverage(outside)

  // The edge that faces up catches the light, and the one that faces down is dark.
  bevel = smoothstep(-0.45, 0, outside) * (outside - shaded) * -0.55
  from_end = min(local.x, beam.length() - local.x)
  peg = stage.coverage(vec2(from_end - 0.5, local.y).length() - 0.36)
  color = wood(local + beam.from.y * 3) * (1 + bevel) * (1 - peg * 0.7) * stage.light(at)
  black.mix(color, coverage).with_alpha(max(coverage, smoothstep(1.6, -1, shaded) * 0.55))
}

fn wood(at: Vec2) -> Rgb {
  rings = (at.y * 7 + noise(at * vec2(0.07, 0.5)) * 16).sin() * 0.5 + 0.5
  fibers = noise(at * vec2(0.4, 7))
  rgb(0.33, 0.17, 0.075).mix(rgb(0.19, 0.085, 0.035), rings * rings * 0.6 + fibers * 0.4)
}
