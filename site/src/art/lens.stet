// The magnifying glass, and the thread from the arc under it to the bite that the arc came from.
import gpu
import graphics { RenderPass, Texture }
import shading {
  Camera2d, Quad, Rgb, Rgba, Vec2, abs, black, direction, fract, rgb, smoothstep, vec2, white,
}
import ../life/pinboard { outside_edges }
import ../nest/geometry { distance_to_line, seen_along }
import ../origin { Origin }
import ../world { World }
import ./dyes
import ./look { Lens }
import ./stage { Stage }

pub const radius: F32 = 10
pub const power: F32 = 3

// The brass goes this far past the radius.
const rim: F32 = 0.5

// From a finger to the middle of its glass.
const reach: F32 = radius + 4

// Where a finger's glass is drawn, so that it's all in the picture. If it won't go above the finger
// it goes to one side, since the hand would hide it below.
pub fn center_for(finger: Vec2, camera: Camera2d) -> Vec2 {
  (least, most) = (camera.top_left + (radius + rim), camera.top_left + camera.size - (radius + rim))
  offset = if finger.y - reach >= least.y {
    vec2(0, -reach)
  } else {
    vec2(if finger.x - reach >= least.x { -reach } else { reach }, 0)
  }

  (finger + offset).max(least).min(most)
}

// The part of the room that's seen through the glass.
pub fn close_up(glass: Lens, stage: Stage) -> Stage {
  half = vec2(radius, radius) / power
  Stage {
    ..stage,
    camera: Camera2d { top_left: glass.focus - half, size: half * 2 },
    pixel: stage.pixel / power,
  }
}

pub fn draw(edit pass: RenderPass, glass: Lens, seen: Texture, world: World, stage: Stage) {
  if glass.origin is some(found) { draw_thread(edit pass, glass.center, found, world, stage) }
  pass.draw_quads(
    gpu.Buffer.of([glass.center]),
    :alpha,
    center => Quad.square(center, radius + 3),
    (pixel, center) => glass_color(pixel.position_2d() - center, seen, stage),
  )
}

fn glass_color(offset: Vec2, seen: Texture, stage: Stage) -> Rgba {
  from_rim = offset.length() - radius
  sight = stage.coverage(abs(offset.length() - 0.5) - 0.07)
  halo = stage.coverage(abs(offset.length() - 0.5) - 0.17)
  inside = seen.sample(offset / (radius * 2) + 0.5).rgb().mix(black, halo * 0.8).mix(white, sight)
  brass =
    rgb(0.55, 0.36, 0.1) * (1 - (offset.x + offset.y) * 0.05) * (1.2 - abs(from_rim - 0.1) * 2)
  coverage = stage.coverage(from_rim - rim)
  shadow = smoothstep(radius + 1.8, radius - 0.5, (offset - vec2(0.5, 0.8)).length()) * 0.7
  (brass.mix(inside, stage.coverage(from_rim + 0.2)) * coverage).with_alpha(max(coverage, shadow))
}

data Thread { from: Vec2, to: Vec2, color: Rgb, sheet_at: Vec2, sheet_across: Vec2 }

fn draw_thread(edit pass: RenderPass, from: Vec2, found: Origin, world: World, stage: Stage) {
  sheet = world.board[found.mouthful.sheet]
  thread = Thread {
    from,
    to: found.bitten_at,
    color: dyes.color_of(found.mouthful.dye),
    sheet_at: sheet.at,
    sheet_across: direction(sheet.tilt),
  }

  pass.draw_quads(
    gpu.Buffer.of([thread]),
    :alpha,
    it => Quad.stroke(it.from, it.to, 14),
    (pixel, it) => it.color_at(pixel.position_2d(), stage),
  )
}

// The sheet may have been eaten long ago, so a dashed outline shows where it hung.
fn Thread.color_at(self, at: Vec2, stage: Stage) -> Rgba {
  local = seen_along(at - @sheet_at, @sheet_across)
  outside_sheet = outside_edges(local)
  dashes = max(abs(outside_sheet) - 0.08, abs(fract(local.x + local.y) - 0.5) - 0.3)
  line = min(distance_to_line(at, @from, @to) - 0.13, (at - @to).length() - 0.5)

  var color = @color.with_alpha(max(stage.coverage(outside_sheet) * 0.13, stage.coverage(dashes)))
  color = color.mix(white.with_alpha(0.85), stage.coverage(line - 0.09))
  color.mix(@color.opaque(), stage.coverage(line))
}
