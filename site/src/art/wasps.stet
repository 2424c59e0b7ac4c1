// The wasps, seen from above. In a wasp's own frame its jaws are at the origin, and its body lies
// back along the x axis. It's the same on both sides, so only one side is described.
import gpu
import graphics { RenderPass }
import shading {
  Quad, Rgb, Rgba, Vec2, abs, black, direction, random, rgb, saturate, smoothstep, vec2,
}
import ../life/swarm { Wasp }
import ../nest/geometry { distance_to_line, seen_along }
import ../world { World }
import ./dyes
import ./stage { Stage }

const yellow: Rgb = rgb(1, 0.62, 0.02)
const dark: Rgb = rgb(0.018, 0.012, 0.008)

// The wasps have to be easy to follow, even at night.
const least_light: Rgb = rgb(0.62, 0.58, 0.6)

// `flying` is 1.0 on the wing, and 0.0 on foot. `pulp` is the radius of the ball in its jaws.
data Figure {
  at: Vec2,
  facing: Vec2,
  size: F32,
  flying: F32,
  phase: F32,
  pulp: F32,
  pulp_color: Rgb,
}

pub fn draw(edit pass: RenderPass, world: World, stage: Stage, are_inside: Bool) {
  var figures = List<Figure>()
  for id, wasp in world.swarm.wasps {
    if wasp.body.is_inside == are_inside { figures.push(figure_of(id, wasp, world)) }
  }

  pass.draw_quads(
    gpu.Buffer.of(figures),
    :premultiplied,
    figure => Quad.square(figure.at - figure.facing * figure.size, 3 * figure.size),
    (pixel, figure) => figure.color_at(pixel.position_2d(), stage),
  )
}

fn figure_of(id: Size, wasp: Wasp, world: World) -> Figure {
  load = world.building.ledger.carried.get(id)
  fullness: F32 = match wasp.errand {
    :chewing(_) => saturate(wasp.elapsed)
    else => if load is none { 0 } else { 1 }
  }

  is_flying = not wasp.body.is_inside and wasp.errand is not :chewing(_) | :laying(_)
  Figure {
    at: wasp.body.at,
    facing: wasp.body.facing,
    size: (0.92 + random(id) * 0.16) * (if wasp.body.is_inside { 0.88 } else { 1 }),
    flying: if is_flying { 1 } else { 0 },
    phase: F32(id) * 1.7,
    pulp: fullness * 0.4,
    pulp_color: dyes.color_of(load?.dye else :white),
  }
}

fn Figure.color_at(self, at: Vec2, stage: Stage) -> Rgba {
  local = seen_along(at - @at, @facing) / @size
  half = vec2(local.x, abs(local.y))
  beat = stage.time * 22 + @phase

  var color = black.with_alpha(@shadow_at(at))
  color = over(
    color,
    rgb(0.6, 0.33, 0.03),
    stage.coverage(@distance_to_legs(half, beat + shading.step(0, local.y) * 3) - 0.04),
  )
  color = over(color, dark, stage.coverage(distance_to_feelers(half, beat) - 0.04))
  color = over(
    color,
    @pulp_color * (1.1 - local.length() * 0.4),
    stage.coverage((local - vec2(0.22, 0)).length() - @pulp) * saturate(@pulp * 9),
  )
  color = with_body(color, half, stage)
  color = over(color, rgb(0.8, 0.82, 0.8), @wing_at(half, beat, stage))
  (color.rgb() * stage.light(at).max(least_light)).with_alpha(color.a)
}

// Paints over a premultiplied color.
fn over(under: Rgba, color: Rgb, alpha: F32) -> Rgba { under.mix(color.opaque(), alpha) }

// It's close to the true distance near the outline, which is all that an edge needs.
fn distance_to_oval(offset: Vec2, radii: Vec2) -> F32 {
  ((offset / radii).length() - 1) * min(radii.x, radii.y)
}

fn Figure.shadow_at(self, at: Vec2) -> F32 {
  local = seen_along(at - @at - vec2(0.2, 0.3) * (1 + @flying * 2), @facing) / @size
  smoothstep(0.3 + @flying * 0.2, -0.2, distance_to_oval(local + vec2(1.3, 0), vec2(1.3, 0.4)))
    * (0.65 - @flying * 0.25)
}

// The legs trail in flight, and step on foot.
fn Figure.distance_to_legs(self, half: Vec2, beat: F32) -> F32 {
  var nearest: F32 = 9
  for leg in 0..3 {
    stepping = 0.8 + F32(leg) * 0.75 + (beat + F32(leg) * 3).sin() * 0.18
    angle = shading.mix(stepping, 2.2 + F32(leg) * 0.22, @flying)
    hip = vec2(-0.7 - F32(leg) * 0.17, 0.15)
    knee = hip + direction(angle) * 0.48
    foot = knee + direction(angle + (F32(leg) - 0.7) * 0.5) * 0.4
    nearest =
      min(nearest, min(distance_to_line(half, hip, knee), distance_to_line(half, knee, foot)))
  }

  nearest
}

fn distance_to_feelers(half: Vec2, beat: F32) -> F32 {
  elbow = vec2(0.05, 0.33)
  tip = elbow + direction(0.55 + (beat * 0.3).sin() * 0.25) * 0.5
  min(distance_to_line(half, vec2(-0.2, 0.1), elbow), distance_to_line(half, elbow, tip))
}

fn with_body(under: Rgba, half: Vec2, stage: Stage) -> Rgba {
  // The abdomen tapers to its sting, and each of its black bands comes to a point.
  taper = 0.3 + 0.14 * smoothstep(-2.8, -1.7, half.x)
  abdomen = distance_to_oval(half + vec2(2.02, 0), vec2(0.78, taper))
  bands = smoothstep(-0.1, 0.5, ((half.x - half.y * 0.35) * 17 + 1.2).sin())
  banded = yellow.mix(dark, max(bands, smoothstep(-0.05, 0, abdomen))) * (1.1 - half.y)

  thorax = distance_to_oval(half + vec2(0.88, 0), vec2(0.42, 0.33))
  shoulder = smoothstep(0.1, 0.04, distance_to_line(half, vec2(-0.58, 0.1), vec2(-0.8, 0.25)))
  head = distance_to_oval(half + vec2(0.28, 0), vec2(0.23, 0.31))
  eye = smoothstep(0.03, -0.03, distance_to_oval(half + vec2(0.33, -0.21), vec2(0.19, 0.13)))

  var color = over(under, banded, stage.coverage(abdomen))
  color = over(
    color,
    (dark + 0.05 * smoothstep(0, -0.3, thorax)).mix(yellow, shoulder),
    stage.coverage(thorax),
  )
  over(color, yellow.mix(dark, eye), stage.coverage(head))
}

// How much a wing hides. It's folded along the back on foot, and is a blur in flight.
fn Figure.wing_at(self, half: Vec2, beat: F32, stage: Stage) -> F32 {
  angle = shading.mix(2.72, 2 + (beat * 2.7).sin() * 0.35, @flying)
  along = seen_along(half - vec2(-0.8, 0.2), direction(angle))
  outside = distance_to_oval(along - vec2(0.8, 0), vec2(0.8, 0.15 + @flying * 0.14))
  stage.coverage(outside) * (0.16 + smoothstep(-0.08, 0, outside) * 0.16)
}
