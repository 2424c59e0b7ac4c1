// The envelope. Each shell is one quad, whose shader works out which arc a pixel is in.
import gpu
import graphics { RenderPass, Texture }
import shading {
  Quad, Rgb, Rgba, Vec2, abs, black, clamp, fract, mix, noise, rgb, saturate, smoothstep, vec2,
}
import ../life/stroke
import ../nest/shell { Shape }
import ../world { World }
import ./field
import ./stage { Stage }
import ./stripes { Run, Stripe }

const shadow_width: F32 = 1.3

data Scallop { shape: Shape, run: Run }

pub fn draw(edit pass: RenderPass, world: World, stage: Stage, map: Texture) {
  // The youngest are drawn first, so that each one is tucked under those before it.
  var scallops = List<Scallop>(), list = List<Stripe>()
  for shell in reverse world.building.envelope.shells {
    if shell.arcs.is_empty() { continue }
    scallops.push(Scallop {
      shape: shell.shape,
      run: stripes.add_run(edit list, shell.arcs, world),
    })
  }

  colors = gpu.Buffer.of(list)
  pass.draw_quads(
    gpu.Buffer.of(scallops),
    :alpha,
    scallop => scallop.quad(),
    (pixel, scallop) => scallop.color_at(pixel.position_2d(), colors, stage, map),
  )
}

fn Scallop.quad(self) -> Quad {
  (center, radius) = @shape.bounds(F32(@run.count))
  Quad.square(center, radius + shadow_width)
}

fn Scallop.color_at(
  self,
  at: Vec2,
  colors: gpu.Buffer<Stripe>,
  stage: Stage,
  map: Texture,
) -> Rgba? {
  true_ring = @shape.ring_at(at)
  angle = @shape.angle_at(at, true_ring)
  thickness = shell.thickness_at(angle)
  ring = @shape.wobbled(true_ring, angle)
  sweep = clamp(angle / stroke.half_sweep * 0.5 + 0.5, 0.001, 1)
  outside = (ring - @run.rings_at(sweep, colors)) * thickness
  if outside > shadow_width { return none }

  coverage = stage.coverage(outside)
  shadow = smoothstep(shadow_width, -0.5, outside).powi(2) * 0.85 * saturate(@run.laid * 0.2)
  if coverage == 0 { return black.with_alpha(shadow) }

  paper = @striped(ring, stage.pixel / thickness, colors) * @relief(at, ring, angle, outside)
  (lit(paper, at, stage, map) * coverage).with_alpha(max(coverage, shadow))
}

// `blur` is the width of a pixel, in rings. There's a groove between one arc and the next.
fn Scallop.striped(self, ring: F32, blur: F32, colors: gpu.Buffer<Stripe>) -> Rgb {
  seam = shading.round(ring)
  (inner, outer) = (@run.stripe(seam - 1, colors), @run.stripe(seam, colors))
  color = inner.color.mix(
    outer.color,
    saturate((ring - seam) / blur + 0.5) * saturate(outer.progress * 9),
  )
  groove = smoothstep(max(blur, 0.22), 0, abs(ring - seam)) * 0.42 / (1 + blur * blur * 4)
  color * (1 - groove + (fract(ring) - 0.5) * 0.1 / (1 + blur * 3))
}

// A shell bulges toward the viewer, and is lit from the upper left.
fn Scallop.relief(self, at: Vec2, ring: F32, angle: F32, outside: F32) -> F32 {
  (center, radius) = @shape.bounds(max(@run.laid, 8))
  facing_light = ((at - center) / radius).dot(vec2(-0.55, -0.6))
  fibers = noise(vec2(angle * ring * 1.1, ring * 2) + @shape.root)
  lip = smoothstep(-0.2, 0, outside)
  0.88 + facing_light * 0.25 + fibers * 0.16 + lip * 0.2
}

// Paper that the hollow has overtaken is the nest's far wall, which only the nursery lights.
fn lit(paper: Rgb, at: Vec2, stage: Stage, map: Texture) -> Rgb {
  here = field.sample(map, at)
  torn = here.hollow + (noise(at * 1.1) - 0.5) * 0.16 + (noise(at * 4.5) - 0.5) * 0.06
  is_behind = stage.coverage((0.5 - torn) * 2.2)

  overhang = smoothstep(0.3, 1.05, min(here.hollow, field.sample(map, at - vec2(0.6, 1)).hollow))
  far_wall = (paper + rgb(0.14, 0.04, 0.02)) * (here.glow() * (0.24 + stage.night * 0.1) + 0.02)
    * (0.25 + overhang * 0.75)

  // The outside curves away at its edge, and shows its pale fibers where it has been cut.
  roundness = mix(0.62, 1.05, smoothstep(0.3, 1, field.sample(map, at + vec2(1, 1.2)).bulk))
  cut_edge = smoothstep(0.36, 0.41, torn) * 0.55

  // At night the nursery's glow comes through the paper, as in a lantern.
  light = stage.light(at) + here.glow() * (stage.night * 2.1)
  near_wall = paper.mix(rgb(0.95, 0.87, 0.72), cut_edge) * light * roundness
  near_wall.mix(far_wall, is_behind)
}
