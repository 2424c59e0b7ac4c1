// The combs: striped cells that open downward, and the young in them.
import gpu
import graphics { RenderPass }
import shading {
  Quad, Rgb, Rgba, Vec2, abs, black, clamp, floor, fract, mix, noise, rgb, saturate, smoothstep,
  vec2,
}
import ../life/brood
import ../life/stroke { cell_depth, top_of }
import ../nest/building { arcs_per_cell }
import ../world { World }
import ./stage { Stage }
import ./stripes { Run, Stripe }

const silk: Rgb = rgb(0.95, 0.9, 0.78)

// `top` is the middle of its closed end, and `cold` is 1.0 or 0.0.
data Cup { top: Vec2, run: Run, growth: F32, cold: F32 }

pub fn draw(edit pass: RenderPass, world: World, stage: Stage) {
  var cups = List<Cup>(), list = List<Stripe>()
  for index, cell in world.building.cutaway.cells {
    cups.push(Cup {
      top: top_of(cell),
      run: stripes.add_run(edit list, world.building.cell_arcs[index], world),
      growth: world.brood.growth.get(index) else 0,
      cold: if world.building.is_cold(cell) { 1 } else { 0 },
    })
  }

  colors = gpu.Buffer.of(list)
  pass.draw_quads(
    gpu.Buffer.of(cups),
    :alpha,
    cup => Quad.rectangle(cup.top + vec2(0, 1.4), vec2(1.5, 3.6), 0),
    (pixel, cup) => cup.color_at(pixel.position_2d(), colors, stage),
  )
}

fn Cup.color_at(self, at: Vec2, colors: gpu.Buffer<Stripe>, stage: Stage) -> Rgba {
  shiver = (stage.time * 38 + @top.x * 2).sin() * 0.035 * @cold
  local = at - @top - vec2(shiver, 0)
  ring = stroke.cell_ring_at(local)
  laid = @run.rings_at(clamp(local.x + 0.5, 0.001, 1), colors)
  dome = vec2(local.x, min(local.y - 0.22, 0) * 1.6).length() - 0.54
  wall = stage.coverage(max(dome, (ring - laid) * cell_depth / arcs_per_cell)) * saturate(laid)

  facets = 0.95 - local.x * 0.55 - smoothstep(0.34, 0.52, abs(local.x)) * 0.5
  groove = smoothstep(0.22, 0, 1 - fract(ring)) * 0.35
  paper = @run.stripe(floor(ring), colors).color * (facets * (1 - groove))

  young = @young_at(local, stage)
  mouth = vec2(local.x, (local.y - laid * cell_depth / arcs_per_cell - 0.2) * 2.2).length() - 0.5
  opening = stage.coverage(mouth) * saturate(laid)
  inside = (paper * (0.08 + smoothstep(-0.12, 0, mouth) * 0.6)).mix(young.rgb(), young.a)
  color = inside.mix(paper, wall * (1 - opening))
  @frosted(color, at).with_alpha(max(max(wall, opening), young.a))
}

// A grub peers out of the cell's mouth as it fattens, and then closes it with a dome of silk.
fn Cup.young_at(self, local: Vec2, stage: Stage) -> Rgba {
  if @growth < 0.12 { return black.with_alpha(0) }
  if @growth >= brood.capping {
    offset = local - vec2(0, cell_depth + 0.22)
    shade = 0.95 - offset.x * 0.5 - (offset.length() * 2).powi(4) * 0.4
    return (silk * shade).with_alpha(stage.coverage((offset * vec2(1, 0.85)).length() - 0.48))
  }

  fatness = @growth / brood.capping
  wriggle = (stage.time * 2.3 + @top.x * 5 + @top.y).sin() * (1 - @cold)
  offset = local - vec2(wriggle * 0.06, cell_depth + 0.15 + fatness * 0.15 + wriggle * 0.05)
  eyes = smoothstep(0.075, 0.04, vec2(abs(offset.x) - 0.11, offset.y - 0.14).length())
  skin = rgb(1, 0.72, 0.36) * (0.9 - offset.x * 0.8) * (1 - eyes * 0.9)
  skin.with_alpha(stage.coverage(offset.length() - mix(0.22, 0.36, fatness)))
}

// A cold cell is lit blue, and glitters with frost.
fn Cup.frosted(self, color: Rgb, at: Vec2) -> Rgb {
  frost = smoothstep(0.55, 0.8, noise(at * 6))
  (color * rgb(1, 0.93, 0.82)).mix(
    color * rgb(0.35, 0.5, 0.65) + rgb(0.04, 0.15, 0.36) * (1 + frost * 2),
    @cold,
  )
}
