// The stalks that the combs hang by. They stand behind the cut, so they're in shadow, and wasps
// walk past in front of them. Each is drawn as a tail of its comb's first arc.
import gpu
import graphics { RenderPass, Texture }
import shading { Quad, Rgb, Rgba, Vec2, abs, rgb, smoothstep, vec2 }
import ../nest/building { Building }
import ../nest/comb
import ../nest/geometry { center_of }
import ./dyes
import ./field
import ./stage { Stage }

data Stalk { foot: Vec2, length: F32, color: Rgb }

pub fn draw(edit pass: RenderPass, building: Building, stage: Stage, map: Texture) {
  stalks = comb.first_cells(building.cutaway).map(index => stalk_of(index, building))
  pass.draw_quads(
    gpu.Buffer.of(stalks),
    :alpha,
    stalk => Quad.stroke(stalk.foot, stalk.foot - vec2(0, stalk.length), 1),
    (pixel, stalk) => stalk.color_at(pixel.position_2d(), stage, map),
  )
}

fn stalk_of(index: Size, building: Building) -> Stalk {
  cell = building.cutaway.cells[index]
  Stalk {
    foot: center_of(cell.top()) - vec2(0, 0.5),
    length: F32(comb.stalk_length(cell, building.nests[cell.nest].plot)),
    color: dyes.color_of(building.ledger.arcs[building.cell_arcs[index][0]].dye),
  }
}

fn Stalk.color_at(self, at: Vec2, stage: Stage, map: Texture) -> Rgba {
  local = at - @foot
  from_waist = local.y / @length * 2 + 1
  half_width = 0.19 + min(from_waist.powi(4), 1) * 0.4
  outside = max(abs(local.x) - half_width, (abs(from_waist) - 1.1) * @length / 2)

  // The near wall hides the top of the first stalk, once there is a wall.
  here = field.sample(map, at)
  shown = max(smoothstep(0.45, 0.6, here.hollow), smoothstep(0.4, 0.2, here.bulk))
  (@color * rgb(1, 0.8, 0.6) * (0.42 - local.x / half_width * 0.2)).with_alpha(
    stage.coverage(outside) * shown
  )
}
