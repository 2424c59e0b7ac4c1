// The passage, as a line of light that runs in from each entrance and branches to every comb.
import gpu
import graphics { RenderPass }
import shading { Quad, Rgba, Vec2, fract, rgb, smoothstep, vec2 }
import ../nest/comb
import ../nest/geometry { center_of, distance_to_line }
import ../rules/cutaway { Cutaway }
import ../rules/grid { Spot }
import ./stage { Stage }

// `steps` counts from the entrance.
data Link { from: Vec2, to: Vec2, steps: F32 }

pub fn draw(edit pass: RenderPass, cutaway: Cutaway, stage: Stage) {
  pass.draw_quads(
    gpu.Buffer.of(links_of(cutaway)),
    :max,
    link => Quad.stroke(link.from, link.to, 0.8),
    (pixel, link) => link.color_at(pixel.position_2d(), stage),
  )
}

fn links_of(cutaway: Cutaway) -> List<Link> {
  var links = Map<Spot, Link>()
  for index in comb.first_cells(cutaway) {
    passage = cutaway.passage_to(index)
    var from = center_of(passage[0]) + vec2(0, 3)
    for steps, spot in passage {
      to = comb.lane(cutaway, spot)
      links[spot] = Link { from, to, steps: if steps == 0 { -2 } else { F32(steps) } }
      from = to
    }
  }

  links.values()
}

fn Link.color_at(self, at: Vec2, stage: Stage) -> Rgba {
  distance = distance_to_line(at, @from, @to)
  along = @steps + (at - @from).dot((@to - @from).normalize_or_zero())
  pulse = smoothstep(0.5, 0.95, fract(along / 5 - stage.time * 1.2))
  core = stage.coverage(distance - 0.13 - pulse * 0.16)
  (rgb(0.55, 1, 0.6) * (core * (0.7 + pulse * 0.5) + smoothstep(0.8, 0, distance) * 0.12)).opaque()
}
