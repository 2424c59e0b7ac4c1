// The draft: a snowflake where it starts, and wisps of cold air.
import gpu
import graphics { RenderPass }
import math { tau }
import shading { Quad, Rgb, Rgba, Vec2, abs, direction, modulo, rgb, smoothstep, vec2 }
import ../life/draft { Draft, wisp_seconds }
import ../nest/geometry { distance_to_line }
import ./stage { Stage }

const ice: Rgb = rgb(0.55, 0.82, 1)

// One straight piece of a wisp, with its opacity at each end.
data Piece { from: Vec2, to: Vec2, from_alpha: F32, to_alpha: F32 }

data Flake { at: Vec2, radius: F32 }

pub fn draw(edit pass: RenderPass, wind: Draft, source: Vec2?, stage: Stage) {
  pass.draw_quads(
    gpu.Buffer.of(pieces_of(wind)),
    :alpha,
    piece => piece.quad(),
    (pixel, piece) => {
      alpha = shading.mix(piece.from_alpha, piece.to_alpha, pixel.uv.x)
      ice.with_alpha(alpha * smoothstep(0.5, 0, abs(pixel.uv.y - 0.5)))
    },
  )

  flakes: List<Flake> = if source is some(at) {
    [Flake { at, radius: 1.2 + wind.strength * 1.3 }]
  } else {
    []
  }

  pass.draw_quads(
    gpu.Buffer.of(flakes),
    :alpha,
    flake => Quad.square(flake.at, flake.radius * 3),
    (pixel, flake) => flake.color_at(pixel.position_2d(), stage),
  )
}

fn pieces_of(wind: Draft) -> List<Piece> {
  var pieces = List<Piece>()
  for wisp in wind.wisps {
    alpha = smoothstep(0, 0.15, wisp.age) * smoothstep(wisp_seconds, 0.6, wisp.age) * 0.5
    for k in 1..wisp.trail.size {
      pieces.push(Piece {
        from: wisp.trail[k - 1],
        to: wisp.trail[k],
        from_alpha: alpha * taper(k - 1),
        to_alpha: alpha * taper(k),
      })
    }
  }

  pieces
}

fn taper(joint: Int) -> F32 { smoothstep(0, 1, F32(joint)) * smoothstep(8, 1, F32(joint)) }

fn Piece.quad(self) -> Quad {
  half = (@to - @from) / 2
  Quad { center: @from + half, across: half, down: half.normalize_or_zero().perpendicular() * 0.17 }
}

// Its six arms are alike, so this folds a place onto half of one.
fn Flake.color_at(self, at: Vec2, stage: Stage) -> Rgba {
  offset = (at - @at) / @radius
  angle = offset.y.atan2(offset.x + 0.0001) + stage.time * 0.5
  folded = direction(abs(modulo(angle, tau / 6) - tau / 12)) * offset.length()
  arm = distance_to_line(folded, Vec2.zero(), vec2(1, 0))
  twigs = min(
    distance_to_line(folded, vec2(0.35, 0), vec2(0.55, 0.22)),
    distance_to_line(folded, vec2(0.68, 0), vec2(0.84, 0.17)),
  )
  crystal = stage.coverage((min(arm, twigs) - 0.04) * @radius)
  mist = smoothstep(3, 0, offset.length()).powi(3) * 0.22
  ice.mix(shading.white, crystal * 0.7).with_alpha(max(crystal, mist))
}
