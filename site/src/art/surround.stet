// What's outside the room, when the picture has another shape. The room is mounted on plain card,
// with a scalloped border, as a picture on a classroom's wall might be.
import gpu
import graphics { RenderPass }
import shading { Quad, Rgb, Rgba, Vec2, abs, fract, saturate, smoothstep, srgb, vec2 }
import ./stage { Stage }

// None of the room's light falls on these, so they're as clear by night as by day.
const card: Rgb = srgb(0x665663)
const border: Rgb = srgb(0xeadfc6)
const gilt: Rgb = srgb(0xb98a35)

const scallop_width: F32 = 2

pub fn draw(edit pass: RenderPass, stage: Stage) {
  (corner, size) = (stage.camera.top_left, stage.camera.size)
  if stage.past_wall(corner) <= 0 and stage.past_wall(corner + size) <= 0 { return }
  pass.draw_quads(
    gpu.Buffer.of([corner + size / 2]),
    :alpha,
    center => Quad.rectangle(center, size, 0),
    (pixel, _) => color_at(pixel.position_2d(), stage),
  )
}

fn color_at(at: Vec2, stage: Stage) -> Rgba {
  out = stage.past_wall(at)
  past_edges = (at - stage.room / 2).map(abs) - stage.room / 2
  along = if past_edges.x > past_edges.y { at.y } else { at.x }
  from_scallop = vec2((fract(along / scallop_width) - 0.5) * scallop_width, out - 1).length()
  outside = min(out - 1, from_scallop - scallop_width / 2)
  (card * (0.55 + 0.45 * smoothstep(-0.3, 0.7, outside)))
    .mix(border, stage.coverage(outside))
    .mix(gilt, stage.coverage(min(out - 0.3, from_scallop - 0.22)))
    .with_alpha(saturate(out / stage.pixel))
}
