// The sheets on the wall, with a bite out of them for each mouthful that has been taken.
import gpu
import graphics { RenderPass, Texture }
import shading { Quad, Rgb, Rgba, Vec2, black, direction, exp, noise, rgb, smoothstep, vec2, white }
import ../life/pinboard { inside_bite, outside_edges }
import ../nest/geometry
import ../world { World }
import ./dyes
import ./field
import ./stage { Stage }

// A child has to be able to tell the colors apart, even at night.
const least_light: Rgb = rgb(0.42, 0.42, 0.48)

data Sheet { at: Vec2, across: Vec2, scale: F32, color: Rgb, bitten: F32 }

pub fn draw(edit pass: RenderPass, world: World, stage: Stage, map: Texture) {
  pass.draw_quads(
    gpu.Buffer.of(sheets_of(world)),
    :alpha,
    sheet => Quad.square(sheet.at, 8 * sheet.scale),
    (pixel, sheet) => sheet.color_at(pixel.position_2d(), stage, map),
  )
}

fn sheets_of(world: World) -> List<Sheet> {
  var sheets = List<Sheet>()
  for index, sheet in world.building.ledger.sheets {
    if sheet.is_gone() { continue }

    // A new sheet is pressed onto the wall, and swings until it settles.
    pinned = world.board[index]
    age = F32(world.time - pinned.since)
    across = direction(pinned.tilt + (age * 9).sin() * exp(-age * 3) * 0.25)
    sheets.push(Sheet {
      at: pinned.at,
      across,
      scale: 1 + exp(-age * 12) * 0.3,
      color: dyes.color_of(sheet.dye),
      bitten: F32(sheet.bitten),
    })
  }

  sheets
}

fn Sheet.color_at(self, at: Vec2, stage: Stage, map: Texture) -> Rgba {
  // A nest can grow behind a sheet. The cut goes through both, so that the way in is never hidden.
  uncut = stage.coverage((field.sample(map, at).hollow - 0.4) * 2.2)
  local = geometry.seen_along(at - @at, @across) / @scale
  (outside, bite) = (outside_edges(local), inside_bite(local, @bitten))
  coverage = stage.coverage(max(outside, bite))
  lifted = local - vec2(0.25, 0.45)
  shadow =
    smoothstep(0.3, -0.2, max(outside_edges(lifted), inside_bite(lifted, @bitten) + 0.22)) * 0.5

  // Torn paper shows its pale fibers.
  fibers = noise(local * vec2(9, 3)) * 0.08 + noise(local * 0.4 + @at) * 0.14
  sheet = (@color * (0.86 + fibers - local.y * 0.015)).mix(white, smoothstep(-0.14, 0, bite) * 0.3)
  black.mix(
    with_pin(sheet, local - pinboard.pin, stage) * stage.light(at).max(least_light),
    coverage,
  ).with_alpha(max(coverage, shadow) * uncut)
}

fn with_pin(sheet: Rgb, from_pin: Vec2, stage: Stage) -> Rgb {
  shadow = smoothstep(0.6, 0.2, (from_pin - vec2(0.12, 0.2)).length())
  brass = rgb(0.4, 0.26, 0.08).mix(rgb(1, 0.9, 0.6), smoothstep(0.4, 0, (from_pin + 0.12).length()))
  (sheet * (1 - shadow * 0.55)).mix(brass, stage.coverage(from_pin.length() - 0.36))
}
