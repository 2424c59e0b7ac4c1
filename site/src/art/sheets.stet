// The sheets on the wall, with a bite out of them for each mouthful that has been taken.
import gpu
import graphics { RenderPass, Texture }
import shading { Quad, Rgb, Rgba, Vec2, black, direction, exp, noise, rgb, smoothstep, vec2, white }
import ../life/pinboard { Hanging, inside_bite, outside_edges }
import ../nest/geometry
import ../world { World }
import ./dyes
import ./field
import ./stage { Stage }

// A child has to be able to tell the colors apart, even at night.
const least_light: Rgb = rgb(0.42, 0.42, 0.48)

// A sheet is cut away wherever the map has this much hollow.
const cut_at: F32 = 0.4

// What the shader needs to draw one sheet on this frame.
data DrawnSheet { at: Vec2, across: Vec2, scale: F32, color: Rgb, bitten: F32 }

pub fn draw(edit pass: RenderPass, world: World, stage: Stage, map: Texture) {
  pass.draw_quads(
    gpu.Buffer.of(back_to_front(world).map(sheet => as_drawn(sheet, world.time))),
    :alpha,
    sheet => Quad.square(sheet.at, 8 * sheet.scale),
    (pixel, sheet) => sheet.color_at(pixel.position_2d(), stage, map),
  )
}

// A sheet whose color has been changed stays under any that were pinned over it.
fn back_to_front(world: World) -> List<Hanging> {
  world.sheets().sorted_by(sheet => sheet.original)
}

// A new sheet is pressed onto the wall, and swings until it settles. A new color doesn't stir it.
fn as_drawn(sheet: Hanging, time: F64) -> DrawnSheet {
  age = F32(time - sheet.pinned_since)
  DrawnSheet {
    at: sheet.pinned.at,
    across: direction(sheet.pinned.tilt + (age * 9).sin() * exp(-age * 3) * 0.25),
    scale: 1 + exp(-age * 12) * 0.3,
    color: dyes.color_of(sheet.paper.dye),
    bitten: F32(sheet.paper.bitten),
  }
}

// ## Whether there's a sheet at a place

// A tap and the lens both ask that, and their answers differ in two ways.
// - A tap finds a new sheet as it's drawn, enlarged and swinging. The lens takes it to be at rest.
// - For a tap the cut has the blurred edge that's drawn, and it takes in the porch and the end of
//   the tunnel even in a whole nest. For the lens it's just an open nest's square tiles.

// For a tap: the number of the sheet whose paper is drawn on top, if any. It looks past wasps and
// pins.
pub fn shown_at(world: World, at: Vec2, is_cut_open: Bool) -> Size? {
  top = try back_to_front(world).last_where(sheet => as_drawn(sheet, world.time).has_paper_at(at))
  if field.hollow_at(world, at, is_cut_open) < cut_at { top.number } else { none }
}

// For the lens: whether a sheet hides any arc that's at a place.
pub fn is_behind_sheet(world: World, at: Vec2, is_cut_open: Bool) -> Bool {
  tile = world.building.cutaway.tiles[geometry.spot_under(at)]
  if is_cut_open and tile is :hollow | :comb { return false }
  world.sheets().any(sheet => sheet.covers(at))
}

// ## One sheet's pixels

fn DrawnSheet.local(self, at: Vec2) -> Vec2 { geometry.seen_along(at - @at, @across) / @scale }

fn DrawnSheet.has_paper_at(self, at: Vec2) -> Bool { pinboard.has_paper_at(@local(at), @bitten) }

fn DrawnSheet.color_at(self, at: Vec2, stage: Stage, map: Texture) -> Rgba {
  // A nest can grow behind a sheet. The cut goes through both, so that the way in is never hidden.
  uncut = stage.coverage((field.sample(map, at).hollow - cut_at) * 2.2)
  local = @local(at)
  (outside, bite) = (outside_edges(local), inside_bite(local, @bitten))
  coverage = stage.coverage(max(outside, bite))
  lifted = local - vec2(0.25, 0.45)
  shadow =
    smoothstep(0.3, -0.2, max(outside_edges(lifted), inside_bite(lifted, @bitten) + 0.22)) * 0.5

  // Torn paper shows its pale fibers.
  fibers = noise(local * vec2(9, 3)) * 0.08 + noise(local * 0.4 + @at) * 0.14
  sheet = (@color * (0.86 + fibers - local.y * 0.015)).mix(white, smoothstep(-0.14, 0, bite) * 0.3)
  black.mix(
    with_pin(sheet, local - pinboard.pin, stage) * stage.light(at).max(least_light),
    coverage,
  ).with_alpha(max(coverage, shadow) * uncut)
}

fn with_pin(sheet: Rgb, from_pin: Vec2, stage: Stage) -> Rgb {
  shadow = smoothstep(0.6, 0.2, (from_pin - vec2(0.12, 0.2)).length())
  brass = rgb(0.4, 0.26, 0.08).mix(rgb(1, 0.9, 0.6), smoothstep(0.4, 0, (from_pin + 0.12).length()))
  (sheet * (1 - shadow * 0.55)).mix(brass, stage.coverage(from_pin.length() - 0.36))
}
