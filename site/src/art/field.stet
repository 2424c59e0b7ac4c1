// A small, blurred map of the nests, which other shaders read. It turns square tiles into smooth
// outlines, shadows and glows.
import gpu
import graphics { Frame, Texture }
import shading { Camera2d, Quad, Rgb, Rgba, Vec2, rgb, rgba, saturate, transparent, vec2 }
import ../nest/geometry { center_of }
import ../rules/grid { Spot }
import ../rules/way_out
import ../world { World }

const side: F32 = F32(grid.side)
const resolution = 2 * grid.side

// Each is about 0.0 away from the thing, and 1.0 in the thick of it.
pub data Sample { hollow: F32, warmth: F32, cold: F32, bulk: F32 }

pub fn sample(field: Texture, at: Vec2) -> Sample {
  texel = field.sample(at / side)
  Sample { hollow: texel.r, warmth: texel.g, cold: texel.b, bulk: texel.a }
}

// The light of the nursery, which is amber where its cells are warm and blue where they're cold.
pub fn Sample.glow(self) -> Rgb {
  rgb(1, 0.62, 0.3) * max(@warmth, 0).pow(0.6) + rgb(0.1, 0.4, 1) * max(@cold, 0).pow(0.6)
}

data Blob { at: Vec2, radius: F32, amounts: Rgba }

// A blob that adds up to `amounts` over all the tiles that it covers.
fn spread(spot: Spot, radius: F32, amounts: Rgba) -> Blob {
  Blob { at: center_of(spot), radius, amounts: amounts * (0.955 / (radius * radius)) }
}

fn Blob.amounts_at(self, at: Vec2) -> Rgba {
  @amounts * saturate(1 - ((at - @at) / @radius).length_squared()).powi(2)
}

pub fn render(edit frame: Frame, world: World, is_cut_open: Bool) -> Texture {
  blobs = gpu.Buffer.of(blobs_of(world, is_cut_open))
  frame.render_to_texture(resolution, resolution, transparent, (edit pass) => {
    pass.camera = Camera2d { top_left: Vec2.zero(), size: vec2(side, side) }
    pass.draw_quads(
      blobs,
      :sum,
      blob => Quad.square(blob.at, blob.radius),
      (pixel, blob) => blob.amounts_at(pixel.position_2d()),
    )
  })
}

// What a shader would read as the `hollow` of a place.
pub fn hollow_at(world: World, at: Vec2, is_cut_open: Bool) -> F32 {
  blobs_of(world, is_cut_open).sum(blob => blob.amounts_at(at).r)
}

fn blobs_of(world: World, is_cut_open: Bool) -> List<Blob> {
  var blobs = List<Blob>()
  for spot, tile in world.building.cutaway.tiles {
    bulk: F32 = if world.building.envelope.is_papered[spot] { 1 } else { 0 }
    match tile {
      :air | :flyway | :wall | :wood => {}
      :hollow | :comb if is_cut_open or is_doorway(spot, world) =>
        blobs.push(spread(spot, 2.4, rgba(1, 0, 0, bulk)))
      else => blobs.push(spread(spot, 3.5, rgba(0, 0, 0, bulk)))
    }
  }

  // The blur would round a tunnel's end off and shut it, so the hollow runs on over the porch.
  for entrance in world.building.cutaway.entrances {
    for spot in grid.around(entrance, 3).filter(spot => way_out.is_on_porch(spot, entrance)) {
      blobs.push(spread(spot, 2.4, rgba(1, 0, 0, 0)))
    }
  }

  for cell in world.building.cutaway.cells {
    amounts = if world.building.is_cold(cell) { rgba(0, 0, 4, 0) } else { rgba(0, 4, 0, 0) }
    blobs.push(spread(cell.mouth(), 25, amounts))
  }

  blobs
}

// The end of the tunnel shows even when the nest is whole.
fn is_doorway(spot: Spot, world: World) -> Bool {
  world.building.cutaway.entrances.any(entrance => grid.distance_squared(spot, entrance) <= 18)
}
