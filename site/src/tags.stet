// The numbered tags that tell the nests apart. The page lays them over the picture.
import shading { Vec2, vec2 }
import ./art/lens
import ./art/look { Look }
import ./rules/cutaway { Cutaway }
import ./rules/grid { Spot }
import ./rules/way_out
import ./world { World }

// A tag is as tall as a rafter, unless that would be too few pixels to read.
const usual_side = 3
const least_pixels: F32 = 18

// A tag is drawn this far inside its square, since the hollow's outline is a little ragged.
const margin: F32 = 0.25

// The steps from a tag's usual place to the others that it may take, with the nearest first.
const detours: List<(Int, Int)> = List
  .filled_by(49 * 49, k => (k % 49 - 24, k / 49 - 24))
  .sorted_by(((right, down)) => right * right + down * down)

// A tag has a square of tiles to itself.
pub data Tag { nest: Size, left: Int, top: Int, side: Int }

// What the page draws, in pixels from the picture's top left corner.
pub data Label { key number: Int, corner: Vec2, width: F32 }

// `scale` is the pixels in a tile, and `origin` is the place that's at the picture's corner.
pub fn labels(world: World, look: Look, origin: Vec2, scale: F32) -> List<Label> {
  side = (least_pixels / scale + 2 * margin).ceil().to_int_clamped(usual_side, grid.side)
  hang(world, side).filter(tag => not tag.is_under_lens(look)).map(tag => Label {
    number: tag.nest + 1,
    corner: (tag.corner() + margin - origin) * scale,
    width: (F32(tag.side) - 2 * margin) * scale,
  })
}

fn Tag.corner(self) -> Vec2 { vec2(F32(@left), F32(@top)) }

// There it would hide the cells that the glass shows.
fn Tag.is_under_lens(self, look: Look) -> Bool {
  center = look.lens?.center else return false
  (center.max(@corner()).min(@corner() + F32(@side)) - center).length() < lens.radius
}

// Each goes on the rafter over its nest, or as near there as it can. A lone nest needs none.
fn hang(world: World, side: Int) -> List<Tag> {
  claim if world.building.nests.size < 2 { result.is_empty() }

  // No tag is over a cell, a hollow or an entrance, whichever nest those belong to.
  claim every tag in result { tag.hides_nothing(world.building.cutaway) }

  var tags = List<Tag>()
  if world.building.nests.size < 2 { return tags }
  for nest, home in world.building.nests {
    left = grid.column(home.plot.anchor) - side / 2
    top = grid.row(home.plot.anchor) - 2 - side / 2
    for (right, down) in detours {
      tag = Tag { nest, left: left + right, top: top + down, side }
      if tag.is_in_room(world.size)
          and not tags.any(other => other.overlaps(tag))
          and tag.is_clear(world.building.cutaway) {
        tags.push(tag)
        break
      }
    }
  }

  tags
}

spec fn Tag.hides_nothing(self, cutaway: Cutaway) -> Bool {
  every y in 0..grid.side {
    every x in 0..grid.side {
      spot = Spot(y * grid.side + x)
      if @left <= x < @left + @side and @top <= y < @top + @side {
        cutaway.tiles[spot] is not :comb | :hollow and not cutaway.entrances.has(spot)
      }
    }
  }
}

fn Tag.is_in_room(self, size: Vec2) -> Bool {
  @left >= 0 and @top >= 0 and F32(@left + @side) <= size.x and F32(@top + @side) <= size.y
}

fn Tag.overlaps(self, other: Tag) -> Bool {
  (@left - other.left).abs() < @side and (@top - other.top).abs() < @side
}

// The way in is drawn from the far end of the porch.
fn Tag.is_clear(self, cutaway: Cutaway) -> Bool {
  claim if result { @hides_nothing(cutaway) }

  every y in @top..@top + @side {
    every x in @left..@left + @side {
      grid.spot_at(x, y) is some(spot)
        and cutaway.tiles[spot] is not :comb | :hollow
        and not cutaway.entrances.any(entrance => way_out.is_on_porch(spot, entrance))
    }
  }
}
