// Which cells are cold. A nest's wall is measured on many sides, and the cold seeps in wherever
// it's too thin for the chill outside.
import math { tau }
import ./cutaway { Cell, Cutaway }
import ./grid { Spot }
import ./way_out

pub const side_count = 48
pub type Side = Int where 0 <= it < side_count

// How many tiles of paper it takes to keep out the cold, on each side of a nest.
pub type Chills = List<u8> where it.size == side_count

// A wall starts at `inner`, and `gap` is the first open air beyond it. It has no gap if it's built
// up against a rafter, or if it ends in air that has to stay open.
pub data Wall { inner: Spot, gap: Spot?, thickness: u8, chill: u8 }

// The angle of a side, clockwise from the right.
pub fn angle_of(side: Int) -> F64 { F64(side) * tau / F64(side_count) }

// ## The rule

// How many more tiles of paper the wall needs. It's negative if there are some to spare.
pub fn Wall.shortfall(self) -> Int {
  if @gap is none { 0 } else { Int(@chill) - @thickness }
}

// The cold reaches 4 tiles in from a wall that's too thin, and 2 more for each tile that it lacks.
pub fn Wall.chills(self, cell: Cell) -> Bool {
  claim if @thickness >= @chill { not result }
  claim if @gap is not none
      and @thickness < @chill
      and grid.distance_squared(@inner, cell.mouth()) <= 36 {
    result
  }

  reach = 4 + 2 * @shortfall()
  @shortfall() > 0 and grid.distance_squared(@inner, cell.mouth()) <= reach * reach
}

// More paper never makes a cell cold, and nor does milder air.
pub proof fn paper_only_warms(wall: Wall, cell: Cell, thickness: u8, chill: u8) {
  claim if thickness >= wall.thickness and chill <= wall.chill and not wall.chills(cell) {
    not Wall { ..wall, thickness, chill }.chills(cell)
  }
}

pub fn is_cold(cell: Cell, walls: [Wall]) -> Bool { walls.any(wall => wall.chills(cell)) }

pub fn has_cold_cell(cutaway: Cutaway, nest: Size, chills: Chills) -> Bool {
  // The rule about new cells is stated with this function, so here is what it has to mean.
  spec measured = measure_walls(cutaway, nest, chills)
  claim every cell in cutaway.cells {
    every side, wall in measured {
      if cell.nest == nest
          and wall.gap is not none
          and wall.thickness < chills[side]
          and grid.distance_squared(wall.inner, cell.mouth()) <= 36 {
        result
      }
    }
  }

  claim if every side, wall in measured { wall.thickness >= chills[side] } { not result }

  walls = measure_walls(cutaway, nest, chills)
  cutaway.cells.any(cell => cell.nest == nest and is_cold(cell, walls))
}

// ## Measuring

// The middle of a nest's cells, or none if it has none.
pub fn heart_of(cutaway: Cutaway, nest: Size) -> Spot? {
  claim (result is none) == cutaway.cells.all(cell => cell.nest != nest)

  cells = cutaway.cells.filter(cell => cell.nest == nest)
  if cells.is_empty() { return none }
  x = cells.sum(cell => grid.column(cell.mouth())) + cells.size / 2
  y = cells.sum(cell => grid.row(cell.mouth())) + cells.size / 2
  grid.spot_at(x / cells.size, y / cells.size)
}

// The wall on each side, or no walls for a nest that has no cells.
pub fn measure_walls(cutaway: Cutaway, nest: Size, chills: Chills) -> List<Wall> {
  claim result.size == (if cutaway.cells.any(cell => cell.nest == nest) { side_count } else { 0 })
  claim every side, wall in result { wall.chill == chills[side] }

  heart = heart_of(cutaway, nest) else return []
  List.filled_by(side_count, side => measure_wall(cutaway, heart, side, chills[side]))
}

// A step toward each side, in thousandths of a tile.
const strides: List<(Int, Int)> = List.filled_by(side_count, side => {
  (across, down) = (angle_of(side).cos(), angle_of(side).sin())
  ((across * 1000.0).round().to_int_clamped(), (down * 1000.0).round().to_int_clamped())
})

// The tile that's this many steps from the heart, toward one side.
spec fn toward(side: Side, heart: Spot, steps: Int) -> Spot? {
  opaque

  (across, down) = strides[side]
  grid.shifted(heart, (across * steps + 500).floor_div(1000), (down * steps + 500).floor_div(1000))
}

// Walks outward from the heart, through the hollow and then through the wall.
fn measure_wall(cutaway: Cutaway, heart: Spot, side: Side, chill: u8) -> Wall {
  claim result.chill == chill

  // If the walk first meets paper at step `first`, or meets none, and comes out at step `out` into
  // air that may be papered, then the wall is just what lies between.
  claim every out in 1..2 * grid.side {
    every first in 1..=out {
      if toward(side, heart, out) is some(spot)
          and cutaway.tiles[spot] == :air
          and not is_left_open(spot, cutaway)
          and crosses_wall(cutaway, heart, side, first, out) {
        result.gap == spot and spans(result, heart, side, first, out)
      }
    }
  }

  (across, down) = strides[side]
  var wall = Wall { inner: heart, gap: none, thickness: 0, chill }
  for steps in 1..2 * grid.side {
    invariant every k in 1..steps {
      toward(side, heart, k) is some(passed) and cutaway.tiles[passed] is :hollow | :comb | :paper
    }

    invariant every first in 1..=steps {
      if crosses_wall(cutaway, heart, side, first, steps) { spans(wall, heart, side, first, steps) }
    }

    right = (across * steps + 500).floor_div(1000)
    next = grid.shifted(heart, right, (down * steps + 500).floor_div(1000))
    prove next == toward(side, heart, steps)
    spot = next else break
    match cutaway.tiles[spot] {
      :hollow | :comb if wall.thickness == 0 => wall.inner = spot
      :hollow | :comb | :paper => wall.thickness += 1
      :wall | :wood | :flyway => break
      :air => {
        if not is_left_open(spot, cutaway) { wall.gap = spot }
        break
      }
    }
  }

  wall
}

spec fn crosses_wall(cutaway: Cutaway, heart: Spot, side: Side, first: Int, out: Int) -> Bool {
  every steps in 1..out {
    toward(side, heart, steps) is some(spot) and match cutaway.tiles[spot] {
      :hollow | :comb => steps != first
      :paper => steps >= first
      else => false
    }
  }
}

spec fn spans(wall: Wall, heart: Spot, side: Side, first: Int, out: Int) -> Bool {
  wall.thickness == out - first
    and wall.inner == (if first == 1 { some(heart) } else { toward(side, heart, first - 1) })
}

// ## Air that stays open

// A shell is too coarse to fill the tile beside such air without filling that too.
fn is_left_open(spot: Spot, cutaway: Cutaway) -> Bool {
  // A wall that ends in such air never counts as thin, so there has to be little of it.
  claim if result {
    (any entrance in cutaway.entrances { grid.distance_squared(spot, entrance) <= 20 })
      or cutaway.floor - grid.row(spot) <= 4
      or any near in grid.around(spot, 1) { cutaway.tiles[near] == :flyway }
  }

  cutaway.entrances.any(entrance => way_out.is_on_porch(spot, entrance, margin: 1))
    or way_out.is_in_crawl_space(spot, cutaway, margin: 1)
    or grid.around(spot, 1).any(near => cutaway.tiles[near] == :flyway)
}
