// Where the next nursery cell should go. Cells hang side by side in combs, and the combs hang one
// below another, from the place where the nest is anchored to its rafter.
import shading { Vec2 }
import ../rules/cutaway { Cell, Cutaway, Door }
import ../rules/grid { Spot }
import ../rules/warmth { Wall }
import ./entrance
import ./geometry { center_of }
import ./plot { Plot }

// The rows from an anchor to the first comb's doors, and from those to the next comb's.
const first_drop = 6
const comb_spacing = 4

// The hollow reaches this far around each cell, which leaves a way past the end of every comb.
const elbow_room = 3

// A cell needs this many rows under its door with no wood or floor, for its wall and the tunnel.
const clear_rows_below = 10

// A comb is its nest's cells whose doors are in one row. `left` and `right` are its end columns.
pub data Comb { row: Int, left: Int, right: Int }

// From the top down.
pub fn combs_of(cutaway: Cutaway, nest: Size) -> List<Comb> {
  var combs = Map<Int, Comb>()
  for cell in cutaway.cells {
    if cell.nest != nest { continue }
    (x, row) = (grid.column(cell.door), grid.row(cell.door))
    edit comb = combs.get_or_insert(row, Comb { row, left: x, right: x })
    (comb.left, comb.right) = (min(comb.left, x), max(comb.right, x))
  }

  combs.values()
}

// The cell that each comb began with, as its place among the cutaway's cells.
pub fn first_cells(cutaway: Cutaway) -> List<Size> {
  var firsts = Map<(Size, Int), Size>()
  for index, cell in cutaway.cells {
    _ = firsts.get_or_insert((cell.nest, grid.row(cell.door)), index)
  }

  firsts.values()
}

// A comb's first cell hangs by a stalk, from the rafter or from the comb above.
pub fn stalk_length(cell: Cell, home: Plot) -> Int {
  (if first_cell(cell.nest, home.anchor) == cell { first_drop } else { comb_spacing }) - 2
}

pub fn first_cell(nest: Size, anchor: Spot) -> Cell? {
  cell_at(nest, grid.column(anchor), grid.row(anchor) + first_drop)
}

// Whether a cell is in one of the rows where this nest's combs can hang.
pub fn is_in_a_row(cell: Cell, home: Plot) -> Bool {
  drop = grid.row(cell.door) - grid.row(home.anchor) - first_drop
  drop >= 0 and drop % comb_spacing == 0
}

fn cell_at(nest: Size, x: Int, y: Int) -> Cell? {
  Cell { nest, door: try Door.of(try grid.spot_at(x, y)) }
}

// The place to cross a tile of the passage, which keeps a little away from any comb beside it.
pub fn lane(cutaway: Cutaway, spot: Spot) -> Vec2 {
  var away = Vec2.zero()
  for near in grid.around(spot, 1) {
    if cutaway.tiles[near] == :comb { away += center_of(spot) - center_of(near) }
  }

  center_of(spot) + away.normalize_or_zero() * 0.6
}

// The tiles to hollow out for a cell.
pub fn room_for(cell: Cell) -> List<Spot> { grid.around(cell.mouth(), elbow_room) }

// Open air that a cell's room would break through to, if there is any.
pub fn bare_spot(cutaway: Cutaway, cell: Cell) -> Spot? {
  grid.around(cell.mouth(), elbow_room + 2).first_where(spot => cutaway.tiles[spot] == :air)
}

// The best few places for a new cell, with the best first.
pub fn sites(cutaway: Cutaway, nest: Size, home: Plot, walls: [Wall]) -> List<Cell> {
  claim every cell in result { cell.nest == nest }

  heart = center_of(warmth.heart_of(cutaway, nest) else return [])
  places = edges_of(cutaway, nest)
    .filter(cell => nest_length(cell, home.anchor, heart) < F32(home.radius) * 1.7)
    .filter(cell => not can_never_fit(cutaway, cell))
  ranked = places
    .map(cell => (nest_length(cell, home.anchor, heart) - shelter(cell, walls), cell))
    .sorted_by(site => site.0)
  prove every site in ranked { site.1.nest == nest }
  best = ranked.first() else return []
  ranked.filter(site => site.0 < best.0 + 2).map(site => site.1)
}

// Both ends of each comb, and the start of a new one under the last. That waits until the last has
// four cells, unless there's no room for them, as under the peak of a roof.
fn edges_of(cutaway: Cutaway, nest: Size) -> List<Cell> {
  claim every cell in result { cell.nest == nest }

  combs = combs_of(cutaway, nest)
  var cells = combs.flat_map(comb => comb.ends(nest))
  if combs.last() is some(last)
      and (last.right - last.left >= 3
        or last.ends(nest).all(end => meets_wood_or_wall(cutaway, end))) {
    if cell_at(nest, (last.left + last.right) / 2, last.row + comb_spacing) is some(cell) {
      cells.push(cell)
    }
  }

  cells
}

fn Comb.ends(self, nest: Size) -> List<Cell> {
  [@left - 1, @right + 1].filter_map(x => cell_at(nest, x, @row))
}

// How long an egg-shaped nest would have to be to take in this cell. The egg hangs from the anchor
// through the heart, so a nest that has been drawn to one side stays there.
fn nest_length(cell: Cell, anchor: Spot, heart: Vec2) -> F32 {
  (offset, to_heart) = (center_of(cell.mouth()) - center_of(anchor), heart - center_of(anchor))
  depth = offset.y - 2
  aside = offset.x - to_heart.x * min(offset.y / to_heart.y, 1.15)
  depth + aside * aside * (1.2 + 0.4 * offset.y / to_heart.y) / depth
}

// Wasps like to build behind a thick wall.
fn shelter(cell: Cell, walls: [Wall]) -> F32 {
  nearest = walls.sorted_by(wall => grid.distance_squared(wall.inner, cell.mouth()))
  F32(nearest[..min(nearest.size, 4)].sum(wall => Int(wall.thickness))) * 0.4
}

// Whether waiting for more paper would never make room for this cell.
fn can_never_fit(cutaway: Cutaway, cell: Cell) -> Bool {
  is_over_floor = any down in 1..=clear_rows_below {
    cutaway.tiles[grid.shifted(cell.door, 0, down) else cell.door] is :wall | :wood
  }

  near = grid.around(cell.mouth(), elbow_room + 2)
  if is_over_floor or meets_wood_or_wall(cutaway, cell) { return true }
  if near.any(spot => is_needed_as_a_way(cutaway, cell, spot)) { return true }

  // Its own nest's porch is only in the way if the entrance can't move down.
  near.any(spot => entrance.porch_at(cutaway, spot) == cell.nest)
    and entrance.next_place(cutaway, cell.nest) is none
}

// Whether a rafter or the room's wall is in the space that would be hollowed out for this cell.
fn meets_wood_or_wall(cutaway: Cutaway, cell: Cell) -> Bool {
  room_for(cell).any(spot => cutaway.tiles[spot] is :wall | :wood)
}

// Whether a tile near this cell is a flyway, or is part of another nest's passage or porch.
fn is_needed_as_a_way(cutaway: Cutaway, cell: Cell, spot: Spot) -> Bool {
  if cutaway.tiles[spot] == :flyway { return true }
  if cutaway.signs[spot] is some(sign) and sign.nest != cell.nest { return true }
  entrance.porch_at(cutaway, spot) is some(porch) and porch != cell.nest
}
