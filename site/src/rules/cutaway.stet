// What fills each tile of the cutaway. Other modules can only change it through these methods, and
// none of them will shut a cell off from its nest's entrance, or an entrance from the room.
import ./grid { Spot, Tile, Tiles, are_neighbors, tile_count }
import ./passage { Signs }
import ./warmth { Chills }
import ./way_out

// A cell is two tiles deep, and opens downward onto its `door`.
pub type Door = Int where 2 * grid.side <= it < tile_count
pub data Cell { nest: Size, door: Door }

pub fn Cell.top(self) -> Spot { @door - 2 * grid.side }
pub fn Cell.mouth(self) -> Spot { @door - grid.side }

// A nest's number is its place in `entrances`. `floor` is the row of the room's floor.
pub type Cutaway {
  pub readonly floor: Int,
  pub readonly tiles: Tiles,
  pub readonly entrances: List<Spot> = [],
  pub readonly cells: List<Cell> = [],
  pub readonly signs: Signs,
}
  claim passage.are_true(@signs, @tiles, @entrances)
  claim is_open(@tiles, @entrances, @cells, @signs)
  // Nothing that's built shuts in an entrance, whichever nest that belongs to.
  claim every pub method { way_out.are_kept(old self, self) }

// Every entrance is in the open air, and every cell is standing and has a sign at its door.
fn is_open(tiles: Tiles, entrances: [Spot], cells: [Cell], signs: Signs) -> Bool {
  entrances.all(entrance => tiles[entrance] == :air) and cells.all(cell => {
    tiles[cell.top()] == :comb
      and tiles[cell.mouth()] == :comb
      and signs[cell.door]?.nest == cell.nest
  })
}

// An empty room of this many tiles, the outermost of which are its walls.
pub fn Cutaway.new(width: Int, height: Int) -> Cutaway {
  tiles = List.filled_by(tile_count, spot => {
    is_inside = 0 < spot % grid.side < width - 1 and 0 < spot / grid.side < height - 1
    if is_inside { Tile.air } else { Tile.wall }
  })

  Cutaway { floor: height - 1, tiles, signs: List.filled(tile_count, none) }
}

// ## The passage

// The tiles from a nest's entrance to one of its cells. There's always a way, for every cell.
pub fn Cutaway.passage_to(self, cell: Size) -> List<Spot> {
  require cell < @cells.size
  claim never panics
  claim result.first() == @entrances[@cells[cell].nest] and result.last() == @cells[cell].door
  claim every spot in result { @tiles[spot] is :air | :hollow }
  claim every k in 1..result.size { are_neighbors(result[k - 1], result[k]) }

  @way_to(@cells[cell].door)
}

// The same for any tile, or no tiles if it can't be reached.
pub fn Cutaway.way_to(self, goal: Spot) -> List<Spot> {
  claim if @signs[goal] is some(sign) {
    result.first() == @entrances[sign.nest] and result.last() == goal
  }

  claim every spot in result { @tiles[spot] is :air | :hollow }
  claim every k in 1..result.size { are_neighbors(result[k - 1], result[k]) }

  var sign = @signs[goal] else return []
  var way: List<Spot> = [goal]
  while sign.steps > 0 {
    decreases sign.steps
    invariant way.last() == goal and @signs[way[0]] == sign and @signs[goal]?.nest == sign.nest

    way.insert(0, sign.back)
    sign = @signs[sign.back] else panic("a sign points nowhere")
  }

  way
}

// ## Building

// Paper and rafters can only fill the open air, and never an entrance. Nor can paper fill the last
// way out from one. It returns false, and changes nothing, if the tile can't be filled.
pub fn Cutaway.fill(edit self, spot: Spot, tile: Tile) -> ignorable Bool {
  spec is_free = (old @tiles)[spot] == :air
    and not (old @entrances).has(spot)
    and (way_out.open_air.has(tile) or not way_out.is_cut_by(old self, [spot]))
  claim result == is_free
  claim @tiles[spot] == (if is_free { tile } else { (old @tiles)[spot] })
  claim @cells == old @cells

  if @tiles[spot] != :air or @entrances.has(spot) { return false }
  if not way_out.open_air.has(tile) and way_out.is_cut_by(self, [spot]) { return false }
  @tiles[spot] = tile
  true
}

// Starts a nest that has no cells yet, unless its entrance wouldn't have a way out.
pub fn Cutaway.found(edit self, entrance: Spot) -> Bool {
  claim @cells == old @cells

  @remodel(@tiles, @entrances + [entrance], @cells)
}

// Hollows out `room`, and moves the nest's entrance. It returns false, and does neither, if that
// would shut in a cell or an entrance.
pub fn Cutaway.tunnel(edit self, nest: Size, room: [Spot], entrance: Spot) -> Bool {
  require nest < @entrances.size
  claim @cells == old @cells

  var entrances = @entrances
  entrances[nest] = entrance
  @remodel(hollowed(@tiles, room, entrances), entrances, @cells)
}

// Hollows out `room`, and hangs a cell there. It returns false, and does neither, if any of the
// nest's cells is cold, if something is in the way, or if a cell or an entrance would be shut in.
pub fn Cutaway.add_cell(edit self, cell: Cell, room: [Spot], chills: Chills) -> Bool {
  claim if warmth.has_cold_cell(old self, cell.nest, chills) { not result }
  claim if result { @cells == old @cells + [cell] } else { identical(self, old self) }
  claim @entrances == old @entrances

  if warmth.has_cold_cell(self, cell.nest, chills) { return false }
  var tiles = hollowed(@tiles, room, @entrances)
  if tiles[cell.top()] != :hollow or tiles[cell.mouth()] != :hollow { return false }
  tiles[cell.top()] = :comb
  tiles[cell.mouth()] = :comb
  @remodel(tiles, @entrances, @cells + [cell])
}

// Takes up a new plan, but only if it leaves a way to every cell, and shuts in no entrance.
fn Cutaway.remodel(
  edit self,
  take tiles: Tiles,
  take entrances: List<Spot>,
  take cells: List<Cell>,
) -> Bool {
  plan = signposted(@floor, tiles, entrances, cells) else return false
  if way_out.is_lost(self, plan) { return false }
  self = plan
  true
}

// It's none unless there's a way to every cell.
fn signposted(
  floor: Int,
  take tiles: Tiles,
  take entrances: List<Spot>,
  take cells: List<Cell>,
) -> Cutaway? {
  signs = passage.post_signs(tiles, entrances)
  if not is_open(tiles, entrances, cells, signs) { return none }
  Cutaway { floor, tiles, entrances, cells, signs }
}

fn hollowed(take tiles: Tiles, room: [Spot], entrances: [Spot]) -> Tiles {
  for spot in room {
    if tiles[spot] is :air | :paper and not entrances.has(spot) { tiles[spot] = :hollow }
  }

  tiles
}

// ## Keeping

// The signs are left out, since they're posted afresh.
pub data Kept { tiles: Tiles, entrances: List<Spot>, cells: List<Cell> }

pub fn Cutaway.kept(self) -> Kept { Kept { tiles: @tiles, entrances: @entrances, cells: @cells } }

// It's none unless it has the walls of a room of this size, its combs are just its cells, and
// there's a way to each of them. An old version may have shut in an entrance, and that's let be.
pub fn Kept.opened(self, width: Int, height: Int) -> Cutaway? {
  claim if result is some(cutaway) { identical(cutaway.kept(), self) }

  empty = Cutaway(width, height)
  if any spot, tile in @tiles { (tile == :wall) != (empty.tiles[spot] == :wall) } { return none }

  combs = Set.of(@cells.flat_map(cell => [cell.top(), cell.mouth()]))
  if combs.size != 2 * @cells.size or combs.size != @tiles.count(tile => tile == :comb) {
    return none
  }

  signposted(empty.floor, @tiles, @entrances, @cells)
}
