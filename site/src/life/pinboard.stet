// Where the sheets of paper hang, and where on a sheet each bite is taken.
import shading { Vec2, abs, direction, floor, noise, random, vec2 }
import ../nest/building { Building }
import ../nest/geometry { spot_under }
import ../rules/grid { Tile }
import ../rules/paper { Ledger, Sheet, sheet_size }

// ## The shape of a sheet

// A sheet is a grid of bites, with its pin near the top.
const columns = 14
const rows = sheet_size / columns
const bite_width: F32 = 0.56
const half_size: Vec2 = vec2(F32(columns), F32(rows)) * (bite_width / 2)
pub const pin: Vec2 = vec2(0, 0.9 - half_size.y)

// The middle of a square of that grid, from the middle of the sheet.
fn square_center(column: F32, row: F32) -> Vec2 {
  (vec2(column, row) + 0.5) * bite_width - half_size
}

fn square_place(square: Int) -> Vec2 { square_center(F32(square % columns), F32(square / columns)) }

// The squares in the order that they're eaten: raggedly, from the far corners in to the pin.
const eating_order: List<Int> = List.filled_by(sheet_size, square => square).sorted_by(square => {
  place = square_place(square)
  -((place - pin + vec2(1, 0)).length() + noise(place * 0.55 + 7) * 2.2 + random(square) * 0.3)
})

// For each square of a sheet, how many bites come before it.
const turns: List<F32> = List.filled_by(sheet_size, square => {
  F32(eating_order.find(square) else panic("a square is never eaten"))
})

// Here a place is measured from the sheet's middle. The shader and the lens both use these.
pub fn outside_edges(local: Vec2) -> F32 {
  max(abs(local.x) - half_size.x, abs(local.y) - half_size.y)
}

// How far a place is inside the nearest bite. It's negative where there's still paper.
pub fn inside_bite(local: Vec2, bitten: F32) -> F32 {
  square = ((local + half_size) / bite_width).map(floor)
  var deepest: F32 = -1
  for k in 0..9 {
    column = (square.x + F32(k % 3 - 1)).to_int_clamped(0, columns - 1)
    row = (square.y + F32(k / 3 - 1)).to_int_clamped(0, rows - 1)
    if turns[row * columns + column] >= bitten { continue }
    from_center = (local - square_center(F32(column), F32(row))).length()
    deepest = max(deepest, bite_width * 0.85 - from_center)
  }

  deepest
}

pub fn has_paper_at(local: Vec2, bitten: F32) -> Bool {
  outside_edges(local) < 0 and inside_bite(local, bitten) < 0
}

// ## The sheets on the wall

// Where a sheet was put up. Its color and its bites are in the ledger, under the same number, and
// both records stay when it's gone, since its arcs lead back to them.
// `is_treat` is true if a child put it there or changed its color. If its color was changed,
// `original` is the sheet that it was first pinned up as.
pub data Pinned { at: Vec2, tilt: F32, since: F64, is_treat: Bool = false, original: Size? = none }

// Whether it could be hanging in a room of this size, at this time.
pub fn Pinned.is_sound(self, size: Vec2, time: F64) -> Bool {
  0 < @at.x < size.x and 0 < @at.y < size.y and @tilt.abs() < 1 and 0.0 <= @since <= time
}

// Whether it's just where it was first pinned up, given the sheets that came before it.
pub fn Pinned.has_stayed(self, earlier: [Pinned]) -> Bool {
  first = earlier.get(@original else return true) else return false
  first.original is none and first.at == @at and first.tilt == @tilt
}

pub fn Pinned.bite_place(self, bite: Size) -> Vec2 {
  @at + square_place(eating_order[min(bite, sheet_size - 1)]).rotate(direction(@tilt))
}

// A sheet that's on the wall now, with both of its records. `original` is the number that it was
// first pinned up under, which is its own unless its color has changed, and `pinned_since` is when.
pub data Hanging { number: Size, paper: Sheet, pinned: Pinned, original: Size, pinned_since: F64 }

// The sheet with this number, or none if it's gone.
pub fn hanging(number: Size, ledger: Ledger, board: [Pinned]) -> Hanging? {
  (paper, pinned) = (ledger.sheets[number], board[number])
  if paper.is_gone() { return none }
  original = pinned.original else number
  Hanging { number, paper, pinned, original, pinned_since: board[original].since }
}

// Every sheet that isn't gone, in the order of their numbers.
pub fn all_hanging(ledger: Ledger, board: [Pinned]) -> List<Hanging> {
  var sheets = List<Hanging>()
  for number in 0..board.size { sheets.push(hanging(number, ledger, board) else continue) }
  sheets
}

// Whether it has paper at a place, once it has stopped swinging.
pub fn Hanging.covers(self, at: Vec2) -> Bool {
  has_paper_at(geometry.seen_along(at - @pinned.at, direction(@pinned.tilt)), F32(@paper.bitten))
}

// ## Finding space for another

// The nearest place to `wanted` where a sheet would be in the room, and not over a nest or the
// middle of another sheet. Failing that, wasps that have run out get one over a nest's shells.
pub fn free_place(wanted: Vec2, building: Building, board: [Pinned]) -> Vec2? {
  claim if not building.ledger.has_paper() { result is not none }

  // Turning by the golden angle spreads the tries evenly, in a widening spiral.
  tries = List.filled_by(1500, k => wanted + direction(F32(k) * 2.4) * (F32(k).sqrt() * 2))
  others = all_hanging(building.ledger, board)
  for at in tries {
    if is_clear(at, building) and not is_crowded(at, others) { return at }
  }

  if building.ledger.has_paper() { return none }
  tries.min_by(at => {
    under = tiles_under(at, building)
    (not is_on_grid(at) or under.has(:wall), under.count(tile => tile is :hollow | :comb))
  })
}

fn is_clear(at: Vec2, building: Building) -> Bool {
  is_on_grid(at) and tiles_under(at, building).all(tile => tile is :air | :flyway | :wood)
}

fn is_on_grid(at: Vec2) -> Bool {
  last = F32(grid.side) - 6
  6 < at.x < last and 6 < at.y < last
}

fn tiles_under(at: Vec2, building: Building) -> List<Tile> {
  grid.around(spot_under(at), 5).map(spot => building.cutaway.tiles[spot])
}

fn is_crowded(at: Vec2, others: [Hanging]) -> Bool {
  others.any(other => (other.pinned.at - at).length() < 7.5)
}
