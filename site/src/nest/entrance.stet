// A nest's entrance is at its bottom. As the paper comes down around it, it's drawn out into a
// tunnel.
import ../rules/cutaway { Cutaway }
import ../rules/grid { Spot }
import ../rules/warmth
import ../rules/way_out

// Lengthens the nest's tunnel until `paper` won't be in front of it. It returns false if that can't
// be done, or if the paper would be in the way of any entrance.
pub fn keep_clear(edit cutaway: Cutaway, nest: Size, paper: [Spot]) -> Bool {
  claim cutaway.cells == old cutaway.cells and cutaway.entrances.size == old cutaway.entrances.size

  if paper.any(spot => is_reserved(cutaway, spot, nest)) { return false }
  while paper.any(spot => is_under(spot, cutaway.entrances[nest])) {
    if not lengthen(edit cutaway, nest) { return false }
  }

  filled = paper.filter(spot => cutaway.tiles[spot] == :air)
  if filled.is_empty() or not cutaway.entrances.any(spot => is_blocked(cutaway, spot, filled)) {
    return true
  }

  for spot in filled { cutaway.fill(spot, :flyway) }
  false
}

fn is_reserved(cutaway: Cutaway, spot: Spot, nest: Size) -> Bool {
  cutaway.tiles[spot] == :flyway
    or warmth.is_in_crawl_space(spot, cutaway)
    or any other, entrance in cutaway.entrances {
      other != nest and warmth.is_on_porch(spot, entrance)
    }
}

// Whether paper has shut an entrance up in a pocket, or would on the `filled` tiles, so that there
// isn't even a way through a nest. An attic with such an entrance can't be opened.
pub fn is_walled_up(cutaway: Cutaway, entrance: Spot, filled: [Spot] = []) -> Bool {
  not way_out.leads_out(cutaway, entrance, [:air, :flyway, :wood, :hollow, :comb], filled)
}

// An entrance that an old version shut in only needs the way that it has, through a nest.
fn is_blocked(cutaway: Cutaway, entrance: Spot, filled: [Spot]) -> Bool {
  not way_out.can_fly_out(cutaway, entrance, filled)
    and (way_out.can_fly_out(cutaway, entrance) or is_walled_up(cutaway, entrance, filled))
}

fn is_under(spot: Spot, entrance: Spot) -> Bool {
  (grid.column(spot) - grid.column(entrance)).abs() <= 1 and grid.row(spot) >= grid.row(entrance)
}

// Moves the entrance down by a tile, at the end of a tunnel that's three wide.
pub fn lengthen(edit cutaway: Cutaway, nest: Size) -> Bool {
  claim cutaway.cells == old cutaway.cells and cutaway.entrances.size == old cutaway.entrances.size

  next = next_place(cutaway, nest) else return false
  cutaway.tunnel(nest, next_stretch(cutaway, nest), next)
}

fn next_stretch(cutaway: Cutaway, nest: Size) -> List<Spot> {
  [-1, 0, 1].filter_map(right => grid.shifted(cutaway.entrances[nest], right, 0))
}

// The tunnel bends toward the middle of a lopsided nest. It stops short of anything in its way, and
// of any entrance's last way out.
pub fn next_place(cutaway: Cutaway, nest: Size) -> Spot? {
  if way_out.is_cut_by(cutaway, next_stretch(cutaway, nest)) { return none }
  entrance = cutaway.entrances[nest]
  heart = warmth.heart_of(cutaway, nest) else entrance
  lean = ((grid.column(heart) - grid.column(entrance)) / 2).clamp(-1, 1)
  [lean, 0]
    .filter_map(right => grid.shifted(entrance, right, 1))
    .first_where(place => has_clear_porch(cutaway, place))
}

fn has_clear_porch(cutaway: Cutaway, entrance: Spot) -> Bool {
  grid.around(entrance, 3)
    .all(spot => cutaway.tiles[spot] == :air or not warmth.is_on_porch(spot, entrance))
}

// The nest whose porch has this tile of air on it or beside it.
pub fn porch_at(cutaway: Cutaway, spot: Spot) -> Size? {
  if cutaway.tiles[spot] != :air { return none }
  cutaway.entrances.find_where(entrance => warmth.is_on_porch(spot, entrance, margin: 1))
}
