// A nest's entrance is at its bottom. As the paper comes down around it, it's drawn out into a
// tunnel.
import ../rules/cutaway { Cutaway }
import ../rules/grid { Spot }
import ../rules/warmth
import ../rules/way_out

// Lengthens the nest's tunnel until `paper` won't be in front of it. It returns false if that can't
// be done, or if the paper would be in the way of any entrance. Where it would take a last way out,
// all of the air under it is marked as a flyway, so that no wasp tries there again.
pub fn keep_clear(edit cutaway: Cutaway, nest: Size, paper: [Spot]) -> Bool {
  claim cutaway.cells == old cutaway.cells and cutaway.entrances.size == old cutaway.entrances.size
  claim if result { spares_ways_out(cutaway, paper) }

  if paper.any(spot => is_reserved(cutaway, spot, nest)) { return false }
  while paper.any(spot => is_under(spot, cutaway.entrances[nest])) {
    if not lengthen(edit cutaway, nest) { return false }
  }

  air = air_among(paper, cutaway)
  if air.is_empty() or not way_out.must_stay_open(cutaway, air) { return true }
  for spot in air { cutaway.fill(spot, :flyway) }
  false
}

// Whether paper on all of these tiles would take no entrance's last way out.
pub spec fn spares_ways_out(cutaway: Cutaway, paper: [Spot]) -> Bool {
  not way_out.is_cut_by(cutaway, air_among(paper, cutaway))
}

fn air_among(spots: [Spot], cutaway: Cutaway) -> List<Spot> {
  spots.filter(spot => cutaway.tiles[spot] == :air)
}

fn is_reserved(cutaway: Cutaway, spot: Spot, nest: Size) -> Bool {
  cutaway.tiles[spot] == :flyway
    or way_out.is_in_crawl_space(spot, cutaway)
    or any other, entrance in cutaway.entrances {
      other != nest and way_out.is_on_porch(spot, entrance)
    }
}

fn is_under(spot: Spot, entrance: Spot) -> Bool {
  (grid.column(spot) - grid.column(entrance)).abs() <= 1 and grid.row(spot) >= grid.row(entrance)
}

// Moves the entrance down by a tile, at the end of a tunnel that's three wide.
pub fn lengthen(edit cutaway: Cutaway, nest: Size) -> Bool {
  claim cutaway.cells == old cutaway.cells and cutaway.entrances.size == old cutaway.entrances.size

  next = next_place(cutaway, nest) else return false
  cutaway.tunnel(nest, next_stretch(cutaway, nest), next)
}

fn next_stretch(cutaway: Cutaway, nest: Size) -> List<Spot> {
  [-1, 0, 1].filter_map(right => grid.shifted(cutaway.entrances[nest], right, 0))
}

// The tunnel bends toward the middle of a lopsided nest. It stops short of anything in its way, and
// of any entrance's last way out.
pub fn next_place(cutaway: Cutaway, nest: Size) -> Spot? {
  if way_out.is_cut_by(cutaway, next_stretch(cutaway, nest)) { return none }
  entrance = cutaway.entrances[nest]
  heart = warmth.heart_of(cutaway, nest) else entrance
  lean = ((grid.column(heart) - grid.column(entrance)) / 2).clamp(-1, 1)
  [lean, 0]
    .filter_map(right => grid.shifted(entrance, right, 1))
    .first_where(place => has_clear_porch(cutaway, place))
}

fn has_clear_porch(cutaway: Cutaway, entrance: Spot) -> Bool {
  grid.around(entrance, 3)
    .all(spot => cutaway.tiles[spot] == :air or not way_out.is_on_porch(spot, entrance))
}

// The nest whose porch has this tile of air on it or beside it.
pub fn porch_at(cutaway: Cutaway, spot: Spot) -> Size? {
  if cutaway.tiles[spot] != :air { return none }
  cutaway.entrances.find_where(entrance => way_out.is_on_porch(spot, entrance, margin: 1))
}
