import ../rules/helpers { at }

fn room() -> Cutaway {
  var cutaway = Cutaway(40, 40)
  expect cutaway.found(at(20, 8)) and cutaway.found(at(6, 8))
  cutaway
}

test "no paper goes in the crawl space, or on another nest's porch" {
  var cutaway = room()
  expect keep_clear(edit cutaway, 0, [at(30, 35), at(8, 10)])
  expect not keep_clear(edit cutaway, 0, [each(at(30, 36), at(7, 10))])
}

test "the last way from an entrance to the room is left open for good" {
  var cutaway = room()
  for x in 1..39 {
    if x != 30 { cutaway.fill(at(x, 20), :paper) }
  }

  expect not keep_clear(edit cutaway, 0, [at(30, 20)])
  expect cutaway.tiles[at(30, 20)] == :flyway
  expect not keep_clear(edit cutaway, 0, [at(30, 21)])
  expect keep_clear(edit cutaway, 0, [at(31, 21)])
}

test "an entrance is walled up only when paper is all the way across" {
  var cutaway = room()
  for x in 1..38 { cutaway.fill(at(x, 20), :paper) }
  expect not way_out.is_walled_up(cutaway, at(20, 8))
  expect way_out.is_walled_up(with_tile(cutaway, at(38, 20), :paper), at(20, 8))
}

// Only an attic that's opened can have a tile that shuts an entrance in.
fn with_tile(cutaway: Cutaway, spot: Spot, tile: grid.Tile) -> Cutaway {
  var kept = cutaway.kept()
  kept.tiles[spot] = tile
  kept.opened(40, 40) else panic("refused")
}

test "an entrance that's already shut in stops no paper, except what would wall it up" {
  var open = room()
  for x in 1..38 { open.fill(at(x, 20), :paper) }
  var cutaway = with_tile(open, at(38, 20), :hollow)
  expect keep_clear(edit cutaway, 0, [at(30, 19), at(30, 30)])
  expect not keep_clear(edit cutaway, 0, [at(38, each(19, 21))])
}

test "a tunnel stops short of another entrance's last way out" {
  var cutaway = room()
  for y in 1..8 { cutaway.fill(at(20, y), :paper) }
  for x in 1..19 { cutaway.fill(at(x, 14), :paper) }
  for y in 9..14 { cutaway.fill(at(18, y), :paper) }
  expect next_place(cutaway, 0) is none and not lengthen(edit cutaway, 0)
  expect lengthen(edit cutaway, 1)
}
