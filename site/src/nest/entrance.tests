import ../rules/helpers { at }

fn room() -> Cutaway {
  var cutaway = Cutaway(40, 40)
  expect cutaway.found(at(20, 8)) and cutaway.found(at(6, 8))
  cutaway
}

test "no paper goes in the crawl space, or on another nest's porch" {
  var cutaway = room()
  expect keep_clear(edit cutaway, 0, [at(30, 35), at(8, 10)])
  expect not keep_clear(edit cutaway, 0, [each(at(30, 36), at(7, 10))])
}

test "the last way from an entrance to the room is left open for good" {
  var cutaway = room()
  for x in 1..39 {
    if x != 30 { cutaway.fill(at(x, 20), :paper) }
  }

  expect not keep_clear(edit cutaway, 0, [at(30, 20)])
  expect cutaway.tiles[at(30, 20)] == :flyway
  expect not keep_clear(edit cutaway, 0, [at(30, 21)])
  expect keep_clear(edit cutaway, 0, [at(31, 21)])
}

test "an entrance is walled up only when paper is all the way across" {
  var cutaway = room()
  for x in 1..38 { cutaway.fill(at(x, 20), :paper) }
  expect not is_walled_up(cutaway, at(20, 8))
  cutaway.fill(at(38, 20), :paper)
  expect is_walled_up(cutaway, at(20, 8))
}
