import ./helpers { at, cell_at }

const mild: Chills = List.filled(warmth.side_count, 0)

// A shaft that's one tile wide, from (10, 10) down to an entrance at (10, 20).
fn shaft() -> Cutaway {
  var cutaway = Cutaway(40, 40)
  expect cutaway.found(at(10, 20))
  expect cutaway.tunnel(0, List.filled_by(10, k => at(10, 10 + k)), at(10, 20))
  cutaway
}

test "the passage runs from the entrance to a cell's door" {
  var cutaway = shaft()
  expect cutaway.add_cell(cell_at(10, 12), [], mild)
  expect cutaway.passage_to(0) == List.filled_by(9, k => at(10, 20 - k))
}

test "a cell that would plug the passage is refused, until there's a way around it" {
  var cutaway = shaft()
  expect cutaway.add_cell(cell_at(10, 12), [], mild)
  expect not cutaway.add_cell(cell_at(10, 17), [], mild)
  expect cutaway.add_cell(cell_at(10, 17), List.filled_by(4, k => at(11, 14 + k)), mild)
  expect cutaway.passage_to(0).has(at(11, 15))
}

test "a way that only meets at a corner is no way" {
  var cutaway = shaft()
  expect not cutaway.add_cell(cell_at(11, 9), [at(11, 7), at(11, 8), at(11, 9)], mild)
}

test "neither paper nor a rafter can fill the passage or the entrance" {
  var cutaway = shaft()
  for y in 19..=21 { cutaway.fill(at(10, y), each(Tile.paper, Tile.wood)) }
  expect cutaway.tiles[at(10, 19)] == :hollow and cutaway.tiles[at(10, 20)] == :air
  expect cutaway.tiles[at(10, 21)] != :air
}

test "the entrance only moves if a tunnel goes with it" {
  var cutaway = shaft()
  expect cutaway.add_cell(cell_at(10, 12), [], mild)
  expect not cutaway.tunnel(0, [], at(10, 21))
  expect cutaway.tunnel(0, [at(10, 20)], at(10, 21))
  expect cutaway.passage_to(0).first() == at(10, 21)
}

test "a cell can't be reached through another nest's entrance" {
  var cutaway = shaft()
  expect cutaway.found(at(30, 20))
  expect not cutaway.add_cell(Cell { nest: 1, door: Door(at(10, 12)) }, [], mild)
}

test "neither paper, a tunnel nor a cell can take the last way out, though a rafter can cross it" {
  var cutaway = shaft()
  for x in 1..39 { cutaway.fill(at(x, 30), :paper) }
  gap = at(38, 30)
  expect not cutaway.fill(gap, :paper) and cutaway.tiles[gap] == :air
  expect not cutaway.tunnel(0, [gap], at(10, 20))
  expect not cutaway.add_cell(cell_at(10, 12), [gap], mild)
  expect cutaway.fill(gap, :wood)
  expect cutaway.tiles[gap] == :wood and cutaway.add_cell(cell_at(10, 12), [], mild)
}

test "no nest is founded in a pocket" {
  var cutaway = Cutaway(40, 40)
  for x in 1..39 { cutaway.fill(at(x, 30), :paper) }
  expect not cutaway.found(at(10, 20)) and cutaway.found(at(10, 31))
}

fn shaft_with_cell() -> Cutaway {
  var cutaway = shaft()
  expect cutaway.add_cell(cell_at(10, 12), [], mild)
  cutaway
}

test "a cutaway that's kept opens as it was, with the same signs" {
  cutaway = each(Cutaway(40, 40), shaft(), shaft_with_cell())
  expect cutaway.kept().opened(40, 40) == cutaway
  expect cutaway.kept().opened(41, 40) is none and cutaway.kept().opened(40, 39) is none
}

test "a cutaway doesn't open if paper is anywhere between the entrance and a cell" {
  var kept = shaft_with_cell().kept()
  kept.tiles[at(10, each(10..=20))] = :paper
  expect kept.opened(40, 40) is none
}

test "a cutaway doesn't open if its cells and its combs disagree" {
  var kept = shaft_with_cell().kept()
  match each(0..4) {
    0 => kept.cells.push(cell_at(10, 12))
    1 => kept.cells.clear()
    2 => kept.cells[0].nest = 1
    else => kept.tiles[at(30, 30)] = :comb
  }

  expect kept.opened(40, 40) is none
}
