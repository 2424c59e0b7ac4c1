import ../rules/helpers { at }

const mild: warmth.Chills = List.filled(warmth.side_count, 0)
const home = Plot { anchor: 3 * grid.side + 30, radius: 27 }

// A nest in a block of paper, whose entrance is far below.
fn block() -> Cutaway {
  var cutaway = Cutaway(60, 70)
  expect cutaway.found(at(30, 60))
  expect cutaway.tunnel(0, List.filled_by(50, k => at(30, 10 + k)), at(30, 60))
  for spot in 0..60 * grid.side { cutaway.fill(spot, :paper) }
  cell = first_cell(0, home.anchor) else panic("no first cell")
  expect cutaway.add_cell(cell, room_for(cell), mild)
  cutaway
}

fn grow(edit cutaway: Cutaway, count: Size, walls: [Wall] = []) {
  for _ in 0..count {
    cell = sites(cutaway, 0, home, walls).first() else return
    expect cutaway.add_cell(cell, room_for(cell), mild)
  }
}

test "the combs fill an egg, which is widest in the middle" {
  var cutaway = block()
  grow(edit cutaway, 99)
  combs = combs_of(cutaway, 0)
  widths = combs.map(comb => comb.right - comb.left + 1)
  expect widths.sum() == 100 and combs.map(comb => comb.row)[..3] == [9, 13, 17]
  expect widths[2] > max(widths[0], widths[widths.size - 1])
}

test "the combs lean toward a thick wall" {
  var cutaway = block()
  thin = Wall { inner: at(20, 15), gap: none, thickness: 2, chill: 0 }
  thick = Wall { ..thin, inner: at(40, 15), thickness: 9 }
  grow(edit cutaway, 60, List.filled(4, thin) + List.filled(4, thick))
  expect grid.column(warmth.heart_of(cutaway, 0) else 0) >= 34
}

test "a comb stops short of a rafter, with room to walk past" {
  var cutaway = Cutaway(37, 70)
  expect cutaway.found(at(30, 60))
  expect cutaway.tunnel(0, List.filled_by(50, k => at(30, 10 + k)), at(30, 60))
  cell = first_cell(0, home.anchor) else panic("no first cell")
  expect cutaway.add_cell(cell, room_for(cell), mild)
  grow(edit cutaway, 60)
  expect combs_of(cutaway, 0).map(comb => comb.right).max() == 32
}
