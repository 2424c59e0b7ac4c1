import ./helpers { at, cell_at }

const right = 0
const bottom = 12
const left = 24
const top = 36

fn evenly(chill: u8) -> Chills { List.filled(side_count, chill) }

// One cell in a round hollow, whose radius is 4 tiles. Its heart is at (20, 20).
fn bare_nest() -> Cutaway {
  var nest = Cutaway(60, 60)
  expect nest.found(at(20, 25))
  expect nest.add_cell(cell_at(20, 21), grid.around(at(20, 20), 4), evenly(3))
  nest
}

fn wrap(edit nest: Cutaway, radius: Size) {
  for spot in grid.around(at(20, 20), radius) { nest.fill(spot, :paper) }
}

test "a wall is measured from the hollow to the open air" {
  var nest = bare_nest()
  wrap(edit nest, 7)
  nest.fill(at(28, 20), :paper)
  walls = measure_walls(nest, 0, evenly(5))
  expect walls[right] == Wall { inner: at(24, 20), gap: at(29, 20), thickness: 4, chill: 5 }
  expect walls[left] == Wall { inner: at(16, 20), gap: at(12, 20), thickness: 3, chill: 5 }
  expect (walls[right].shortfall(), walls[left].shortfall()) == (1, 2)
}

test "no paper is wanted over the entrance, or against a rafter" {
  var nest = bare_nest()
  nest.fill(at(20, 15), :wood)
  walls = measure_walls(nest, 0, evenly(5))
  expect [walls[top], walls[bottom], walls[left]].map(wall => wall.shortfall()) == [0, 0, 5]
}

test "a rafter gives no shelter if there's air between it and the nest" {
  var nest = bare_nest()
  nest.fill(at(20, 14), :wood)
  expect measure_walls(nest, 0, evenly(5))[top].shortfall() == 5
}

test "a cold cell has to be covered before another is added" {
  var nest = bare_nest()
  expect not nest.add_cell(cell_at(21, 21), [], evenly(3))
  wrap(edit nest, 5)
  expect not nest.add_cell(cell_at(21, 21), [], evenly(3))
  wrap(edit nest, 8)
  expect nest.add_cell(cell_at(21, 21), [], evenly(3))
}

test "a draft on any one side stops the nursery" {
  var nest = bare_nest(), chills = evenly(3)
  wrap(edit nest, 8)
  chills[each(right, left, top)] = 9
  expect not nest.add_cell(cell_at(21, 21), [], chills)
}

test "the cold reaches further in from a thinner wall" {
  wall = Wall { inner: at(10, 20), gap: at(6, 20), thickness: 3, chill: 4 }
  expect wall.chills(cell_at(16, 21)) and not wall.chills(cell_at(17, 21))
  thinner = Wall { ..wall, thickness: 1 }
  expect thinner.chills(cell_at(20, 21)) and not thinner.chills(cell_at(21, 21))
}

test "the walls are measured evenly, all the way round" {
  var nest = bare_nest()
  wrap(edit nest, 12)
  walls = measure_walls(nest, 0, evenly(5))
  expect walls[bottom].gap is none  // That side has the entrance.
  for side, wall in walls {
    if side == bottom { continue }
    angle = (F64(side) * 7.5).to_radians()
    gap = wall.gap else panic("no gap on side {side}")
    expect F64(grid.column(gap)).is_near(20.0 + 13.0 * angle.cos(), 1.3)
    expect F64(grid.row(gap)).is_near(20.0 + 13.0 * angle.sin(), 1.3)
  }
}
