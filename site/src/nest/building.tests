import ../rules/helpers { at, cell_at }

const right = 0
const left = 24

// One cell with no paper around it. Its hollow runs from (27, 10) to (33, 10).
fn bare_nest() -> Building {
  var building = Building(70, 60)
  building.add_sheet(:red)
  expect building.found(Plot { anchor: at(30, 5), radius: 10 }) and building.bite(0, 0)
  expect building.cutaway.entrances == [at(30, 14)] and building.lay_arc(0, :cell(cell_at(30, 11)))
  building
}

fn Building.gap_on(self, side: Size) -> Spot? { @nests[0].walls[side].gap }

test "a rafter against a bare wall shelters it at once" {
  var building = bare_nest()
  expect building.gap_on(right) == at(34, 10) and building.is_cold(cell_at(30, 11))
  building.add_wood([at(34, 10)])
  expect building.gap_on(right) is none and building.gap_on(left) == at(26, 10)

  building.add_wood(grid.around(at(30, 10), 6).filter(spot => grid.row(spot) < 14))
  building.add_wood([at(28, 14), at(32, 14)])
  expect not building.is_cold(cell_at(30, 11))
}

test "a wall wants no paper on the porch of a nest that has just been founded" {
  var building = bare_nest()
  expect building.found(Plot { anchor: at(36, 1), radius: 10 })
  expect building.gap_on(right) is none and building.gap_on(left) == at(26, 10)
}
