import ../rules/helpers { at }
import ./plot { Plot }
import ./weather { Weather }

// A nest that has just been founded, under a rafter that spans the room.
fn founded() -> Building {
  var building = Building(100, 75)
  building.add_wood(List.filled_by(3 * grid.side, spot => Spot(spot)))
  expect building.found(Plot { anchor: at(50, 3), radius: 27 })
  building
}

// One tireless wasp, which takes no time to fly.
fn work(edit building: Building, trips: Size, edit rng: Rng) {
  for _ in 0..trips {
    if building.ledger.sheets.all(sheet => sheet.is_gone()) { building.add_sheet(:teal) }
    _ = building.bite(0, building.ledger.sheets.size - 1)
    building.set_chills(0, Weather {}.chills(building, 0))
    if choose_job(edit building, 0, [], edit rng) is some(job) { _ = building.lay_arc(0, job) }
  }
}

test "a nest grows to its full size, and then the work stops" {
  var building = founded(), rng = random.new(each(1, 2))
  work(edit building, 4500, edit rng)
  expect building.cell_count(0) >= 160
  expect building.cell_arcs.all(arcs => arcs.size == arcs_per_cell)
  expect choose_job(edit building, 0, [], edit rng) is none
}

test "each arc in the ledger is in exactly one shell or cell" {
  var building = founded(), rng = random.new(3)
  work(edit building, 700, edit rng)
  in_shells = building.envelope.shells.flat_map(shell => shell.arcs)
  in_cells = building.cell_arcs.flat_map(arcs => arcs)
  expect in_shells.size > 100 and in_cells.size > 100
  expect (in_shells + in_cells).sorted() == List.filled_by(building.ledger.arcs.size, k => k)
}

test "while a cell is cold every job is a shell, and the shells warm it" {
  var building = founded(), rng = random.new(4)
  work(edit building, 400, edit rng)
  building.set_chills(0, List.filled(warmth.side_count, 12))
  cells = building.cell_count(0)
  building.add_sheet(:red)
  var arcs = 0
  while warmth.has_cold_cell(building.cutaway, 0, building.nests[0].chills) {
    if building.ledger.sheets.last()?.is_gone() == true { building.add_sheet(:red) }
    _ = building.bite(0, building.ledger.sheets.size - 1)
    job = choose_job(edit building, 0, [], edit rng) else continue
    expect job is :shell(_)
    if building.lay_arc(0, job) { arcs += 1 }
  }

  expect 100 < arcs < 2000 and building.cell_count(0) == cells
}

test "a wasp that was sent to start a cell is turned away if the nest has gone cold since" {
  var building = founded(), rng = random.new(5)
  work(edit building, 400, edit rng)
  home = building.nests[0]
  cell = comb.sites(building.cutaway, 0, home.plot, home.walls)[0]
  building.add_sheet(:red)
  _ = building.bite(0, building.ledger.sheets.size - 1)
  building.set_chills(0, List.filled(warmth.side_count, 20))
  expect not building.lay_arc(0, :cell(cell)) and building.ledger.carried.has(0)
  building.set_chills(0, List.filled(warmth.side_count, 0))
  expect building.lay_arc(0, :cell(cell))
}
