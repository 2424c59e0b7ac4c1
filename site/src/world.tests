fn World.run_for(edit self, seconds: Size) {
  for _ in 0..seconds * 4 { @step(0.25) }
}

fn World.sheets_left(self) -> Size { @building.ledger.sheets.count(sheet => not sheet.is_eaten()) }

test "a visitor finds a nest that's under way, whatever the window's shape" {
  world = World.furnished(each(0.4, 1.0, 1.7, 3.0), 1)
  expect world.laid_at.size >= head_start and world.building.cell_count(0) >= 30
}

test "eaten sheets are replaced, unless that's turned off" {
  var world = World.furnished(1.7, 2)
  world.run_for(200)
  expect world.sheets_left() >= 3

  world.is_restocked = false
  world.run_for(700)
  expect world.sheets_left() == 0
}
