import ../nest/plot { Plot }

test "every square of a sheet is eaten once, and those by the pin go last" {
  expect eating_order.sorted() == List.filled_by(sheet_size, square => square)
  sheet = Pinned { at: vec2(20, 20), tilt: 0, since: 0.0 }
  expect sheet.bite_place(0).y > 23 and sheet.bite_place(sheet_size - 1).y < 18
}

test "a sheet hangs where it's put, or beside whatever is there" {
  var building = Building(60, 60)
  wanted = vec2(30, 30)
  expect free_place(wanted, building, []) == wanted

  building.add_sheet(:red)
  beside = free_place(wanted, building, [Pinned { at: wanted, tilt: 0, since: 0.0 }]) else wanted
  expect 7.5 <= (beside - wanted).length() < 9

  expect building.found(Plot { anchor: spot_under(wanted - vec2(0, 5)), radius: 10 })
  expect ((free_place(wanted, building, []) else wanted) - wanted).length() > 7
}

test "a sheet that's put outside the room hangs just inside it" {
  at = free_place(vec2(each(-9, 70), 30), Building(60, 60), []) else panic("no place")
  expect 5 < at.x < 55 and (at.x - 30).abs() > 20
}

test "there's still space for paper when the whole wall has been scribbled over with rafters" {
  var building = Building(60, 60)
  building.add_wood(List.filled_by(grid.tile_count, spot => grid.Spot(spot)))
  expect free_place(vec2(30, 30), building, []) == vec2(30, 30)
}
