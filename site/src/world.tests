import ./rules/warmth
import ./rules/grid

fn World.run_for(edit self, seconds: Size) {
  for _ in 0..seconds * 4 { @step(0.25) }
}

fn World.sheets_left(self) -> Size { @building.ledger.sheets.count(sheet => not sheet.is_eaten()) }

test "a visitor finds a nest that's under way, whatever the window's shape" {
  world = World.furnished(each(0.4, 1.0, 1.7, 3.0), 1)
  expect world.laid_at.size >= head_start and world.building.cell_count(0) >= 30
}

test "eaten sheets are replaced, unless that's turned off" {
  var world = World.furnished(1.7, 2)
  var neglected = copy world
  neglected.is_restocked = false
  world.run_for(250)
  neglected.run_for(250)
  expect world.sheets_left() >= 3 and neglected.sheets_left() == 0
}

test "warm cells hatch more wasps, up to a limit" {
  var world = World.empty(1.7, 3)
  world.add_rafter(Rafter { from: vec2(30, 3.5), to: vec2(80, 3.5) })
  world.run_for(45)
  expect world.swarm.wasps.size == founding_wasps
  world.run_for(500)
  expect world.swarm.wasps.size == most_wasps_in_a_nest
}

test "the young don't grow in a cold cell" {
  var world = World.furnished(1.7, 3)
  before = copy world.brood.growth
  world.building.set_chills(0, List.filled(warmth.side_count, 30))
  expect world.brood.step(world.building, 100).is_empty() and world.brood.growth == before
}

// The tiles of paper to the right of the first nest's anchor, less those to its left.
fn World.lean(self) -> Int {
  middle = grid.column(@building.nests[0].plot.anchor)
  var lean = 0
  for spot, tile in @building.cutaway.tiles {
    if tile is :paper | :hollow | :comb { lean += (grid.column(spot) - middle).clamp(-1, 1) }
  }

  lean
}

test "a draft makes the nest lopsided toward it, and it stays that way" {
  side = each(-1, 1)
  var world = World.furnished(1.7, 4)
  world.draft.blow(vec2(world.size.x / 2 + F32(side) * 35, 22), 1)
  world.run_for(120)
  expect world.lean() * side > 200
  world.draft.stop()
  world.run_for(200)
  expect world.lean() * side > 200
}

test "a draft stops the nursery until the cold side is wrapped" {
  var world = World.furnished(1.7, 4)
  world.draft.blow(vec2(20, 18), 1)
  world.run_for(2)
  (cells, arcs) = (world.building.cell_count(0), world.laid_at.size)
  world.run_for(20)
  expect world.building.cell_count(0) == cells and world.laid_at.size > arcs + 50
  world.run_for(200)
  expect world.building.cell_count(0) > cells + 5
}

test "the wasps rush to a child's sheet" {
  var world = World.furnished(1.7, each(1, 2, 3))
  expect world.offer_sheet(:green, vec2(20, 50))
  (sheet, before) = (world.board.size - 1, world.laid_at.size)
  world.run_for(20)
  arcs = world.building.ledger.arcs[before..]
  expect arcs.count(arc => arc.sheet == sheet) > arcs.size / 3
}

test "a swarm comes to a child's rafter in an empty room, and hangs a nest from it" {
  var world = World.empty(1.7, 1)
  world.run_for(5)
  expect world.board.is_empty() and world.swarm.wasps.is_empty()
  expect world.add_rafter(Rafter { from: vec2(40, 10), to: vec2(70, F32(each(10, 22))) })
  world.run_for(120)
  expect world.building.cell_count(0) >= 5
}

test "when the first nest is finished, another is started beside it" {
  var world = World.furnished(1.9, 1)
  world.run_for(600)
  expect world.building.nests.size >= 2 and world.building.cell_count(1) > 0
}

test "wasps with nothing to build help another nest, and then nurse the young" {
  var world = World.furnished(1.9, 1)
  while world.building.nests.size == 1 { world.step(1) }
  world.run_for(10)
  expect world.swarm.wasps.count(wasp => wasp.nest == 1) > 2 * founding_wasps

  world.run_for(500)
  expect world.is_finished()
    and world.swarm.wasps.any(wasp => wasp.errand is :nursing(_) and wasp.body.is_inside)
  expect world.swarm.wasps.count(wasp => wasp.nest == 0) > world.swarm.wasps.size / 2
}

test "a visit starts by day, and the night asks for thicker walls" {
  var world = World.furnished(1.7, 1)
  expect world.night() == 0
  world.run_for(105)
  expect world.night() == 1

  by_day = Weather {}.chills(world.building, 0)
  for side, chill in world.building.nests[0].chills { expect chill > by_day[side] }
  world.run_for(40)
  expect world.night() == 0
}
