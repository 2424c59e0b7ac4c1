import ./attics { draw_rafter, run_for, run_until, usual_picture }
import ./life/swarm { Wasp }
import ./rules/warmth
import ./rules/grid
import ./narrator

fn World.sheets_left(self) -> Size { @building.ledger.sheets.count(sheet => not sheet.is_gone()) }

test "a visitor finds a nest that's under way, whatever the window's shape" {
  world = World.furnished(each(0.4, 1.0, 1.7, 3.0), 1)
  expect world.laid_at.size >= head_start and world.building.cell_count(0) >= 30
}

test "eaten sheets are replaced, unless that's turned off" {
  var world = World.furnished(1.7, 2)
  var neglected = copy world
  neglected.is_restocked = false
  run_for(edit world, 250)
  run_for(edit neglected, 250)
  expect world.sheets_left() >= 3 and neglected.sheets_left() == 0
}

test "warm cells hatch more wasps, up to a limit" {
  var world = World.empty(1.7, 3)
  world.add_rafter(Rafter { from: vec2(30, 3.5), to: vec2(80, 3.5) })
  run_for(edit world, 45)
  expect world.swarm.wasps.size == founding_wasps
  run_for(edit world, 500)
  expect world.swarm.wasps.size == most_wasps_in_a_nest
}

test "the young don't grow in a cold cell" {
  var world = World.furnished(1.7, 3)
  before = copy world.brood.growth
  world.building.set_chills(0, List.filled(warmth.side_count, 30))
  expect world.brood.step(world.building, 100).is_empty() and world.brood.growth == before
}

// The tiles of paper to the right of the first nest's anchor, less those to its left.
fn World.lean(self) -> Int {
  middle = grid.column(@building.nests[0].plot.anchor)
  var lean = 0
  for spot, tile in @building.cutaway.tiles {
    if tile is :paper | :hollow | :comb { lean += (grid.column(spot) - middle).clamp(-1, 1) }
  }

  lean
}

test "a draft makes the nest lopsided toward it, and it stays that way" {
  side = each(-1, 1)
  var world = World.furnished(1.7, 4)
  world.draft.blow(vec2(world.size.x / 2 + F32(side) * 35, 22), 1)
  run_for(edit world, 120)
  expect world.lean() * side > 200
  world.draft.stop()
  run_for(edit world, 200)
  expect world.lean() * side > 200
}

test "a draft stops the nursery until the cold side is wrapped" {
  var world = World.furnished(1.7, 4)
  world.draft.blow(vec2(20, 18), 1)
  run_for(edit world, 2)
  (cells, arcs) = (world.building.cell_count(0), world.laid_at.size)
  run_for(edit world, 20)
  expect world.building.cell_count(0) == cells and world.laid_at.size > arcs + 50
  run_for(edit world, 200)
  expect world.building.cell_count(0) > cells + 5
}

test "the wasps rush to a child's sheet" {
  var world = World.furnished(1.7, each(1, 2, 3))
  expect world.offer_sheet(:green, vec2(20, 50))
  (sheet, before) = (world.board.size - 1, world.laid_at.size)
  run_for(edit world, 20)
  arcs = world.building.ledger.arcs[before..]
  expect arcs.count(arc => arc.sheet == sheet) > arcs.size / 3
}

fn World.freshest_sheet(self) -> Size {
  @building.ledger.sheets.find_last_where(sheet => not sheet.is_gone()) else panic("no paper")
}

test "the wasps rush to a sheet whose color is changed, though a child didn't put it up" {
  var world = World.furnished(1.7, each(1, 2, 3))
  (sheet, before) = (world.freshest_sheet(), world.laid_at.size)
  expect not world.board[sheet].is_treat and world.recolor_sheet(sheet, :green)
  changed = world.board.size - 1
  run_for(edit world, 20)
  arcs = world.building.ledger.arcs[before..]
  expect arcs.count(arc => arc.sheet == changed and arc.dye == :green) > arcs.size / 3
}

fn World.bites(self) -> Int { @building.ledger.sheets.sum(it => it.bitten - it.first_bite) }

test "a sheet that's changed again and again as it's eaten still makes 252 arcs, each as it was bitten" {
  var world = World.empty(1.7, 1)
  world.is_restocked = false
  world.add_rafter(Rafter { from: vec2(30, 10), to: vec2(80, 10) })
  expect world.offer_sheet(:red, vec2(95, 50))
  var colors = List<Dye>(), dye = Dye.red
  for next in [Dye.blue, Dye.red, Dye.white] {
    run_until(edit world, it => is_at_every_job(it) and it.bites() >= colors.size + 30, step: 0.05)

    sheet = world.freshest_sheet()
    colors.grow_by(world.building.ledger.sheets[sheet].bitten - colors.size, dye)
    expect not world.recolor_sheet(sheet, dye) and world.recolor_sheet(sheet, next)
    expect not world.recolor_sheet(sheet, :pink) and world.sheets_left() == 1
    dye = next
    opened = world.kept().opened() else panic("refused")
    claim identical(opened, world)
  }

  colors.grow_by(252 - colors.size, dye)
  run_for(edit world, 180)
  expect world.building.ledger.arcs.sorted_by(arc => arc.bite).map(arc => arc.dye) == colors
  expect world.board.all(pinned => pinned.at == vec2(95, 50) and pinned.tilt == world.board[0].tilt)
}

test "changing colors doesn't hold back or hurry the paper that comes by itself" {
  var world = World.furnished(1.7, 1)
  world.restock()
  var changed = copy world
  for dye in [Dye.green, Dye.pink, Dye.green, Dye.pink] {
    expect changed.recolor_sheet(changed.freshest_sheet(), dye)
  }

  for _ in 0..paper.sheet_size / 2 {
    expect teacher.next_dye(changed.building.ledger) == teacher.next_dye(world.building.ledger)
    wasp = 1000 + world.building.ledger.carried.size
    expect world.building.bite(wasp, world.freshest_sheet())
    expect changed.building.bite(wasp, changed.freshest_sheet())
  }

  expect teacher.next_dye(changed.building.ledger) is not none
}

test "a swarm comes to a child's rafter in an empty room, and hangs a nest from it" {
  var world = World.empty(1.7, 1)
  run_for(edit world, 5)
  expect world.board.is_empty() and world.swarm.wasps.is_empty()
  expect world.add_rafter(Rafter { from: vec2(40, 10), to: vec2(70, F32(each(10, 22))) })
  run_for(edit world, 120)
  expect world.building.cell_count(0) >= 5
}

test "a stroke along the very top of the room gets a nest" {
  var world = World.empty(1.7, 1)
  expect draw_rafter(edit world, vec2(40, 0), vec2(70, 0))
  run_for(edit world, 120)
  expect world.building.cell_count(0) >= 5
}

// An old attic may have one.
test "a rafter along the very top of the room doesn't stop the wasps for good" {
  var world = World.empty(1.7, 1)
  world.add_rafter(Rafter { from: vec2(10, 0), to: vec2(30, 0) })
  run_for(edit world, 30)
  expect world.add_rafter(Rafter { from: vec2(70, 10), to: vec2(90, 10) })
  run_for(edit world, 120)
  expect world.building.cutaway.cells.size >= 5
}

test "any nest that's founded on a rafter by the room's edge goes on to grow" {
  from = vec2(each(0, 0.04, 0.6, 30), each(0, 0.04, 0.6))
  var world = World.empty(1.7, 1)
  if not draw_rafter(edit world, from, from + vec2(50, each(0, 0.05, 3))) { return }
  run_for(edit world, 120)
  expect world.building.cell_count(0) >= 5
}

test "when the first nest is finished, another is started beside it" {
  var world = World.furnished(1.9, 1)
  run_for(edit world, 600)
  expect world.building.nests.size >= 2 and world.building.cell_count(1) > 0
}

test "once the building is done, the wasps leave a sheet alone until a draft gives them work" {
  set_time_limit(2m)
  var world = World.furnished(usual_picture.aspect(), first_seed)
  run_for(edit world, 900)
  cells = List.filled_by(world.building.nests.size, nest => Int(world.building.cell_count(nest)))
  expect world.laid_at.size == 3706 and cells == [166, 18, 19]
  expect narrator.report(world).story
    == "The building is done. Blow a draft, or draw another rafter."

  expect world.offer_sheet(:red, vec2(98, 53.4))
  sheet = world.board.size - 1
  run_for(edit world, 60)
  expect world.laid_at.size == 3706 and world.building.ledger.sheets[sheet].bitten == 0

  world.draft.blow(vec2(26.7, 22.3), 1)
  run_for(edit world, 30)
  expect world.laid_at.size == 3944 and world.building.ledger.sheets[sheet].bitten == 74
}

test "wasps with nothing to build help another nest, and then nurse the young" {
  var world = World.furnished(1.9, 1)
  run_until(edit world, it => it.building.nests.size > 1, step: 1)

  // They're only lent to it while its first cell is cold, and move there once that's wrapped.
  run_until(edit world, it => it.building.cell_count(1) >= 3, step: 1)
  expect world.swarm.wasps.count(wasp => wasp.nest == 1) > 2 * founding_wasps

  run_for(edit world, 500)
  expect world.is_finished()
    and world.swarm.wasps.any(wasp => wasp.errand is :nursing(_) and wasp.body.is_inside)
  expect world.swarm.wasps.count(wasp => wasp.nest == 0) > world.swarm.wasps.size / 2
}

test "a visit starts by day, and the night asks for thicker walls" {
  var world = World.furnished(1.7, 1)
  expect world.night() == 0
  run_for(edit world, 105)
  expect world.night() == 1

  by_day = Weather {}.chills(world.building, 0)
  for side, chill in world.building.nests[0].chills { expect chill > by_day[side] }
  run_for(edit world, 40)
  expect world.night() == 0
}

// Three nests that are far apart, at x = 22, 64 and 106. The last is the smallest.
fn three_nests() -> World {
  var world = World.empty(2, 1)
  for (x, y) in [(22, 8), (64, 16), (106, 30)] {
    at = vec2(F32(x), F32(y))
    expect world.add_rafter(Rafter { from: at - vec2(2, 0), to: at + vec2(2, 0) })
  }

  world
}

// The tiles of paper that a nest's right side needs on a still day, worked out by hand.
table still_chill(cells: Size) -> Int {
  0        => 1
  1..=8    => 2
  9..=25   => 3
  26..=50  => 4
  51..=83  => 5
  84..=126 => 6
  else     => 7
}

test "every nest needs a wall to suit its own size, and a thicker one at night" {
  var world = three_nests()
  run_for(edit world, 475)
  wanted = List.filled_by(3, nest => still_chill(world.building.cell_count(nest)))
  expect world.night() == 0 and wanted[0] > wanted[2] > 2
  world.step(0.01)
  for index, chill in wanted { expect world.building.nests[index].chills[0] == chill }

  run_for(edit world, 50)
  expect world.night() == 1
  for index in 0..3 {
    chill = Int(world.building.nests[index].chills[0])
    expect 1 <= chill - still_chill(world.building.cell_count(index)) <= 2
  }
}

fn World.is_cold(self, nest: Size) -> Bool {
  @building.cutaway.cells.any(cell => cell.nest == nest and @building.is_cold(cell))
}

test "a draft stops any nest's nursery, until the side that faces it is wrapped" {
  nest = each(0, 1, 2)
  var world = three_nests()
  run_for(edit world, 140)
  (side, far_side, offset) = if nest == 0 { (0, 24, vec2(20, 0)) } else { (24, 0, vec2(-20, 0)) }
  heart = warmth.heart_of(world.building.cutaway, nest) else panic("no cells")
  world.draft.blow(center_of(heart) + offset, 1)
  run_for(edit world, 2)
  chills = copy world.building.nests[nest].chills
  expect chills[side] >= chills[far_side] + 9 and world.is_cold(nest)

  cells = world.building.cell_count(nest)
  for _ in 0..6000 {
    expect world.building.cell_count(nest) == cells
    world.step(0.05)
    if not world.is_cold(nest) { break }
  }

  wall = world.building.nests[nest].walls[side]
  expect not world.is_cold(nest) and wall.thickness >= 12
}

fn World.arcs_around(self, nest: Size) -> Int {
  @building.envelope.shells.sum(shell => if shell.nest == nest { shell.arcs.size } else { 0 })
}

test "a draft on a finished nest calls the wasps back from the one that they've moved on to" {
  var world = World.furnished(1.9, 1)
  run_until(edit world, it => it.building.nests.size > 1, step: 1)
  run_for(edit world, 30)
  is_on_left = world.building.nests[1].plot.center().x < world.size.x / 2
  world.draft.blow(vec2(if is_on_left { 95 } else { 25 }, 25), 1)
  run_for(edit world, 2)

  (cells, arcs) = (world.building.cutaway.cells.size, world.arcs_around(0))
  run_for(edit world, 20)
  expect world.is_cold(0) and world.arcs_around(0) > arcs + 100
  expect world.building.cutaway.cells.size == cells
}

// The smallest nest is finished first and its wasps move on, so later on some nests have none.
test "a draft draws building to any nest, at any stage, whichever nest the wasps were working on" {
  set_time_limit(2m)
  var world = three_nests()
  run_for(edit world, each(60, 220, 300, 380))
  for nest in 0..3 {
    var chilled = copy world
    heart = warmth.heart_of(world.building.cutaway, nest) else panic("no cells")
    chilled.draft.blow(center_of(heart) + vec2(if nest == 0 { 20 } else { -20 }, 0), 1)
    run_for(edit chilled, 30)
    expect chilled.arcs_around(nest) > world.arcs_around(nest) + 20
  }
}

test "a new nest keeps its wasps, and grows, though they're lent to one that often goes cold" {
  var world = World.furnished(1.9, each(1, 2, 3))
  expect world.add_rafter(Rafter { from: vec2(100, 20), to: vec2(112, 20) })
  run_for(edit world, 100)
  expect world.swarm.wasps.count(wasp => wasp.nest == 1) >= founding_wasps - 5
  expect world.building.cell_count(1) >= 3
}

test "the paper keeps coming when drafts from all sides have made a nest fill a square room" {
  set_time_limit(2m)
  var world = World.furnished(1, 5)
  for turn in 0..30 {
    at = world.building.nests[0].plot.center() + shading.direction(F32(turn) * 0.9) * 26
    world.draft.blow(at, 1)
    run_for(edit world, 40, step: 1)
  }

  expect world.building.cutaway.tiles.count(tile => tile == :air) < 500
  run_for(edit world, 100)
  expect world.sheets_left() > 0 and not world.is_cold(0)

  // The sheet is over shells, where it can be seen.
  at = world.board.last()?.at else panic("no sheet")
  under = grid.around(geometry.spot_under(at), 5).map(spot => world.building.cutaway.tiles[spot])
  expect under.has(:paper) and under.all(tile => tile is not :hollow | :comb | :wall)
}

test "a tap far outside the room, as on a phone that has been turned, still pins a sheet" {
  var world = World.empty(0.5, 1)
  expect world.offer_sheet(:red, vec2(each(-150, 210), 60))
}

test "wherever a child taps, the sheet hangs in the room" {
  var world = World.empty(each(0.4, 1, 3), 1)
  wanted = vec2(each(-900, -60, 30, 190, 900), each(-5, 30, 400))
  for _ in 0..2 {
    expect world.offer_sheet(:red, wanted)
    at = world.board.last()?.at else panic("no sheet")
    expect 5 < at.x < world.size.x - 5 and 5 < at.y < world.size.y - 5
  }
}

// An attic for a building that a test has put together by hand.
pub fn holding(take building: Building) -> World { World { ..World.empty(2, 1), building } }

// ## Keeping

fn is_at_every_job(world: World) -> Bool {
  wasps = world.swarm.wasps
  wasps.any(wasp => wasp.errand is :chewing(_))
    and wasps.any(wasp => wasp.errand is :carrying(_))
    and wasps.any(wasp => wasp.errand is :laying(_))
}

// Three nests at night, while a draft lingers, with wasps chewing, flying and laying.
pub fn busy_night() -> World {
  var world = three_nests()
  run_for(edit world, 100)
  world.draft.blow(vec2(45, 30), 1)
  run_for(edit world, 3)
  world.draft.stop()
  run_until(edit world, it => is_at_every_job(it) and it.draft.strength <= 0.9, step: 0.05)
  expect world.night() == 1 and world.draft.strength > 0.5 and not world.draft.wisps.is_empty()
  world
}

test "an attic that's opened goes on exactly as the one that was kept" {
  var original = busy_night()
  var opened = original.kept().opened() else panic("refused")
  claim identical(opened, original)

  arcs = original.laid_at.size
  play_two_minutes(edit original)
  play_two_minutes(edit opened)
  expect opened.building.nests.size == 4 and opened.laid_at.size > arcs + 500
  expect opened.building == original.building and opened.swarm.wasps == original.swarm.wasps
  claim identical(opened, original)
}

pub fn play_two_minutes(edit world: World) {
  for second in 0..120 {
    match second {
      10 | 70 => _ = world.offer_sheet(:green, vec2(30, 55))
      20 => if world.sketch_rafter(vec2(92, 2), vec2(124, 2)) is some(beam) {
        world.add_rafter(beam)
      }
      30 => if world.sketch_rafter(vec2(10, 38), vec2(40, 38)) is some(beam) {
        world.add_rafter(beam)
      }
      40 => world.draft.blow(vec2(85, 25), 1)
      60 => world.draft.stop()
      else => {}
    }

    for seconds in [0.016, 0.25, 0.734] { world.step(F32(seconds)) }
  }
}

test "an attic doesn't open if its room, its clock or its numbers are wrong" {
  kept = busy_night().kept()
  nan = F32(-1).sqrt()
  for edit_number in 0..22 {
    var bad = copy kept
    match edit_number {
      0 => bad.size.x = 127
      1 => bad.size.y += 0.5
      2 => bad.size.x = nan
      3 => bad.time += 1.0
      4 => (bad.time, bad.swarm.time) = (1e300, 1e300)
      5 => bad.morning = bad.time + 1.0
      6 => bad.laid_at.swap(0, 500)
      7 => _ = bad.laid_at.pop()
      8 => bad.arcs_at_last_search = bad.laid_at.size + 1
      9 => _ = bad.board.pop()
      10 => bad.board[0].at.x = -3
      11 => bad.board[0].since = bad.time + 1.0
      12 => _ = bad.rafters.pop()
      13 => bad.rafters.push(Rafter { from: vec2(5, 20), to: vec2(40, 20) })
      14 => bad.rafters.push(Rafter { from: vec2(nan, 20), to: vec2(40, 20) })
      15 => bad.growth.push(0)
      16 => bad.growth[0] = 1
      17 => bad.draft.strength = 2
      18 => bad.draft.at.y = nan
      19 => bad.draft.wisps[0].age = -1e9
      20 => bad.swarm.wasps.grow_by(100, Wasp { nest: 0, body: Body { at: vec2(5, 5) } })
      else => bad.building.nests.grow_by(4, bad.building.nests[0])
    }

    expect (edit_number, bad.opened() is none) == (edit_number, true)
  }
}

test "an attic doesn't open if a changed sheet isn't where it was first pinned up" {
  var world = World.empty(1.7, 1)
  expect world.offer_sheet(:red, vec2(20, 20)) and world.offer_sheet(:red, vec2(60, 20))
  expect world.recolor_sheet(0, :blue) and world.recolor_sheet(2, :green)
  var bad = world.kept()
  expect bad.opened() is not none
  match each(0..6) {
    0 => bad.board[3].original = 99
    1 => bad.board[3].original = 3
    2 => bad.board[3].original = 2
    3 => bad.board[3].original = 1
    4 => bad.board[3].at.x += 1
    else => bad.board[3].tilt += 0.1
  }

  expect bad.opened() is none
}
