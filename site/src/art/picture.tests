// Looks in the picture for each kind of thing, where the twin of the page's world has it.
import shading { Vec2, vec2 }
import test_tabs { TestColor, wait }
import ../life/brood
import ../life/room
import ../nest/comb
import ../nest/geometry { center_of, spot_under }
import ../play
import ../rules/grid { Spot }
import ../rules/paper { Dye }
import ../rules/warmth
import ../visits { Visit, arcs_shown, brightness, dye_of, is_wall, is_wood }
import ../world { first_seed }

with test_tabs

// By day, paper in front of the cut is at least this bright, even in another shell's shadow.
const dimmest_paper = 110
const dimmest_unshaded_paper = 125

fn expect_room(visit: Visit) {
  expect is_wall(visit.color_at(vec2(90, 8))) and is_wood(visit.color_at(vec2(90, 3.5)))
  expect visit.color_at(room.window(visit.twin.size) + vec2(2, -3)).b > 200
}

fn expect_sheets(visit: Visit) {
  var (whole, bitten) = (0, 0)
  for index, sheet in visit.twin.building.ledger.sheets {
    pinned = visit.twin.board[index]
    (eaten, left) = (pinned.bite_place(3), pinned.bite_place(min(sheet.bitten + 60, 220)))
    if sheet.bitten > 30 and visit.is_clear_of_wasps(eaten) {
      expect brightness(visit.color_at(eaten)) < 110
      bitten += 1
    }

    if sheet.bitten < 160 and visit.is_clear_of_wasps(left) {
      expect dye_of(visit.color_at(left)) == sheet.dye
      whole += 1
    }
  }

  expect whole > 0 and bitten > 0
}

fn expect_arcs(visit: Visit) {
  bands = visit.bands()
  expect Set.of(bands.map(band => band.1)).size >= 3
  for (at, dye) in bands { expect dye_of(visit.color_at(at)) == dye }
}

fn expect_cells(visit: Visit, nest: Size) {
  building = visit.twin.building
  var (striped, capped) = (0, 0)
  for index, cell in building.cutaway.cells {
    if cell.nest != nest { continue }
    (top, growth) = (center_of(cell.top()), visit.twin.brood.growth[index])
    if growth == 0 or building.is_cold(cell) or not visit.is_clear_of_wasps(top + vec2(0, 1)) {
      continue
    }

    for ring, arc in building.cell_arcs[index] {
      at = top + vec2(0, F32(ring) * 0.5 - 0.2)
      expect dye_of(visit.color_at(at)) == building.ledger.arcs[arc].dye
    }

    striped += 1
    if growth > brood.capping + 0.05 {
      expect dye_of(visit.color_at(top + vec2(0, 1.85))) == :white
      capped += 1
    }
  }

  expect striped > 10 and capped > 2
}

fn expect_frost(visit: Visit, nest: Size) {
  building = visit.twin.building
  var seen = 0
  for cell in building.cutaway.cells {
    if cell.nest != nest or not building.is_cold(cell) { continue }
    at = center_of(cell.top())
    if not visit.is_clear_of_wasps(at) or building.arcs_in(cell) < 3 { continue }
    color = visit.color_at(at)
    expect color.b > color.r and color.b > 150
    seen += 1
  }

  expect seen > 3
}

fn expect_grubs(visit: Visit) {
  var seen = 0
  for index, cell in visit.twin.building.cutaway.cells {
    (growth, at) = (visit.twin.brood.growth[index], center_of(cell.door) - vec2(0, 0.3))
    if visit.twin.building.is_cold(cell) or not visit.is_clear_of_wasps(at) { continue }
    color = visit.color_at(at)
    if 0 < growth < 0.1 { expect brightness(color) < 110 }
    if 0.35 < growth < 0.55 {
      expect color.r > 200 and color.r > color.b + 60
      seen += 1
    }
  }

  expect seen > 2
}

fn expect_stalks(visit: Visit) {
  building = visit.twin.building
  var seen = 0
  for index in comb.first_cells(building.cutaway) {
    at = center_of(building.cutaway.cells[index].top()) - vec2(0, 1.62)
    if not visit.is_clear_of_wasps(at) { continue }
    expect dye_of(visit.color_at(at)) == building.ledger.arcs[building.cell_arcs[index][0]].dye
    seen += 1
  }

  expect seen > 1
}

fn expect_wasps(visit: Visit) {
  var seen = 0
  for id, wasp in visit.twin.swarm.wasps {
    (at, facing) = (wasp.body.at, wasp.body.facing)
    if wasp.errand is not :carrying(_)
        or visit.twin.swarm.wasps.count(other => (other.body.at - at).length() < 5) > 1 {
      continue
    }

    abdomen = List.filled_by(8, k => visit.color_at(at - facing * (1.5 + F32(k) * 0.1)))
    expect abdomen.any(color => dye_of(color) is some(:yellow | :orange))
    expect dye_of(visit.color_at(at + facing * 0.25))
      == visit.twin.building.ledger.carried.get(id)?.dye
    seen += 1
  }

  expect seen > 0
}

test "the first screen shows everything where the world has it, and in its own color" {
  set_time_limit(10m)
  var visit = Visit(first_seed)
  visit.watch(2)
  expect_room(visit)
  expect_sheets(visit)
  expect_arcs(visit)
  expect_cells(visit, 0)
  expect_grubs(visit)
  expect_stalks(visit)
  expect_wasps(visit)
}

test "a draft from the pointer frosts the cells on its side" {
  set_time_limit(10m)
  var visit = Visit(first_seed)
  source = vec2(80, 17)
  visit.point_at(source)
  visit.twin.draft.blow(source, 0.5)
  visit.watch(4)
  expect dye_of(visit.color_at(source)) == :white

  // The wisps cross the bare wall between the pointer and the nest.
  crossing = List.filled_by(100, k => visit.color_at(vec2(73, 11 + F32(k) * 0.12)))
  expect crossing.count(color => color.b > max(color.r, 115)) >= 3

  building = visit.twin.building
  cold = building.cutaway.cells.filter(cell => building.is_cold(cell))
  expect 5 < cold.size < building.cutaway.cells.size
  expect_frost(visit, 0)

  // Pressing blows harder, and here that chills every cell.
  cells = building.cutaway.cells.size
  visit.tab.pointer_down()
  wait(2s)
  expect visit.tab.is_visible("{cells} cells are cold, so the wasps are wrapping the right side.")
}

test "the way in can be shown, and the nest can be seen whole" {
  set_time_limit(10m)
  visit = Visit(first_seed)
  cutaway = visit.twin.building.cutaway
  passage = comb.first_cells(cutaway)
    .flat_map(index => cutaway.passage_to(index))
    .map(spot => comb.lane(cutaway, spot))
    .filter(at => visit.is_clear_of_wasps(at))
  visit.tab.click("Pause")
  visit.draw()
  expect passage.size > 20 and passage.all(at => visit.color_at(at).g < 150)

  visit.tab.click("Show the way in")
  visit.draw()
  expect passage.all(at => visit.color_at(at).g > 200)

  visit.tab.click("Show the way in")
  visit.tab.click("Cut the nest open")
  visit.draw()
  over_cells = visit.bands(kind: :comb)
  expect over_cells.size > 10
  for (at, dye) in over_cells { expect dye_of(visit.color_at(at)) == dye }
}

// Follows the dark of the hollow through the picture, from the porch to every comb of a nest. The
// far wall is darker than any paper that's in front of the cut.
fn expect_way_in(visit: Visit, nest: Size) {
  cutaway = visit.twin.building.cutaway
  entrance = cutaway.entrances[nest]
  porch = [entrance + 2 * grid.side, entrance + grid.side, entrance]
  dark = play.reachable(Spot(entrance + 3 * grid.side), spot => {
    // A grub's cap hangs over the middle of its door.
    is_door = cutaway.cells.any(cell => cell.door == spot)
    at = center_of(spot) + vec2(0, if is_door { 0.6 } else { 0 })
    (cutaway.tiles[spot] == :hollow or porch.has(spot))
      and (not visit.is_clear_of_wasps(at) or brightness(visit.color_at(at)) < dimmest_paper)
  })

  for found in comb.combs_of(cutaway, nest) {
    expect any x in found.left..=found.right { dark.has(found.row * grid.side + x) }
  }
}

// The tiles of a nest's tunnel, from its entrance up.
fn tunnel_of(world: World, nest: Size) -> List<Spot> {
  cutaway = world.building.cutaway
  lowest = comb.combs_of(cutaway, nest).last() else panic("no comb")
  first = cutaway.cells.find_where(cell => cell.nest == nest) else panic("no cell")
  cutaway.passage_to(first).filter(spot => grid.row(spot) > lowest.row + 2)
}

fn is_near_arc(visit: Visit, at: Vec2, dye: Dye, color: TestColor) -> Bool {
  least = if visit.is_in_shadow(at) { dimmest_paper } else { dimmest_unshaded_paper }
  dye_of(color) == dye and brightness(color) >= least
}

fn at_brightness(color: TestColor, wanted: Int) -> TestColor {
  scaled = [color.r, color.g, color.b].map(part => part * wanted / brightness(color))
  TestColor { ..color, r: scaled[0], g: scaled[1], b: scaled[2] }
}

// So that the test below can't go on passing in an easier scene.
fn expect_awkward_scene(visit: Visit) {
  (building, cutaway) = (visit.twin.building, visit.twin.building.cutaway)
  hearts = [0, 1].map(nest => center_of(warmth.heart_of(cutaway, nest) else panic("no cells")))
  expect hearts[0].x > center_of(building.nests[0].plot.anchor).x + 3
  expect every k in 0..100 {
    cutaway.tiles[spot_under(hearts[0].mix(hearts[1], F32(k) / 100))] is :paper | :hollow | :comb
  }

  expect Set.of(tunnel_of(visit.twin, 1).map(grid.column)).size >= 4
  for nest in [0, 1] {
    tunnel = tunnel_of(visit.twin, nest)
    expect tunnel.count(spot => visit.is_clear_of_wasps(center_of(spot))) > tunnel.size / 2
  }
}

test "a lopsided nest that has grown into another is drawn as it is, and both are drawn open" {
  set_time_limit(10m)
  var visit = Visit(first_seed)
  visit.tab.click("Pause")
  visit.found_nest(vec2(92, 19), vec2(104, 19))
  visit.tab.click("Draft")
  visit.skip_ahead(280, draft_at: vec2(89, 20))
  visit.skip_ahead(10)

  // A gust on the other side calls the wasps out of the tunnel.
  visit.skip_ahead(8, draft_at: vec2(25, 25))
  visit.skip_ahead(3)
  expect_awkward_scene(visit)

  visit.draw()
  building = visit.twin.building
  bands = visit.bands().filter(band => visit.is_clear_of_sheets(band.0))
  expect bands.count(band => band.0.x < 70) > 20 and bands.count(band => band.0.x > 90) > 20
  for (at, dye) in bands { expect is_near_arc(visit, at, dye, visit.color_at(at)) }

  // Most arcs aren't in shadow, and none of those would pass if it were drawn this dimly.
  unshaded = bands.filter(band => not visit.is_in_shadow(band.0))
  expect unshaded.size > bands.size / 2
  for (at, dye) in unshaded {
    dim = at_brightness(visit.color_at(at), 115)
    expect dye_of(dim) == dye and not is_near_arc(visit, at, dye, dim)
  }

  expect_stalks(visit)
  for nest in [0, 1] {
    expect_cells(visit, nest)
    expect_way_in(visit, nest)
  }

  visit.tab.click("Show the way in")
  visit.draw()
  for index in comb.first_cells(building.cutaway) {
    for spot in building.cutaway.passage_to(index) {
      at = comb.lane(building.cutaway, spot)
      if visit.is_clear_of_wasps(at) { expect visit.color_at(at).g > 200 }
    }
  }

  visit.tab.click("Show the way in")
  visit.skip_ahead(2, draft_at: vec2(100, 52))
  visit.draw()
  expect_frost(visit, 1)
}

test "a sheet doesn't hide the way into a nest that's founded behind it" {
  set_time_limit(10m)
  var visit = Visit(first_seed)
  visit.tab.click("Pause")
  middle = vec2(99, 30)
  visit.pin_sheet(:white, middle)
  visit.found_nest(vec2(92, 20), vec2(104, 20))
  visit.draw()

  // From the place for its first cell, down to its porch.
  entrance = center_of(visit.twin.building.cutaway.entrances[1])
  expect (entrance - middle).length() < 2.5
  for down in -5..=3 {
    expect brightness(visit.color_at(entrance + vec2(0, F32(down)))) < dimmest_paper
  }

  for aside in [-1, 1] {
    expect dye_of(visit.color_at(middle + vec2(F32(aside) * 3.2, 3))) == :white
  }
}

test "at night the room is dark and the nest glows, and it outlasts the loss of the GPU" {
  set_time_limit(10m)
  visit = Visit(first_seed)
  tab = visit.tab
  visit.draw()
  wall_by_day = brightness(visit.color_at(vec2(8, 10)))
  tab.click("Fast forward")
  wait(25s)
  tab.click("Pause")
  wait(1s)
  arcs = arcs_shown(tab)

  tab.click("Cut the nest open")
  tab.lose_gpu(missing_for: 1s)
  wait(5s)
  visit.draw()
  expect arcs_shown(tab) == arcs > 1200
  expect 5 < brightness(visit.color_at(vec2(8, 10))) < wall_by_day * 3 / 4
  expect visit.color_at(room.window(visit.twin.size) + vec2(3, 3)).r < 110

  across_nest =
    List.filled_by(40, k => visit.color_at(vec2(visit.twin.size.x / 2 - 20 + F32(k), 20)))
  expect across_nest.count(color => brightness(color) > 170) > 15
}
