import shading { vec2 }
import ./attics { run_until }
import ./nest/geometry { center_of }
import ./nest/rafter { Rafter }
import ./rules/paper

test "each arc of a cell leads back to its own bite" {
  world = World.furnished(1.7, 1)
  top = center_of(world.building.cutaway.cells[5].top())
  for ring, arc in world.building.cell_arcs[5] {
    found = find(world, top + vec2(0, F32(ring) * 0.5 - 0.25), true) else panic("no origin")
    expect found.mouthful == world.building.ledger.arcs[arc]
    expect (found.bitten_at - world.board[found.mouthful.sheet].at).length() < 6.5
  }
}

test "the shells hide the cells until the nest is cut open" {
  world = World.furnished(1.7, 1)
  top = center_of(world.building.cutaway.cells[5].top())
  in_front = world.building.envelope.arc_at(top) else panic("no shell")
  expect find(world, top, false)?.mouthful == world.building.ledger.arcs[in_front]
  expect find(world, top, false) != find(world, top, true)
}

test "the wall and the beam have no origin" {
  world = World.furnished(1.7, 1)
  expect find(world, vec2(5, 50), true) is none
    and find(world, vec2(world.size.x / 2, 4.5), true) is none
}

test "the caption counts bites from one" {
  origin = Origin { mouthful: Mouthful { sheet: 2, bite: 0, dye: :teal }, bitten_at: vec2(0, 0) }

  expect origin.caption() == "This arc was bite number 1 from that teal sheet."
}

test "an arc of a cell reaches as far down as it's drawn, since it sags in the middle" {
  world = World.furnished(1.7, 1)
  top = center_of(world.building.cutaway.cells[5].top()) - vec2(0, 0.5)
  first = world.building.ledger.arcs[world.building.cell_arcs[5][0]]
  expect find(world, top + vec2(0, 0.55), true)?.mouthful == first
}

test "a sheet hides the arcs of a nest that has grown behind it" {
  var world = World.furnished(1.7, 1)
  run_until(edit world, it => it.building.nests.size >= 2 and it.is_finished(), step: 1)
  pins = world.board.map(sheet => sheet.bite_place(paper.sheet_size - 1))
  var seen = 0
  for index, at in pins {
    if world.building.ledger.sheets[index].is_gone() { continue }
    if world.building.envelope.arc_at(at) is none { continue }
    expect find(world, at, false) is none
    seen += 1
  }

  expect seen > 0
}

test "the lens finds an arc through each bite in a sheet, and nowhere else in it" {
  var world = World.empty(1.7, 1)
  world.is_restocked = false
  world.add_rafter(Rafter { from: vec2(30, 3.5), to: vec2(80, 3.5) })
  for x in [44, 66, 20] { expect world.offer_sheet(:red, vec2(F32(x), 12)) }
  arcs = each(450, 600)
  run_until(edit world, it => it.laid_at.size >= arcs, step: 1)

  (building, is_cut_open) = (world.building, each(true, false))
  var (hidden, shown) = (0, 0)
  for index, sheet in building.ledger.sheets {
    for bite in 0..paper.sheet_size {
      at = world.board[index].bite_place(bite)
      arc = building.envelope.arc_at(at) else continue
      tile = building.cutaway.tiles[spot_under(at)]
      if tile == :comb { continue }

      // The cut goes through a sheet too.
      is_hidden = bite >= sheet.bitten and not (is_cut_open and tile == :hollow)
      if is_hidden { hidden += 1 } else { shown += 1 }
      expect find(world, at, is_cut_open)?.mouthful
        == (if is_hidden { none } else { some(building.ledger.arcs[arc]) })
    }
  }

  expect hidden > 5 and shown > 5
}
