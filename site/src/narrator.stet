// Says what the wasps are doing, and why, in words for a child.
import ./nest/building { Building }
import ./rules/warmth { Wall }
import ./world { World }

pub data Report { story: Text = "", arcs: Size = 0, cells: Size = 0, wasps: Size = 0 }

pub fn report(world: World) -> Report {
  Report {
    story: story(world),
    arcs: world.building.ledger.arcs.size,
    cells: world.building.cutaway.cells.size,
    wasps: world.swarm.wasps.size,
  }
}

pub fn Report.tally(self) -> Text {
  (arcs, cells) = (@arcs.with_noun("arc", "arcs"), @cells.with_noun("cell", "cells"))
  "{arcs} · {cells} · {@wasps.with_noun("wasp", "wasps")}"
}

fn story(world: World) -> Text {
  building = world.building
  if building.nests.is_empty() {
    return "Draw a rafter with space under it, and wasps will come."
  }

  if building.ledger.carried.is_empty() and not building.ledger.has_paper() {
    return "The wasps have no paper. Pin up a sheet!"
  }

  if cold_story(building) is some(words) { return words }
  if world.is_finished() {
    return "The building is done. Blow a draft, or draw another rafter."
  }

  "Every cell is warm, so the wasps can add more."
}

fn cold_story(building: Building) -> Text? {
  claim (result is none) == not building.has_cold_cell()

  nests = building.cold_nests()
  last = try nests.last()
  cold = "{building.cold_cells().size.with_noun("cell is", "cells are")} cold"
  side = coldest_side(building.nests[last].walls)
  if building.nests.size == 1 { return "{cold}, so the wasps are wrapping {side}." }

  others = nests[..nests.size - 1].map(nest => "{nest + 1}").join(", ")
  (place, wrapped) = if nests.size == 1 {
    ("nest {last + 1}", side)
  } else {
    ("nests {others} and {last + 1}", "them")
  }

  "{cold} in {place}, so the wasps are wrapping {wrapped}. New cells must wait."
}

fn coldest_side(walls: [Wall]) -> Str {
  worst = walls.map(wall => wall.shortfall()).max()
  eighth = (walls.find_where(wall => wall.shortfall() == worst) else 0) * 8 / warmth.side_count
  match eighth {
    1 | 2 => "the bottom"
    3 | 4 => "the left side"
    5 | 6 => "the top"
    else => "the right side"
  }
}
