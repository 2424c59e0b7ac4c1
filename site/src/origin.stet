// Follows an arc back to the bite of paper that it was made from.
import shading { Vec2 }
import ./art/sheets
import ./life/stroke
import ./nest/building { Building }
import ./nest/geometry { spot_under }
import ./rules/paper { Mouthful }
import ./world { World }

// `bitten_at` is the place on the wall where the mouthful was bitten.
pub data Origin { mouthful: Mouthful, bitten_at: Vec2 }

// The origin of the arc that shows at a place. Shells hide the cells until the nests are cut open.
pub fn find(world: World, at: Vec2, is_cut_open: Bool) -> Origin? {
  mouthful = world.building.ledger.arcs[try arc_at(world, at, is_cut_open)]
  Origin { mouthful, bitten_at: world.board[mouthful.sheet].bite_place(mouthful.bite) }
}

// This goes from front to back, as the picture has them. It looks past wasps, grubs and stalks.
fn arc_at(world: World, at: Vec2, is_cut_open: Bool) -> Size? {
  building = world.building
  if sheets.is_behind_sheet(world, at, is_cut_open) { return none }
  if world.rafters.any(beam => beam.outside(at) < 0) { return none }

  (in_cell, in_shell) = (cell_arc_at(building, at), building.envelope.arc_at(at))
  if in_shell is none or (is_cut_open and in_cell is not none) { in_cell } else { in_shell }
}

fn cell_arc_at(building: Building, at: Vec2) -> Size? {
  spot = spot_under(at)
  index = try building.cutaway.cells.find_where(cell => spot == cell.top() or spot == cell.mouth())
  ring = stroke.cell_ring_at(at - stroke.top_of(building.cutaway.cells[index]))
  building.cell_arcs[index].get(ring.to_int_clamped(low: 0))
}

pub fn Origin.caption(self) -> Text {
  "This arc was bite number {@mouthful.bite + 1} from that {@mouthful.dye.name} sheet."
}
