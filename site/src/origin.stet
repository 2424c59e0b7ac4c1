// Follows an arc back to the bite of paper that it was made from.
import shading { Vec2 }
import ./life/stroke { cell_depth }
import ./nest/building { arcs_per_cell }
import ./nest/geometry { center_of, spot_under }
import ./rules/paper { Mouthful }
import ./world { World }

// `bitten_at` is the place on the wall where the mouthful was bitten.
pub data Origin { mouthful: Mouthful, bitten_at: Vec2 }

// The origin of the arc that shows at a place. The cells only show if the nests are cut open.
pub fn find(world: World, at: Vec2, is_cut_open: Bool) -> Origin? {
  mouthful = world.building.ledger.arcs[try arc_at(world, at, is_cut_open)]
  Origin { mouthful, bitten_at: world.board[mouthful.sheet].bite_place(mouthful.bite) }
}

fn arc_at(world: World, at: Vec2, is_cut_open: Bool) -> Size? {
  (building, spot) = (world.building, spot_under(at))
  if building.cutaway.tiles[spot] == :wood { return none }
  if not is_cut_open or building.cutaway.tiles[spot] != :comb {
    return building.envelope.arc_at(at)
  }

  index = try building.cutaway.cells.find_where(cell => spot == cell.top() or spot == cell.mouth())
  depth = at.y - center_of(building.cutaway.cells[index].top()).y + 0.5
  building.cell_arcs[index].get((depth / cell_depth * arcs_per_cell).to_int_clamped())
}

pub fn Origin.caption(self) -> Text {
  "This arc was bite number {@mouthful.bite + 1} from that {@mouthful.dye.name} sheet."
}
