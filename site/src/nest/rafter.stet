// The wooden beams that nests hang from.
import shading { Vec2 }
import ../rules/grid { Spot }
import ./geometry { center_of, distance_to_line }

pub const half_thickness: F32 = 1.45

pub data Rafter { from: Vec2, to: Vec2 }

pub fn Rafter.length(self) -> F32 { (@to - @from).length() }

pub fn Rafter.spots(self) -> List<Spot> {
  List
    .filled_by(grid.tile_count, spot => Spot(spot))
    .filter(spot => distance_to_line(center_of(spot), @from, @to) < half_thickness)
}
