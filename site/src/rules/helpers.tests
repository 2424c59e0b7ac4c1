import ./cutaway { Cell, Door }
import ./grid { Spot }

pub fn at(x: Int, y: Int) -> Spot { grid.spot_at(x, y) else panic("off the grid") }

pub fn cell_at(x: Int, y: Int) -> Cell { Cell { nest: 0, door: Door(at(x, y)) } }
