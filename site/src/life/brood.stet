// The young in the cells. Each finished cell gets an egg, which becomes a grub, spins a cap, and
// comes out as a wasp. They only grow while they're warm.
import shading { random }
import ../nest/building { Building, arcs_per_cell }
import ../rules/cutaway { Cell }

// A cell's growth runs from 0.0 to 1.0, and the grub spins its cap at this point.
pub const capping: F32 = 0.6

// `growth` goes with the cutaway's cells.
pub type Brood { pub readonly growth: List<F32> = [] }

pub fn Brood.new() -> Brood { Brood {} }

// Returns the cells that a wasp has just come out of.
pub fn Brood.step(edit self, building: Building, seconds: F32) -> List<Cell> {
  var hatched = List<Cell>()
  for index, cell in building.cutaway.cells {
    if index == @growth.size { @growth.push(0) }
    if building.cell_arcs[index].size < arcs_per_cell or building.is_cold(cell) { continue }
    @growth[index] += seconds / (45 + random(index) * 25)
    if @growth[index] < 1 { continue }
    @growth[index] = 0
    hatched.push(cell)
  }

  hatched
}

// It's none unless there's one growth for each cell, and only finished cells have young.
pub fn opened(growth: [F32], building: Building) -> Brood? {
  claim if result is some(brood) { identical(brood.growth, growth) }

  is_sound = growth.size == building.cell_arcs.size and every index, grown in growth {
    grown == 0 or (0 < grown < 1 and building.cell_arcs[index].size == arcs_per_cell)
  }

  if is_sound { Brood { growth } } else { none }
}
