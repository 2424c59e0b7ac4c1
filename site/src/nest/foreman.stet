// Chooses what each mouthful is for: another nursery cell, or more wrapping.
import random { Rng }
import ../rules/cutaway { Cell }
import ../rules/grid { Spot }
import ./building { Building, Job, arcs_per_cell, keeps_arcs }
import ./comb
import ./geometry
import ../rules/warmth

// While the cells are warm, the wasps add up to this many tiles more than a wall needs.
const spare_wall = 2

// A job for a wasp of this nest, which may be lent to a cold one. `taken` has the jobs that other
// wasps are on their way to. There's no job if nothing is needed just now.
pub fn choose_job(edit building: Building, nest: Size, taken: [Job], edit rng: Rng) -> Job? {
  // While any cell is cold, a mouthful is only sent to a shell of a nest that has a cold one.
  claim if (old building).has_cold_cell() and result is some(job) {
    job is :shell(index)
      and (old building).cutaway.cells.any(
        cell => cell.nest == building.envelope.shells[index].nest and (old building).is_cold(cell)
      )
  }

  claim if result is some(:cell(cell)) { cell.nest == nest }
  claim keeps_arcs(old building, building)

  // The wasps share themselves evenly among the nests that are cold.
  if building.cold_cells().min_by(cell => wrappers_of(cell.nest, building, taken)) is some(cell) {
    return wrap_thin_wall(edit building, cell.nest, 0, edit rng)
  }

  if building.cell_count(nest) == 0 {
    return Job.cell(try comb.first_cell(nest, building.nests[nest].plot.anchor))
  }

  if rng.chance(0.45) and nursery_job(edit building, nest, taken, edit rng) is some(job) {
    return job
  }

  if rng.chance(0.7) and unfinished_shell(building, nest, edit rng) is some(job) { return job }
  wrap_thin_wall(edit building, nest, spare_wall, edit rng)
    else nursery_job(edit building, nest, taken, edit rng)
}

fn wrappers_of(nest: Size, building: Building, taken: [Job]) -> Size {
  taken.count(job => job is :shell(index) and building.envelope.shells[index].nest == nest)
}

// The further a wall falls short, the likelier it is to be chosen.
fn wrap_thin_wall(edit building: Building, nest: Size, spare: Int, edit rng: Rng) -> Job? {
  claim if result is some(job) {
    job is :shell(index) and building.envelope.shells[index].nest == nest
  }

  claim keeps_arcs(old building, building)

  walls = building.nests[nest].walls
  weights = walls.map(wall => if wall.gap is none {
    0.0
  } else {
    F64(max(wall.shortfall() + spare, 0)).powi(3)
  })

  gap = try walls[try rng.weighted(weights)].gap
  wrap(edit building, nest, gap, edit rng)
}

// Shells flow outward and down, like tiles on a roof.
fn wrap(edit building: Building, nest: Size, gap: Spot, edit rng: Rng) -> Job? {
  heart = geometry.center_of(try warmth.heart_of(building.cutaway, nest))
  outward = (geometry.center_of(gap) - heart).normalize_or_zero()
  building.job_to_cover(nest, gap, outward + geometry.down * 1.1, edit rng)
}

fn unfinished_shell(building: Building, nest: Size, edit rng: Rng) -> Job? {
  claim result is not some(:cell(_))

  var jobs = List<Job>()
  for index, shell in building.envelope.shells {
    if shell.nest == nest and shell.is_open { jobs.push(:shell(index)) }
  }

  rng.choice(jobs)
}

// Finishes a cell, or starts one, or else adds the paper that the next one's room will take.
fn nursery_job(edit building: Building, nest: Size, taken: [Job], edit rng: Rng) -> Job? {
  claim if result is some(:cell(cell)) { cell.nest == nest }
  claim keeps_arcs(old building, building)

  for index, cell in building.cutaway.cells {
    if cell.nest != nest or building.cell_arcs[index].size == arcs_per_cell { continue }
    if needs_hands(building, cell, taken) { return Job.cell(cell) }
  }

  home = building.nests[nest]
  if building.cell_count(nest) >= home.plot.most_cells() { return none }
  sites = comb.sites(building.cutaway, nest, home.plot, home.walls)
    .filter(cell => needs_hands(building, cell, taken))
  if sites.first_where(cell => comb.bare_spot(building.cutaway, cell) is none) is some(cell) {
    return Job.cell(cell)
  }

  gap = try comb.bare_spot(building.cutaway, try rng.choice(sites))
  wrap(edit building, nest, gap, edit rng)
}

fn needs_hands(building: Building, cell: Cell, taken: [Job]) -> Bool {
  building.arcs_in(cell) + taken.count(job => job == :cell(cell)) < arcs_per_cell
}
