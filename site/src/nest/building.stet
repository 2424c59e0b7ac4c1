// The nests as they stand, and the one way to add to them: a wasp turns its mouthful into an arc.
import random { Rng }
import shading { Vec2 }
import ../rules/cutaway { Cell, Cutaway }
import ../rules/grid { Spot }
import ../rules/paper { Dye, Ledger }
import ../rules/warmth { Chills, Wall }
import ../rules/way_out
import ./comb
import ./entrance
import ./envelope { Envelope, Shell }
import ./plot { Plot }

pub const arcs_per_cell = 4

// An open edge, on a shell or on a cell. The cell needn't have been started yet.
pub type Job = shell(Size) | cell(Cell)

// `walls` is kept up to date, since it's slow to measure and is often read.
pub data Nest {
  plot: Plot,
  chills: Chills = List.filled(warmth.side_count, 1),
  walls: List<Wall> = [],
}

// `cell_arcs` goes with the cutaway's cells, and has the place of each of their arcs in the ledger.
pub type Building {
  pub readonly ledger: Ledger = Ledger(),
  pub readonly cutaway: Cutaway,
  pub readonly envelope: Envelope = Envelope(),
  pub readonly nests: List<Nest> = [],
  pub readonly cell_arcs: List<List<Size>> = [],
}
  // Each arc in the ledger is in exactly one shell or cell, and they hold nothing else.
  claim every arc: Size {
    places_of(arc, @envelope.shells, @cell_arcs) == (if arc < @ledger.arcs.size { 1 } else { 0 })
  }
  claim @cell_arcs.size == @cutaway.cells.size and @nests.size == @cutaway.entrances.size
  claim every arcs in @cell_arcs { 1 <= arcs.size <= arcs_per_cell }
  claim every pub method { keeps_arcs(old self, self) }
  // The walls that the frost, the caption and the foreman read are never out of date.
  claim every index, nest in @nests {
    nest.walls == warmth.measure_walls(@cutaway, index, nest.chills)
  }
  // No method adds a cell while there's a cold one, in any nest.
  claim every pub method {
    if (old self).has_cold_cell() { @cutaway.cells == old @cutaway.cells }
  }
  // Only the weather changes how much paper a nest needs.
  claim every pub method except [set_chills] {
    @nests.size >= old @nests.size
      and every index, nest in old @nests { @nests[index].chills == nest.chills }
  }

spec fn places_of(arc: Size, shells: [Shell], cell_arcs: [List<Size>]) -> Int {
  shells.sum(shell => shell.arcs.count_of(arc)) + cell_arcs.sum(arcs => arcs.count_of(arc))
}

// Every arc that had been laid is still the same mouthful, in the same ring of the same shell or
// cell.
pub spec fn keeps_arcs(before: Building, after: Building) -> Bool {
  after.ledger.arcs.starts_with(before.ledger.arcs)
    and after.cutaway.cells.starts_with(before.cutaway.cells)
    and after.cell_arcs.size >= before.cell_arcs.size
    and after.envelope.shells.size >= before.envelope.shells.size
    and (every index, arcs in before.cell_arcs { after.cell_arcs[index].starts_with(arcs) })
    and every index, shell in before.envelope.shells {
      identical(after.envelope.shells[index].shape, shell.shape)
        and after.envelope.shells[index].arcs.starts_with(shell.arcs)
    }
}

pub fn Building.new(width: Int, height: Int) -> Building {
  Building { cutaway: Cutaway(width, height) }
}

// ## Supplies

pub fn Building.add_sheet(edit self, dye: Dye) { @ledger.add_sheet(dye) }

pub fn Building.recolor_sheet(edit self, sheet: Size, dye: Dye) { @ledger.recolor(sheet, dye) }

pub fn Building.bite(edit self, wasp: Int, sheet: Size) -> Bool { @ledger.bite(wasp, sheet) }

pub fn Building.add_wood(edit self, spots: [Spot]) {
  for spot in spots { @cutaway.fill(spot, :wood) }
  measure_walls(edit @nests, @cutaway)
}

// Starts a nest, whose first cell is left for a wasp to build.
pub fn Building.found(edit self, plot: Plot) -> Bool {
  cell = comb.first_cell(@nests.size, plot.anchor) else return false
  doorstep = grid.shifted(cell.door, 0, 3) else return false
  if not @cutaway.found(doorstep) { return false }

  // Its room is set aside now, so that no rafter or neighbor can take it first.
  _ = @cutaway.tunnel(cell.nest, comb.room_for(cell), doorstep)
  @nests.push(Nest { plot })
  measure_walls(edit @nests, @cutaway)
  true
}

// ## Warmth

pub fn Building.set_chills(edit self, nest: Size, chills: Chills) {
  if @nests[nest].chills == chills { return }
  @nests[nest].chills = chills
  measure_walls(edit @nests, @cutaway)
}

fn measure_walls(edit nests: List<Nest>, cutaway: Cutaway) {
  claim nests.size == old nests.size
  claim every index, nest in nests {
    nest.plot == (old nests)[index].plot
      and nest.chills == (old nests)[index].chills
      and nest.walls == warmth.measure_walls(cutaway, index, nest.chills)
  }

  for index, edit nest in nests {
    nest.walls = warmth.measure_walls(cutaway, index, nest.chills)
  }
}

pub spec fn Building.has_cold_cell(self) -> Bool {
  any index, nest in @nests { warmth.has_cold_cell(@cutaway, index, nest.chills) }
}

pub fn Building.is_cold(self, cell: Cell) -> Bool {
  claim result
    == warmth.is_cold(cell, warmth.measure_walls(@cutaway, cell.nest, @nests[cell.nest].chills))

  warmth.is_cold(cell, @nests[cell.nest].walls)
}

pub fn Building.cold_cells(self) -> List<Cell> {
  claim result.is_empty() == not @has_cold_cell()
  claim result.size == @cutaway.cells.count(cell => @is_cold(cell))

  @cutaway.cells.filter(cell => @is_cold(cell))
}

// The nests that have a cold cell, in the order that they were founded.
pub fn Building.cold_nests(self) -> List<Size> {
  claim every index, nest in @nests {
    result.has(index) == warmth.has_cold_cell(@cutaway, index, nest.chills)
  }

  claim every index in result { index < @nests.size }
  claim every k in 1..result.size { result[k - 1] < result[k] }

  cold = @cold_cells()
  var found = List<Size>()
  for nest in 0..@nests.size {
    if cold.any(cell => cell.nest == nest) { found.push(nest) }
  }

  found
}

pub fn Building.cell_count(self, nest: Size) -> Size {
  @cutaway.cells.count(cell => cell.nest == nest)
}

// ## Laying arcs

// How many arcs a cell has, or would have.
pub fn Building.arcs_in(self, cell: Cell) -> Size {
  @cell_arcs[@cutaway.cells.find(cell) else return 0].size
}

// Turns the wasp's mouthful into one arc. It returns false if the job can't be done any more, and
// the wasp then keeps its mouthful.
pub fn Building.lay_arc(edit self, wasp: Int, job: Job) -> Bool {
  require @ledger.carried.has(wasp)
  require if job is :cell(cell) { cell.nest < @nests.size }
  claim if result {
    (old @ledger).carried.get(wasp) is some(load) and @ledger.arcs == old @ledger.arcs + [load]
  } else {
    identical(@ledger, old @ledger)
  }

  // The new arc is the outermost one of the shell or cell that the job named.
  claim if result {
    match job {
      :shell(index) => @envelope.shells[index].arcs.last() == old @ledger.arcs.size
      :cell(cell) => @cutaway.cells.find(cell) is some(index)
        and @cell_arcs[index].last() == old @ledger.arcs.size
    }
  }

  // Only a cell's job adds a cell, and never while its nest has a cold one.
  claim if @cutaway.cells != old @cutaway.cells {
    job is :cell(cell)
      and not warmth.has_cold_cell(old @cutaway, cell.nest, (old @nests)[cell.nest].chills)
  }

  match job {
    :shell(index) => @extend_shell(wasp, index)
    :cell(cell) => @extend_cell(wasp, cell)
  }
}

// Even a shell that's refused may have moved the entrance.
fn Building.extend_shell(edit self, wasp: Int, index: Size) -> Bool {
  has_room = @envelope.make_room(index, edit @cutaway)
  if has_room { @envelope.extend(index, @ledger.lay(wasp), edit @cutaway) }
  measure_walls(edit @nests, @cutaway)
  has_room
}

fn Building.extend_cell(edit self, wasp: Int, cell: Cell) -> Bool {
  if not @cutaway.cells.has(cell) {
    if not @cold_cells().is_empty() { return false }
    if not @cutaway.add_cell(cell, comb.room_for(cell), @nests[cell.nest].chills) { return false }
    @cell_arcs.push([])
    measure_walls(edit @nests, @cutaway)
  }

  edit arcs = @cell_arcs[@cutaway.cells.find(cell) else panic("the cell was just added")]
  if arcs.size == arcs_per_cell { return false }
  arcs.push(@ledger.lay(wasp))
  true
}

// The job that helps to cover a tile of air. On the nest's own porch there's none, but the entrance
// moves down to make way.
pub fn Building.job_to_cover(edit self, nest: Size, gap: Spot, flow: Vec2, edit rng: Rng) -> Job? {
  claim if result is some(job) {
    job is :shell(index) and @envelope.shells[index].nest == nest
  }

  if entrance.porch_at(@cutaway, gap) == nest {
    _ = entrance.lengthen(edit @cutaway, nest)
    measure_walls(edit @nests, @cutaway)
    return none
  }

  Job.shell(try @envelope.shell_for(nest, gap, flow, @cutaway, edit rng))
}

// ## Keeping

// A nest's walls are left out, since they're measured afresh.
pub data KeptNest { plot: Plot, chills: Chills }

pub data Kept {
  ledger: paper.Kept,
  cutaway: cutaway.Kept,
  shells: List<Shell>,
  nests: List<KeptNest>,
  cell_arcs: List<List<Size>>,
}

pub fn Building.kept(self) -> Kept {
  Kept {
    ledger: @ledger.kept(),
    cutaway: @cutaway.kept(),
    shells: @envelope.shells,
    nests: @nests.map(nest => KeptNest { plot: nest.plot, chills: nest.chills }),
    cell_arcs: @cell_arcs,
  }
}

// It's none if any part breaks its own rules, or if the parts don't fit together.
pub fn Kept.opened(self, width: Int, height: Int) -> Building? {
  claim if result is some(building) { identical(building.kept(), self) }

  (ledger, plan) = (try @ledger.opened(), try @cutaway.opened(width, height))
  if @nests.size != plan.entrances.size or @cell_arcs.size != plan.cells.size { return none }
  is_sound = @nests.all(nest => nest.plot.is_sound(plan))
    and not plan.entrances.any(spot => way_out.is_walled_up(plan, spot))
    and plan.cells.all(cell => comb.is_in_a_row(cell, @nests[cell.nest].plot))
    and @cell_arcs.all(arcs => 1 <= arcs.size <= arcs_per_cell)
    and has_each_arc_once(@shells, @cell_arcs, ledger.arcs.size)
  if not is_sound { return none }

  wrapping = try envelope.opened(@shells, plan)
  var nests = @nests.map(nest => Nest { plot: nest.plot, chills: nest.chills })
  measure_walls(edit nests, plan)
  Building { ledger, cutaway: plan, envelope: wrapping, nests, cell_arcs: @cell_arcs }
}

fn has_each_arc_once(shells: [Shell], cell_arcs: [List<Size>], arc_count: Size) -> Bool {
  claim if result {
    every arc: Size {
      places_of(arc, shells, cell_arcs) == (if arc < arc_count { 1 } else { 0 })
    }
  }

  placed = shells.flat_map(shell => shell.arcs) + cell_arcs.flat_map(arcs => arcs)
  prove every arc: Size { places_of(arc, shells, cell_arcs) == placed.count_of(arc) }

  var counts = List.filled(arc_count, 0)
  for done, found in placed {
    invariant every arc: Size {
      placed[..done].count_of(arc) == (if arc < arc_count { counts[arc] } else { 0 })
    }

    if found >= arc_count { return false }
    counts[found] += 1
  }

  counts.all(count => count == 1)
}
