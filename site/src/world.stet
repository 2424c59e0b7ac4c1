// The attic and everything in it. It knows nothing of the GPU, so tests can run it quickly.
import bytes { Bytes }
import random { Rng }
import shading { Vec2, vec2 }
import ./life/brood { Brood }
import ./life/draft { Draft }
import ./life/flight { Body }
import ./life/pinboard { Hanging, Pinned }
import ./life/room
import ./life/swarm { Swarm }
import ./life/teacher
import ./nest/building { Building, keeps_arcs }
import ./nest/geometry { between, center_of }
import ./nest/plot
import ./nest/rafter { Rafter }
import ./nest/weather { Weather }
import ./rules/cutaway { Cell }
import ./rules/paper { Dye }

const most_nests = 6
const founding_wasps = 20
const most_wasps_in_a_nest = 36
const most_hatched_wasps = 60
const longest_step: F32 = 0.05

// Every first visit starts with the same nest.
pub const first_seed = 5

// The first nest has this many arcs already, so that there's something to see.
const head_start = 1100

// `size` is the room's, in tiles. `laid_at` has the time of each arc in the ledger.
pub type World {
  pub readonly size: Vec2,
  pub readonly building: Building,
  pub readonly swarm: Swarm,
  pub readonly brood: Brood = Brood(),
  pub readonly rafters: List<Rafter> = [],
  pub readonly board: List<Pinned> = [],
  pub readonly laid_at: List<F64> = [],
  pub readonly time: F64 = 0.0,
  pub draft: Draft = Draft(),
  pub is_restocked: Bool = true,
  morning: F64 = 0.0,
  arcs_at_last_search: Size = 0,
  rng: Rng,
}
  // Whatever the children and the wasps do, an arc stays as it was laid.
  claim every method { keeps_arcs(old @building, @building) }
  // Nothing moves a sheet.
  claim every method {
    @board.size >= old @board.size
      and every index, pinned in old @board { identical(@board[index], pinned) }
  }

// An empty room, in the shape of a picture that's `aspect` times as wide as it's high.
pub fn World.empty(aspect: F32, seed: Int) -> World {
  (width, height) = room.size_for(aspect)
  World {
    size: vec2(F32(width), F32(height)),
    building: Building(width, height),
    swarm: Swarm(seed + 1),
    rng: random.new(seed),
  }
}

// The room as a visitor first finds it.
pub fn World.furnished(aspect: F32, seed: Int) -> World {
  var world = World.empty(aspect, seed)

  // The beam runs on past the room, so that its ends never show.
  world.add_rafter(Rafter { from: vec2(-200, 3.5), to: vec2(world.size.x + 200, 3.5) })
  while world.laid_at.size < head_start and world.time < 900.0 {
    world.step(1)
    world.morning = world.time
  }

  world
}

// The sheets that are on the wall.
pub fn World.sheets(self) -> List<Hanging> { pinboard.all_hanging(@building.ledger, @board) }

// ## What's added to it

// The rafter that a stroke would make, if any.
pub fn World.sketch_rafter(self, from: Vec2, to: Vec2) -> Rafter? {
  rafter.fitted(from, to, @size, @building.cutaway)
}

// A swarm comes to a new rafter at once, if there's space under it. It returns true if one does.
pub fn World.add_rafter(edit self, beam: Rafter) -> ignorable Bool {
  @building.add_wood(beam.spots())
  @rafters.push(beam)
  @found_nest(beam)
}

// Pins up a child's sheet, which the wasps rush to. It returns false if there's no space left.
pub fn World.offer_sheet(edit self, dye: Dye, wanted: Vec2) -> Bool {
  // However full the room is, a child can feed wasps that have run out.
  claim @building.ledger.has_paper()

  @pin_sheet(dye, wanted, is_treat: true)
}

// Changes what's left of a sheet to a child's color, and the wasps rush to it. It returns false if
// the sheet is gone, or has that color already.
pub fn World.recolor_sheet(edit self, sheet: Size, dye: Dye) -> Bool {
  spec before = old @building.ledger
  claim result == (not before.sheets[sheet].is_gone() and before.sheets[sheet].dye != dye)
  claim if not result { identical(self, old self) }
  claim @building.ledger.sheets_on_wall() == before.sheets_on_wall()

  // The same paper hangs in the same place, in the new color.
  claim if result {
    @building.ledger.sheets[sheet].is_gone()
      and @building.ledger.sheets.size == before.sheets.size + 1
      and @building.ledger.sheets.last() is some(now)
      and now.dye == dye
      and now.bitten == before.sheets[sheet].bitten
      and @board.size == old @board.size + 1
      and @board.last() is some(hung)
      and identical(hung.at, (old @board)[sheet].at)
      and identical(hung.tilt, (old @board)[sheet].tilt)
  }

  // No other sheet changes, and no mouthful that has been taken.
  claim every index, other in before.sheets {
    index == sheet or @building.ledger.sheets[index] == other
  }

  claim @building.ledger.arcs == before.arcs and identical(@building.ledger.carried, before.carried)

  was = pinboard.hanging(sheet, @building.ledger, @board) else return false
  if was.paper.dye == dye { return false }

  @building.recolor_sheet(sheet, dye)
  @board.push(Pinned { ..was.pinned, since: @time, is_treat: true, original: was.original })
  true
}

fn World.pin_sheet(edit self, dye: Dye, wanted: Vec2, is_treat: Bool = false) -> Bool {
  in_room = wanted.max(Vec2.zero()).min(@size)
  at = pinboard.free_place(in_room, @building, @board) else return false
  @building.add_sheet(dye)
  @board.push(Pinned { at, tilt: between(edit @rng, -0.2, 0.2), since: @time, is_treat })
  true
}

// The wasps come in through the window.
fn World.found_nest(edit self, beam: Rafter) -> Bool {
  if @building.nests.size == most_nests { return false }
  taken = @building.nests.map(nest => nest.plot)
  found = plot.best_under(beam, @building.cutaway, taken) else return false
  if not @building.found(found) { return false }
  for _ in 0..founding_wasps {
    scatter = vec2(between(edit @rng, -4, 4), between(edit @rng, -4, 4))
    @swarm.add(@building.nests.size - 1, Body { at: room.window(@size) + scatter })
  }

  true
}

// ## Time passing

// It runs from 0.0 by day to 1.0 at night.
pub fn World.night(self) -> F32 { weather.night_at(@time - @morning) }

// Whether the wasps have all had a mouthful, and found nothing to do with it, for a while.
pub fn World.is_finished(self) -> Bool {
  has_paper = @building.ledger.carried.size == @swarm.wasps.size
  has_paper and @time - (@laid_at.last() else @time) > 8.0
}

pub fn World.step(edit self, seconds: F32) {
  if seconds <= 0 { return }
  @restock()
  @spread_out()
  @outside().chill_nests(edit @building)
  @work(seconds)
}

fn World.outside(self) -> Weather {
  Weather { night: @night(), draft_at: @draft.at, draft: @draft.strength }
}

fn World.work(edit self, seconds: F32) {
  // Nothing is built until every nest feels the weather as it is now.
  proved require @outside().is_felt_by(@building)

  parts = (seconds / longest_step).ceil().to_int_clamped(1, 1000)
  for _ in 0..parts { @advance(seconds / F32(parts)) }
  for cell in @brood.step(@building, seconds) { @hatch(cell) }
}

fn World.advance(edit self, seconds: F32) {
  @time += F64(seconds)
  @draft.step(@building, seconds)
  @swarm.step(edit @building, @board, seconds)
  while @laid_at.size < @building.ledger.arcs.size { @laid_at.push(@time) }
}

// A nest only has work for so many, and the rest aren't seen again.
fn World.hatch(edit self, cell: Cell) {
  places = min(founding_wasps + @building.cell_count(cell.nest) / 3, most_wasps_in_a_nest)
  if @swarm.wasps.count(wasp => wasp.nest == cell.nest) >= places { return }
  if @swarm.wasps.size >= most_hatched_wasps { return }
  var body = Body { at: center_of(cell.door), facing: geometry.down, is_inside: true }
  body.plan_route(@building.cutaway, cell.nest, none)
  @swarm.add(cell.nest, body)
}

// When there's nothing left to build, a swarm looks for space on the rafters that are there.
fn World.spread_out(edit self) {
  if not @is_finished() or @arcs_at_last_search == @laid_at.size { return }
  @arcs_at_last_search = @laid_at.size
  for beam in copy @rafters {
    if @found_nest(beam) { return }
  }
}

fn World.restock(edit self) {
  claim if @is_restocked and not @building.nests.is_empty() { @building.ledger.has_paper() }

  if not @is_restocked or @building.nests.is_empty() { return }
  dye = teacher.next_dye(@building.ledger) else return
  _ = @pin_sheet(dye, teacher.choose_place(@size, @building, @board, edit @rng))
}

// ## Keeping

// After some thirty thousand years, the clock would be too coarse for a frame to move it.
const end_of_time = 1e12

// All that an attic needs to go on exactly as it would have. It makes no promises until it's
// opened.
pub data Kept {
  size: Vec2,
  building: building.Kept,
  swarm: swarm.Kept,
  growth: List<F32>,
  rafters: List<Rafter>,
  board: List<Pinned>,
  laid_at: List<F64>,
  time: F64,
  draft: draft.Kept,
  is_restocked: Bool,
  morning: F64,
  arcs_at_last_search: Size,
  rng: Rng,
}

pub Kept is Bytes

pub fn World.kept(self) -> Kept {
  Kept {
    size: @size,
    building: @building.kept(),
    swarm: @swarm.kept(),
    growth: @brood.growth,
    rafters: @rafters,
    board: @board,
    laid_at: @laid_at,
    time: @time,
    draft: @draft.kept(),
    is_restocked: @is_restocked,
    morning: @morning,
    arcs_at_last_search: @arcs_at_last_search,
    rng: @rng,
  }
}

// The attic, or none if it breaks any rule. Nothing is mended or left out.
pub fn Kept.opened(self) -> World? {
  claim if result is some(world) { identical(world.kept(), self) }

  (width, height) = (try room.tiles_in(@size.x), try room.tiles_in(@size.y))
  if not @keeps_time() or not @has_right_numbers() { return none }
  built = try @building.opened(width, height)
  if not rafter.are_the_wood(@rafters, built.cutaway) { return none }
  for index, pinned in @board {
    if not pinned.is_sound(@size, @time) or not pinned.has_stayed(@board[..index]) { return none }
  }

  World {
    size: @size,
    building: built,
    swarm: try @swarm.opened(built),
    brood: try brood.opened(@growth, built),
    rafters: @rafters,
    board: @board,
    laid_at: @laid_at,
    time: @time,
    draft: try @draft.opened(),
    is_restocked: @is_restocked,
    morning: @morning,
    arcs_at_last_search: @arcs_at_last_search,
    rng: @rng,
  }
}

fn Kept.keeps_time(self) -> Bool {
  0.0 <= @morning <= @time < end_of_time
    and @swarm.time == @time
    and @laid_at.all(laid => 0.0 <= laid <= @time)
    and every k in 1..@laid_at.size { @laid_at[k - 1] <= @laid_at[k] }
}

fn Kept.has_right_numbers(self) -> Bool {
  (ledger, nests) = (@building.ledger, @building.nests.size)
  @board.size == ledger.sheets.size
    and @arcs_at_last_search <= @laid_at.size
    and @laid_at.size == ledger.arcs.size
    and nests <= most_nests
    and nests * founding_wasps <= @swarm.wasps.size <= nests * founding_wasps + most_hatched_wasps
}
