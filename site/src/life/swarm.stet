// The wasps. Each one goes round and round: to a sheet for a mouthful, and home to lay it.
import random { Rng }
import shading { Vec2, direction, noise, vec2 }
import ../nest/building { Building, Job, keeps_arcs }
import ../nest/comb
import ../nest/foreman
import ../nest/geometry { between, center_of }
import ../nest/plot { Plot }
import ../rules/cutaway { Cell }
import ../rules/paper { Sheet }
import ./flight { Body }
import ./pinboard { Pinned }
import ./stroke { Stroke }

const chewing_seconds: F32 = 1.1
const idle_seconds: F32 = 1.5

// A wasp with no work circles its nest or looks in on a cell, and then looks for work again.
pub type Errand =
  | idle
  | fetching(sheet: Size)
  | chewing(sheet: Size)
  | carrying(Job)
  | laying(Stroke)
  | nursing(Cell)

// `elapsed` is the time that it has spent on this errand.
pub data Wasp { nest: Size, body: Body, errand: Errand = :idle, elapsed: F32 = 0 }

// A wasp's place in `wasps` is its number in the ledger.
pub type Swarm { pub readonly wasps: List<Wasp> = [], time: F64 = 0.0, rng: Rng }

pub fn Swarm.new(seed: Int) -> Swarm { Swarm { rng: random.new(seed) } }

pub fn Swarm.add(edit self, nest: Size, body: Body) {
  @wasps.push(Wasp { nest, body, elapsed: between(edit @rng, 0, idle_seconds) })
}

pub fn Swarm.step(edit self, edit building: Building, board: [Pinned], seconds: F32) {
  claim keeps_arcs(old building, building)

  @time += F64(seconds)
  for id in 0..@wasps.size {
    @wasps[id].elapsed += seconds
    if @move(id, building, board, seconds) { @go_on(id, edit building, board) }
  }
}

// ## Doing an errand

// Returns true when the wasp has got to the end of its errand.
fn Swarm.move(edit self, id: Size, building: Building, board: [Pinned], seconds: F32) -> Bool {
  (cutaway, wander) = (building.cutaway, F32(@time % 4000.0) * 1.3 + F32(id) * 17)
  edit wasp = @wasps[id]
  match wasp.errand {
    :idle => {
      goal = circling_place(building.nests[wasp.nest].plot, id, wander)
      _ = wasp.body.travel(goal, cutaway, wander, seconds)
      wasp.elapsed > idle_seconds
    }
    :fetching(sheet) => {
      next_bite = board[sheet].bite_place(building.ledger.sheets[sheet].bitten)
      wasp.body.travel(next_bite, cutaway, wander, seconds)
    }
    :chewing(sheet) => {
      load = building.ledger.carried.get(id) else panic("nothing to chew")
      bite = board[sheet].bite_place(load.bite)
      outward = (bite - board[sheet].at).normalize_or_zero()
      wasp.body.perch(bite, outward.rotate(direction(wander.sin())), seconds)
      wasp.elapsed > chewing_seconds
    }
    :carrying(job) =>
      wasp.body.travel(stroke.next_for(job, building).point(0, building), cutaway, wander, seconds)
    :laying(path) => {
      progress = min(wasp.elapsed / stroke.seconds, 1)
      wasp.body.perch(path.point(progress, building), path.facing(progress, building), seconds)
      progress == 1
    }
    :nursing(cell) => wasp.body.travel(center_of(cell.door), cutaway, wander, seconds)
  }
}

// Half of the wasps go round one way, and half the other.
fn circling_place(home: Plot, id: Size, wander: F32) -> Vec2 {
  angle = wander * (if id % 2 == 0 { 0.3 } else { -0.3 })
  home.center()
    + direction(angle) * (F32(home.radius) * (0.7 + noise(vec2(wander * 0.5, 3.5)) * 0.6))
}

// ## Choosing the next one

fn Swarm.go_on(edit self, id: Size, edit building: Building, board: [Pinned]) {
  claim keeps_arcs(old building, building)

  errand = match @wasps[id].errand {
    :fetching(sheet) if building.bite(id, sheet) => Errand.chewing(sheet)
    :carrying(job) => @try_laying(id, job, edit building, board)
    else => @choose_errand(id, edit building, board)
  }

  edit wasp = @wasps[id]
  (wasp.errand, wasp.elapsed) = (errand, 0)
  match errand {
    :chewing(_) | :laying(_) => {}
    :carrying(:cell(cell)) | :nursing(cell) =>
      wasp.body.plan_route(building.cutaway, wasp.nest, center_of(cell.door))
    else => wasp.body.plan_route(building.cutaway, wasp.nest, none)
  }
}

// Things may have changed while the wasp was on its way, and it then looks for another job.
fn Swarm.try_laying(
  edit self,
  id: Size,
  job: Job,
  edit building: Building,
  board: [Pinned],
) -> Errand {
  path = stroke.next_for(job, building)
  if building.lay_arc(id, job) { :laying(path) } else { @choose_errand(id, edit building, board) }
}

fn Swarm.choose_errand(edit self, id: Size, edit building: Building, board: [Pinned]) -> Errand {
  if building.ledger.carried.has(id) {
    if @find_job(id, edit building) is some(job) { return :carrying(job) }
  } else if @choose_sheet(building, board) is some(sheet) {
    return :fetching(sheet)
  }

  // Any nest's cell will do, so idle wasps spread out among the nests by their size.
  if @wasps[id].body.is_inside or @rng.chance(0.8) { return :idle }
  cell = @rng.choice(building.cutaway.cells) else return :idle
  @wasps[id].nest = cell.nest
  :nursing(cell)
}

// A wasp whose own nest needs nothing joins one that does, unless it has to get out first.
fn Swarm.find_job(edit self, id: Size, edit building: Building) -> Job? {
  claim keeps_arcs(old building, building)

  taken = @wasps.filter_map(wasp => if wasp.errand is :carrying(job) { job } else { none })
  edit wasp = @wasps[id]
  for k in 0..(if wasp.body.is_inside { 1 } else { building.nests.size }) {
    nest = (wasp.nest + k) % building.nests.size
    job = foreman.choose_job(edit building, nest, taken, edit @rng) else continue
    wasp.nest = nest
    return job
  }

  none
}

fn Swarm.choose_sheet(edit self, building: Building, board: [Pinned]) -> Size? {
  sheets = building.ledger.sheets
  @rng.weighted(List.filled_by(sheets.size, k => appeal(k, sheets[k], board[k], @time)))
}

// Each sheet comes into favor and falls out of it again, which is what makes stripes. Wasps also
// lean toward a scrap, so that it gets finished, and rush to a treat while it's new.
fn appeal(number: Size, sheet: Sheet, pinned: Pinned, time: F64) -> F64 {
  if sheet.is_gone() { return 0.0 }
  favor = F64(noise(vec2(F32(time % 4000.0) * 0.16, F32(number) * 3 + 0.5))) * 12.0
  novelty = if pinned.is_treat { 16.0 * ((pinned.since - time) / 15.0).exp() } else { 0.0 }
  (favor + novelty + F64(sheet.bitten) * 0.006).exp()
}

// ## Keeping

pub data Kept { wasps: List<Wasp>, time: F64, rng: Rng }

pub fn Swarm.kept(self) -> Kept { Kept { wasps: @wasps, time: @time, rng: @rng } }

// It's none unless each mouthful has its wasp, and each wasp's errand is one that it could be on.
pub fn Kept.opened(self, building: Building) -> Swarm? {
  is_sound = building.ledger.carried.all((id, _) => 0 <= id < @wasps.size)
    and every id, wasp in @wasps { wasp.is_sound(id, building) }
  if is_sound { Swarm { wasps: @wasps, time: @time, rng: @rng } } else { none }
}

fn Wasp.is_sound(self, id: Size, building: Building) -> Bool {
  load = building.ledger.carried.get(id)
  can_go_on = match @errand {
    :idle => true
    :fetching(sheet) => load is none and sheet < building.ledger.sheets.size
    :chewing(sheet) => load?.sheet == sheet
    :carrying(job) => load is not none and is_in(job, building)
    :laying(path) => load is none
      and is_in(path.job, building)
      and 1 <= path.ring < stroke.next_for(path.job, building).ring
    :nursing(cell) => building.cutaway.cells.has(cell)
  }

  can_go_on
    and @nest < building.nests.size
    and @elapsed >= 0
    and @elapsed.is_finite()
    and @body.is_sound(building.cutaway)
}

fn is_in(job: Job, building: Building) -> Bool {
  match job {
    :shell(index) => index < building.envelope.shells.size
    :cell(cell) => building.nests.get(cell.nest) is some(home) and comb.is_in_a_row(cell, home.plot)
  }
}
