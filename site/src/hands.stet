// Carries out what the person asks for, in the world.
import shading { Camera2d, Vec2, vec2 }
import widgets/toasts
import ./art/lens
import ./art/look { Lens, Look }
import ./art/sheets
import ./art/stage
import ./controls { Request }
import ./keeping/shelving
import ./life/room
import ./origin
import ./rules/paper { Dye }
import ./world { World, first_seed }

const gentle_draft: F32 = 0.5
const fast_pace = 4

// How many times faster than the clock the world should run.
pub fn pace() -> Size {
  if controls.is_paused or shelving.in_hand is not none { return 0 }
  if controls.is_fast { fast_pace } else { 1 }
}

// Whether a person has done something to the attic. Of two tabs' attics, the one that was touched
// last is kept for coming back.
pub type Effect = touched | untouched

pub fn apply(edit world: World, aspect: F32) -> Effect {
  // This comes first, so that an attic that's packed for the shelf has the switch as it is now.
  var effect = follow_paper_switch(edit world)
  for request in controls.requests {
    if carry_out(request, edit world, aspect) == :touched { effect = :touched }
  }

  if not controls.requests.is_empty() { controls.clear_requests() }

  // Pointing at a paused attic doesn't change it, so its lingering chill stays where it was.
  if pace() > 0 { aim_draft(edit world, stage.framing(world.size, aspect)) }
  effect
}

// The toolbar can't reach the world, so it has a switch of its own, which the world follows.
fn follow_paper_switch(edit world: World) -> Effect {
  if world.is_restocked == controls.is_paper_switch_on { return :untouched }
  world.is_restocked = controls.is_paper_switch_on
  :touched
}

fn aim_draft(edit world: World, camera: Camera2d) {
  if controls.holder_of(:draft) is some(pointer) {
    world.draft.blow(
      in_room(pointer.at, camera),
      if pointer.press is none { gentle_draft } else { 1 },
    )
  } else {
    world.draft.stop()
  }
}

fn carry_out(request: Request, edit world: World, aspect: F32) -> Effect {
  camera = stage.framing(world.size, aspect)
  match request {
    :paper(dye, at) => use_paper(edit world, dye, in_room(at, camera), camera)
    :rafter(from, to) => draw_rafter(edit world, in_room(from, camera), in_room(to, camera))
    :empty_room => swap_in(edit world, World.empty(aspect, Random.below(1_000_000)))
    :first_nest => swap_in(edit world, World.furnished(aspect, first_seed))
    :open(attic) => swap_in(edit world, attic)
    :keep_this_attic => :touched
    :show_shelf => {
      shelving.show(world)
      :untouched
    }
  }
}

// The new attic goes by the paper switch too. Starting again leaves that as it was, and opening an
// attic has set it already.
fn swap_in(edit world: World, take attic: World) -> Effect {
  attic.is_restocked = controls.is_paper_switch_on
  world = attic
  :touched
}

fn use_paper(edit world: World, dye: Dye, at: Vec2, camera: Camera2d) -> Effect {
  // One tap changes one sheet at most, and if it does, the wall has as many as it had.
  spec before = old world.building.ledger
  claim every index, sheet in before.sheets {
    if world.building.ledger.sheets[index] != sheet {
      world.building.ledger.sheets_on_wall() == before.sheets_on_wall()
        and every k, other in before.sheets {
          k == index or world.building.ledger.sheets[k] == other
        }
    }
  }

  if not is_under_surround(at, world, camera)
      and sheets.shown_at(world, at, controls.is_cut_open) is some(sheet) {
    if world.recolor_sheet(sheet, dye) { return :touched }
  }

  if world.offer_sheet(dye, at) { return :touched }
  toasts.show("There's no space for another sheet.")
  :untouched
}

fn draw_rafter(edit world: World, from: Vec2, to: Vec2) -> Effect {
  if room.misses(from, to, world.size) {
    toasts.show("Draw inside the attic.")
    return :untouched
  }

  beam = world.sketch_rafter(from, to) else {
    toasts.show("Drag across an open part of the wall to draw a rafter.")
    return :untouched
  }

  // The rafter goes up whether or not a swarm comes.
  has_swarm = world.add_rafter(beam)
  if not has_swarm {
    toasts.show(
      if beam.is_too_steep() {
        "That rafter is too steep for a nest."
      } else {
        "There's no space for a new nest there."
      }
    )
  }

  :touched
}

pub fn look(world: World, camera: Camera2d) -> Look {
  var seen = Look { is_cut_open: controls.is_cut_open, shows_passage: controls.shows_passage }
  if controls.holder_of(:draft) is some(pointer) { seen.flake = in_room(pointer.at, camera) }

  for pointer in controls.pointers {
    if pointer.press is some(press) and press.tool == :rafter {
      (from, to) = (in_room(press.from, camera), in_room(pointer.at, camera))
      seen.sketches.push(world.sketch_rafter(from, to) else continue)
    }
  }

  if controls.holder_of(:lens) is some(pointer) {
    focus = in_room(pointer.at, camera)
    center = if pointer.is_finger { lens.center_for(focus, camera) } else { focus }
    is_hidden = is_under_surround(focus, world, camera)
    found = if is_hidden { none } else { origin.find(world, focus, controls.is_cut_open) }
    seen.lens = Lens { focus, center, origin: found }
  }

  seen
}

// Shells and the corners of sheets can be past the room's edge, where the surround hides them.
fn is_under_surround(at: Vec2, world: World, camera: Camera2d) -> Bool {
  room.outside(at, world.size) > stage.overrun(world.size, camera)
}

fn in_room(at: Vec2, camera: Camera2d) -> Vec2 { camera.top_left + at * camera.size }
