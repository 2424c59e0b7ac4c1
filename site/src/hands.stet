// Carries out what the person asks for, in the world.
import shading { Camera2d, Vec2 }
import widgets/toasts
import ./controls { Request }
import ./world { World }

const gentle_draft: F32 = 0.5
const fast_pace: F32 = 4

// How many times faster than the clock the world should run.
pub fn pace() -> F32 {
  if controls.is_paused { 0 } else if controls.is_fast { fast_pace } else { 1 }
}

pub fn apply(edit world: World, camera: Camera2d) {
  world.is_restocked = controls.is_restocked
  if controls.tool == :draft and controls.pointer is some(pointer) {
    world.draft.blow(in_room(pointer.at, camera), if pointer.is_pressed { 1 } else { gentle_draft })
  } else {
    world.draft.stop()
  }

  if controls.requests.is_empty() { return }
  for request in controls.requests { carry_out(request, edit world, camera) }
  controls.clear_requests()
}

fn carry_out(request: Request, edit world: World, camera: Camera2d) {
  match request {
    :pin(dye, at) => {
      if not world.offer_sheet(dye, in_room(at, camera)) {
        toasts.show("There's no space for another sheet.")
      }
    }
  }
}

fn in_room(at: Vec2, camera: Camera2d) -> Vec2 { camera.top_left + at * camera.size }
