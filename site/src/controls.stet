// What the person has chosen, and what they're doing with the pointer.
import shading { Vec2, vec2 }
import ./rules/paper { Dye }

pub table Tool | label: Str | hint: Str {
  draft        | "Draft"    | "Point at one side of the nest to chill it. Press to blow harder."
  paper        | "Paper"    | "Choose a color, and tap the wall to pin up a sheet."
  rafter       | "Rafter"   | "Drag to draw a rafter. A new nest needs space under it."
  lens         | "Lens"     | "Point at any arc, to see where its paper came from."
}

// Here a place runs from (0, 0) to (1, 1) across the picture.
pub data Pointer { at: Vec2, is_finger: Bool, pressed_at: Vec2? = none }

// Something for the world to do on the next frame.
pub type Request = pin(dye: Dye, at: Vec2) | rafter(from: Vec2, to: Vec2) | empty_room

pub var tool = Tool.draft
pub var dye = Dye.red
pub var is_cut_open = true
pub var shows_passage = false
pub var is_paused = false
pub var is_fast = false
pub var is_restocked = true
pub var pointer: Pointer? = none
pub var requests: List<Request> = []

pub fn choose_tool(chosen: Tool) { @tool = chosen }
pub fn choose_dye(chosen: Dye) { (@tool, @dye) = (:paper, chosen) }
pub fn toggle_cut() { @is_cut_open = not @is_cut_open }
pub fn toggle_passage() { @shows_passage = not @shows_passage }
pub fn toggle_pause() { @is_paused = not @is_paused }
pub fn toggle_speed() { @is_fast = not @is_fast }
pub fn toggle_restocking() { @is_restocked = not @is_restocked }
pub fn clear_requests() { @requests.clear() }

// An empty room needs a rafter before anything can happen, so that tool is put in hand.
pub fn start_again() {
  @requests.push(:empty_room)
  @tool = :rafter
}

// ## The pointer

fn place_of(event: PointerEvent) -> Vec2 {
  vec2(F32(event.x / max(event.width, 1.0)), F32(event.y / max(event.height, 1.0)))
}

pub fn press(event: PointerEvent) {
  if event.button != 0 { return }
  @pointer = Pointer { at: place_of(event), is_finger: event.touch, pressed_at: place_of(event) }
  if @tool == :paper { @requests.push(:pin(@dye, place_of(event))) }
}

pub fn move(event: PointerEvent) {
  @pointer = Pointer {
    at: place_of(event),
    is_finger: event.touch,
    pressed_at: @pointer?.pressed_at,
  }
}

// A mouse is still there when it's let go, and a finger isn't.
pub fn release(event: PointerEvent) {
  if @tool == :rafter and @pointer?.pressed_at is some(from) {
    @requests.push(:rafter(from, place_of(event)))
  }

  @pointer = if event.touch { none } else { Pointer { at: place_of(event), is_finger: false } }
}

pub fn leave() { @pointer = none }
