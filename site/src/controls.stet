// What the person has chosen, and what they're doing with each pointer.
import shading { Vec2, vec2 }
import ./rules/paper { Dye }
import ./world { World }

pub table Tool | label: Str | hint: Str {
  draft        | "Draft"    | "Point at one side of the nest to chill it. Press to blow harder."
  paper        | "Paper"    | "Tap the wall to pin up a sheet, or a sheet to change its color."
  rafter       | "Rafter"   | "Drag to draw a rafter. A new nest needs space under it."
  lens         | "Lens"     | "Point at any arc, to see where its paper came from."
}

// Here a place runs from (0, 0) to (1, 1) across the picture.
pub data Pointer { id: Int, at: Vec2, is_finger: Bool, press: Press? = none }

// A press keeps the tool that it began with, whatever someone else chooses meanwhile.
pub data Press { from: Vec2, tool: Tool }

// Something to be done on the next frame. `keep_this_attic` asks for this tab's attic to be the one
// that comes back. It's for unpausing and for a press of the draft, which make no other request.
pub type Request =
  | paper(dye: Dye, at: Vec2)
  | rafter(from: Vec2, to: Vec2)
  | empty_room
  | first_nest
  | open(World)
  | show_shelf
  | keep_this_attic

pub var tool = Tool.draft
pub var dye = Dye.red
pub var is_cut_open = true
pub var shows_passage = false
pub var is_paused = false
pub var is_fast = false

// The switch for "Keep the paper coming". hands.stet passes it on to the world's `is_restocked`.
pub var is_paper_switch_on = true

// True from when an attic is opened until it's unpaused.
pub var is_welcoming = false
pub var requests: List<Request> = []

// Several children may have a finger on the picture. The latest to move is last.
pub var pointers: List<Pointer> = []

pub fn choose_tool(chosen: Tool) { @tool = chosen }
pub fn choose_dye(chosen: Dye) { (@tool, @dye) = (:paper, chosen) }
pub fn toggle_cut() { @is_cut_open = not @is_cut_open }
pub fn toggle_passage() { @shows_passage = not @shows_passage }

pub fn toggle_pause() {
  if @is_paused { carry_on() } else { @is_paused = true }
}

pub fn toggle_speed() { @is_fast = not @is_fast }
pub fn toggle_paper_switch() { @is_paper_switch_on = not @is_paper_switch_on }
pub fn ask_for_shelf() { @requests.push(:show_shelf) }
pub fn clear_requests() { @requests.clear() }

// An attic that has been opened waits until the class is ready.
pub fn welcome(attic: World) {
  (@is_paused, @is_welcoming, @is_paper_switch_on) = (true, true, attic.is_restocked)
}

pub fn carry_on() {
  (@is_paused, @is_welcoming) = (false, false)
  @requests.push(:keep_this_attic)
}

pub fn open(take attic: World) {
  welcome(attic)
  @requests.push(:open(attic))
}

pub fn open_first_nest() {
  @requests.push(:first_nest)
  @is_paper_switch_on = true
  carry_on()
}

// An empty room needs a rafter before anything can happen, so that tool is put in hand.
pub fn start_again() {
  @requests.push(:empty_room)
  @tool = :rafter
  if @is_welcoming { carry_on() }
}

// ## Pointers

pub fn tool_of(pointer: Pointer) -> Tool { pointer.press?.tool else @tool }

// There's only one draft and one lens, and each stays with one of the pointers that press with it.
pub fn holder_of(wanted: Tool) -> Pointer? {
  holders = @pointers.filter(pointer => tool_of(pointer) == wanted)
  holders.filter(pointer => pointer.press is not none).min_by(pointer => pointer.id)
    else holders.last()
}

fn press_of(id: Int) -> Press? { @pointers.first_where(pointer => pointer.id == id)?.press }

fn put(pointer: Pointer) {
  leave(pointer.id)
  @pointers.push(pointer)
}

pub fn pointer_of(event: PointerEvent) -> Pointer {
  at = vec2(F32(event.x / max(event.width, 1.0)), F32(event.y / max(event.height, 1.0)))
  Pointer { id: event.id, at, is_finger: event.touch }
}

pub fn press(pointer: Pointer) {
  put(Pointer { ..pointer, press: Press { from: pointer.at, tool: @tool } })
  if @tool == :paper { @requests.push(:paper(@dye, pointer.at)) }
  if @tool == :draft { @requests.push(:keep_this_attic) }
}

pub fn move(pointer: Pointer) { put(Pointer { ..pointer, press: press_of(pointer.id) }) }

// A mouse is still there when it's let go, and a finger isn't.
pub fn release(pointer: Pointer) {
  if press_of(pointer.id) is some(held) {
    if held.tool == :rafter { @requests.push(:rafter(held.from, pointer.at)) }
    if held.tool == :draft { @requests.push(:keep_this_attic) }
  }

  if pointer.is_finger { leave(pointer.id) } else { put(Pointer { ..pointer, press: none }) }
}

pub fn leave(id: Int) { @pointers.retain(pointer => pointer.id != id) }
