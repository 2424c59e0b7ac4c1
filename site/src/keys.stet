// The keyboard is one more pointer, which the arrow keys move and Space or Enter presses.
import shading { Vec2, vec2 }
import ./controls { Pointer }

// A browser never gives this number to a real pointer.
const id = -1

// These are parts of the picture. A fine step is thinner than an arc.
const step: F32 = 0.02
const fine_step: F32 = 0.002

// It's remembered while the focus is on the toolbar.
pub var at: Vec2 = vec2(0.5, 0.5)

// It's none unless the keys are pointing.
pub live tool = controls.pointers.first_where(pointer => pointer.id == id).map(controls.tool_of)

fn pointer() -> Pointer { Pointer { id, at: @at, is_finger: false } }

pub fn key_down(event: KeyEvent) {
  if event.ctrl or event.alt or event.meta { return }
  length = if event.shift { fine_step } else { step }
  match event.key {
    "ArrowLeft" => move_by(vec2(-length, 0))
    "ArrowRight" => move_by(vec2(length, 0))
    "ArrowUp" => move_by(vec2(0, -length))
    "ArrowDown" => move_by(vec2(0, length))
    " " | "Enter" => if not event.repeat { controls.press(pointer()) }
    "Escape" => leave()
    else => return
  }

  event.prevent_default()
}

pub fn key_up(event: KeyEvent) {
  if event.key is " " | "Enter" and @tool is not none { controls.release(pointer()) }
}

pub fn leave() { controls.leave(id) }

fn move_by(offset: Vec2) {
  @at = (@at + offset).map(shading.saturate)
  controls.move(pointer())
}
