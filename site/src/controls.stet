// What the person is doing with the pointer.
import shading { Vec2, vec2 }

// `at` runs from (0, 0) to (1, 1) across the picture.
pub data Pointer { at: Vec2, is_pressed: Bool }

pub var pointer: Pointer? = none

fn place_of(event: PointerEvent) -> Vec2 {
  vec2(F32(event.x / max(event.width, 1.0)), F32(event.y / max(event.height, 1.0)))
}

pub fn press(event: PointerEvent) { @pointer = Pointer { at: place_of(event), is_pressed: true } }

pub fn move(event: PointerEvent) {
  @pointer = Pointer { at: place_of(event), is_pressed: @pointer?.is_pressed == true }
}

// A mouse is still there when it's let go, and a finger isn't.
pub fn release(event: PointerEvent) {
  @pointer = if event.touch { none } else { Pointer { at: place_of(event), is_pressed: false } }
}

pub fn leave() { @pointer = none }
