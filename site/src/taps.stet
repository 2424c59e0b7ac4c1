// A browser makes no click of a tap if any other finger has been down during it. So the page makes
// those clicks itself, for every button, including a dialog's or a toast's.
import browser

// A finger that slides more than this many pixels isn't tapping.
const wobble = 20.0

// Where a finger came down, in pixels from the window's top left corner.
data Landing { x: F64, y: F64 }

// These two last from when a first finger comes down until all have been lifted.
var landings = Map<Int, Landing>()
var is_crowded = false

pub fn listen() {
  document.on_touchstart(event => land(event), capture: true)
  document.on_touchend(event => lift(event), capture: true, passive: false)
}

fn land(event: TouchEvent) {
  @is_crowded = event.touches.size > 1
  if not @is_crowded { @landings.clear() }
  for finger in event.changed_touches {
    @landings[finger.identifier] = Landing { x: finger.client_x, y: finger.client_y }
  }
}

fn lift(event: TouchEvent) {
  if not @is_crowded { return }
  for finger in event.changed_touches {
    button = tapped_by(finger) else continue

    // A browser that would make a click after all mustn't make a second.
    if event.cancelable { event.prevent_default() }
    click(button)
  }
}

// It's none if the finger has slid away, or if a dialog has come up over the button.
fn tapped_by(finger: Touch) -> HTMLButtonElement? {
  Landing { x, y } = try @landings.get(finger.identifier)
  if (finger.client_x - x).hypot(finger.client_y - y) > wobble { return none }
  button = try finger.target.as<Element>()?.closest("button")
  if button.contains(try document.element_from_point(x, y)) { button } else { none }
}

action click(button: HTMLButtonElement) {
  overlap if running

  await button.click()
}
