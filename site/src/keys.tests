import test_tabs { BrowserTab, css, wait }
import ./visits { Visit, canvas, dye_of, frame_time, is_wood }
import ./world { first_seed }

with test_tabs

fn press_times(tab: BrowserTab, key: Str, times: Size) {
  for _ in 0..times { tab.press(key) }
}

// The keys' pointer starts in the middle, and a step is a fiftieth of the way across the picture.
test "every tool can be used with only a keyboard" {
  set_time_limit(10m)
  visit = Visit(first_seed)
  (tab, room_size) = (visit.tab, visit.twin.size)
  tab.press("tab")
  expect tab.is_focused(canvas)
  press_times(tab, "right", 12)
  press_times(tab, "up", 12)
  wait(3s)
  expect tab.has_text(css(".story"), "cells are cold, so the wasps are wrapping the right side.")
  tab.press("escape")
  wait(8s)
  expect not tab.has_text(
    css(".story"),
    "cells are cold, so the wasps are wrapping the right side.",
  )

  tab.press_in("Pause", "enter")
  tab.press_in("Lens", "enter")
  tab.focus(canvas)
  press_times(tab, "left", 6)
  wait(frame_time)
  expect tab.has_text(css(".hint"), "This arc was bite number")

  tab.press_in("Violet paper", "enter")
  tab.focus(canvas)
  press_times(tab, "down", 28)
  tab.press("enter")

  tab.press_in("Rafter", "enter")
  tab.focus(canvas)
  press_times(tab, "left", 10)
  tab.key_down("space")
  press_times(tab, "left", 5)
  tab.key_repeat("space")
  press_times(tab, "left", 5)
  tab.key_up("space")
  tab.press("left")
  visit.draw()
  expect dye_of(visit.color_at(room_size * vec2(0.62, 0.85))) == :violet
  for across in [0.24, 0.4] {
    expect is_wood(visit.color_at(room_size * vec2(F32(across), 0.82)))
  }
}

// How far across the picture the keys' pointer is drawn, as a percentage.
fn pointer_across(visit: Visit) -> F64 {
  ring = visit.tab.bounding_box(css(".key-pointer"))
  (ring.x + ring.width / 2.0 - visit.box.x) / visit.box.width * 100.0
}

test "Shift makes a tenth of a step, and Ctrl makes none" {
  set_time_limit(10m)
  visit = Visit(first_seed)
  tab = visit.tab
  visit.start_again()
  tab.click("Red paper")
  tab.focus(canvas)
  tab.press("right")
  expect pointer_across(visit).is_near(52.0, 0.01)
  press_times(tab, "shift+right", 10)
  expect pointer_across(visit).is_near(54.0, 0.01)
  tab.press("ctrl+right")
  expect pointer_across(visit).is_near(54.0, 0.01)
}
