// Several people share one touch screen, and none gets in another's way.
import test_tabs { BrowserTab, css, wait }
import ./keeping/comeback { kept_in }
import ./visits { Visit, frame_time, is_paused, pause_button }
import ./world { World, first_seed }

with test_tabs

const canvas = css("canvas")

fn tablet() -> Visit {
  Visit(first_seed, width: 1024, height: 768, has_touch_screen: true)
}

// Puts a finger on the middle of a button.
fn press(tab: BrowserTab, button: Str, finger: Int) {
  box = tab.bounding_box(button)
  tab.finger_down(button, box.width / 2.0, box.height / 2.0, finger: finger)
}

fn tap(tab: BrowserTab, button: Str, finger: Int = 2) {
  press(tab, button, finger)
  tab.finger_up(finger: finger)
  wait(frame_time)
}

// A running attic is kept every three seconds.
fn attic_in(tab: BrowserTab) -> World {
  wait(3.5s)
  kept_in(tab)
}

test "while one child holds a draft, others can pause, pin up paper and open the shelf" {
  set_time_limit(10m)
  tab = tablet().tab
  tab.finger_down(canvas, 200.0, 250.0)
  tap(tab, pause_button)
  expect is_paused(tab)
  tap(tab, pause_button)
  expect not is_paused(tab)

  tap(tab, "Blue paper")
  tab.finger_down(canvas, 400.0, 560.0, finger: 2)
  tab.finger_up(finger: 2)
  attic = attic_in(tab)
  sheet = attic.board.find_where(pinned => pinned.is_treat) else panic("no sheet")
  expect attic.building.ledger.sheets[sheet].dye == :blue and attic.draft.force == 1

  tap(tab, "Rafter")
  tab.finger_move(canvas, 200.0, 550.0)
  tab.finger_up()
  after = attic_in(tab)
  expect after.rafters == attic.rafters and after.draft.force == 0

  tap(tab, "Draft")
  tab.finger_down(canvas, 200.0, 250.0)
  tap(tab, "Shelf")
  expect tab.is_visible("The shelf")
  tap(tab, "Close")
  expect not tab.is_visible("The shelf")
  tab.finger_up()
  expect attic_in(tab).draft.force == 0

  tap(tab, pause_button)
  expect is_paused(tab)
}
