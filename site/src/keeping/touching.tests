// Whatever is done in two tabs, the attic that's kept is the one that a person touched last.
import random
import test_tabs { wait }
import ../visits { Visit, is_paused, pause_button }
import ../world { first_seed }
import ./helpers { kept_in, open_by, show_shelf }

with test_tabs

table Act         | is_touch: Bool {
  unpause         | true
  press_draft     | true
  lift_draft      | true
  press_paused    | true
  pin_sheet       | true
  change_color    | true
  draw_rafter     | true
  start_again     | true
  flip_restocking | true
  open_first_nest | true
  leave_running   | false
  hide_and_show   | false
  point_draft     | false
  press_lens      | false
  fail_to_draw    | false
  flip_switches   | false
  look_at_shelf   | false
  pause           | false
  come_back       | false
}

// A pixel of bare wall, in both tabs.
const x = 120.0
const y = 560.0

// What has to be done first, which may itself be a touch.
fn prepare(act: Act, visit: Visit) {
  // The tabs share a window, and a new room takes its shape.
  visit.tab.resize(visit.box.width.to_int_clamped(), 800)
  if is_paused(visit.tab) != (act is :unpause | :press_paused) { visit.tab.click(pause_button) }
  if act == :change_color { visit.tap_with("Red paper", x, y) }
  if act == :lift_draft { hold_draft(visit) }
}

fn perform(act: Act, visit: Visit) {
  tab = visit.tab
  match act {
    :unpause | :pause => tab.click(pause_button)
    :press_draft => hold_draft(visit)
    :lift_draft => tab.finger_up()
    :press_paused => visit.tap_with("Draft", x, y)
    :pin_sheet => visit.tap_with("Green paper", x, y)
    :change_color => visit.tap_with("Blue paper", x, y)
    :draw_rafter => visit.draw_rafter((40.0, 680.0), (200.0, 680.0))
    :start_again => visit.start_again()
    :flip_restocking => tab.click("Keep the paper coming")
    :open_first_nest => {
      show_shelf(tab)
      open_by(tab, "The first nest")
    }
    :leave_running => {}
    :hide_and_show => {
      tab.hide()
      wait(1s)
      tab.show()
    }
    :point_draft => {
      tab.click("Draft")
      visit.point_at(visit.place_at(200.0, 300.0))
    }
    :press_lens => visit.tap_with("Lens", x, y)
    :fail_to_draw => visit.tap_with("Rafter", x, y)
    :flip_switches => for label in ["Cut the nest open", "Show the way in", "Fast forward"] {
      tab.click(label)
      tab.click(label)
    }
    :look_at_shelf => {
      show_shelf(tab)
      tab.click("Close")
    }
    :come_back => {
      third = Visit(first_seed)
      wait(1s)
      third.tab.close()
    }
  }
}

fn hold_draft(visit: Visit) {
  visit.tab.click("Draft")
  visit.finger_down(1, visit.place_at(x, y))
}

// The two rooms have different shapes, which is how their attics are told apart.
test "a touch makes a tab's attic the one that's kept, and nothing else does" {
  set_time_limit(10m)
  first = Visit(first_seed)
  wait(1s)
  second = Visit(first_seed, width: 1000)
  second.start_again()
  wait(1s)
  expect first.twin.size != second.twin.size
  var rng = random.new(1), acts = Act.all.map(act => act)
  rng.shuffle(edit acts)
  for act in acts {
    (mine, other) = if rng.chance(0.5) { (first, second) } else { (second, first) }
    prepare(act, mine)
    wait(500ms)
    if not is_paused(other.tab) { other.tab.click(pause_button) }
    other.tab.click(pause_button)
    wait(500ms)

    perform(act, mine)
    wait(3.5s)
    last = if act.is_touch { mine } else { other }
    before = kept_in(last.tab)
    wait(3.25s)
    after = kept_in(last.tab)
    expect (act, before.size, after.size) == (act, last.twin.size, last.twin.size)
    expect (act, after.time > before.time) == (act, not is_paused(last.tab))
    if act == :press_draft { mine.tab.finger_up() }
  }
}
