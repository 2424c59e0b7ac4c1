// Whatever is done in two tabs, the attic that's kept is the one that a person touched last. The
// tabs share the shelf.
import random
import test_tabs { wait }
import ../visits {
  Visit, arcs_shown, frame_time, is_paused, is_welcoming, pause_button, tally_shown,
}
import ../world { first_seed }
import ./comeback
import ./helpers { kept_in, names_in, open_by, shelve, show_shelf }

with test_tabs

// ## What counts as a touch

table Act         | is_touch: Bool {
  unpause         | true
  press_draft     | true
  lift_draft      | true
  press_paused    | true
  pin_sheet       | true
  change_color    | true
  draw_rafter     | true
  start_again     | true
  flip_restocking | true
  open_first_nest | true
  leave_running   | false
  hide_and_show   | false
  point_draft     | false
  press_lens      | false
  fail_to_draw    | false
  flip_switches   | false
  look_at_shelf   | false
  pause           | false
  come_back       | false
}

// A pixel of bare wall, in both tabs.
const x = 120.0
const y = 560.0

// What has to be done first, which may itself be a touch.
fn prepare(act: Act, visit: Visit) {
  // The tabs share a window, and a new room takes its shape.
  visit.tab.resize(visit.box.width.to_int_clamped(), 800)
  if is_paused(visit.tab) != (act is :unpause | :press_paused) { visit.tab.click(pause_button) }
  if act == :change_color { visit.tap_with("Red paper", x, y) }
  if act == :lift_draft { hold_draft(visit) }
}

fn perform(act: Act, visit: Visit) {
  tab = visit.tab
  match act {
    :unpause | :pause => tab.click(pause_button)
    :press_draft => hold_draft(visit)
    :lift_draft => tab.finger_up()
    :press_paused => visit.tap_with("Draft", x, y)
    :pin_sheet => visit.tap_with("Green paper", x, y)
    :change_color => visit.tap_with("Blue paper", x, y)
    :draw_rafter => visit.draw_rafter((40.0, 680.0), (200.0, 680.0))
    :start_again => visit.start_again()
    :flip_restocking => tab.click("Keep the paper coming")
    :open_first_nest => {
      show_shelf(tab)
      open_by(tab, "The first nest")
    }
    :leave_running => {}
    :hide_and_show => {
      tab.hide()
      wait(1s)
      tab.show()
    }
    :point_draft => {
      tab.click("Draft")
      visit.point_at(visit.place_at(200.0, 300.0))
    }
    :press_lens => visit.tap_with("Lens", x, y)
    :fail_to_draw => visit.tap_with("Rafter", x, y)
    :flip_switches => for label in ["Cut the nest open", "Show the way in", "Fast forward"] {
      tab.click(label)
      tab.click(label)
    }
    :look_at_shelf => {
      show_shelf(tab)
      tab.click("Close")
    }
    :come_back => {
      third = Visit(first_seed)
      wait(1s)
      third.tab.close()
    }
  }
}

fn hold_draft(visit: Visit) {
  visit.tab.click("Draft")
  visit.finger_down(1, visit.place_at(x, y))
}

// The two rooms have different shapes, which is how their attics are told apart.
test "a touch makes a tab's attic the one that's kept, and nothing else does" {
  set_time_limit(10m)
  first = Visit(first_seed)
  wait(1s)
  second = Visit(first_seed, width: 1000)
  second.start_again()
  wait(1s)
  expect first.twin.size != second.twin.size
  var rng = random.new(1), acts = Act.all.map(act => act)
  rng.shuffle(edit acts)
  for act in acts {
    (mine, other) = if rng.chance(0.5) { (first, second) } else { (second, first) }
    prepare(act, mine)
    wait(500ms)
    if not is_paused(other.tab) { other.tab.click(pause_button) }
    other.tab.click(pause_button)
    wait(500ms)

    perform(act, mine)
    wait(3.5s)
    last = if act.is_touch { mine } else { other }
    before = kept_in(last.tab)
    wait(3.25s)
    after = kept_in(last.tab)
    expect (act, before.size, after.size) == (act, last.twin.size, last.twin.size)
    expect (act, after.time > before.time) == (act, not is_paused(last.tab))
    if act == :press_draft { mine.tab.finger_up() }
  }
}

// ## Which attic comes back

test "of two tabs' attics, the one that was touched last comes back, whichever is closed last" {
  set_time_limit(10m)
  first = Visit(first_seed)
  wait(2s)
  second = Visit(first_seed)
  wait(2s)

  // The first is hidden while it's running, and so stops changing.
  first.tab.hide()
  second.tap_with("Violet paper", 300.0, 600.0)
  wait(1s)
  first.tab.close()
  expect kept_in(second.tab).board.last()?.is_treat == true
}

// It leaves an older tab running, and returns that and the lesson's last tally.
fn lesson_in_second_tab(hides_first: Bool) -> (Visit, Text) {
  first = Visit(first_seed)
  wait(20s)
  if hides_first { first.tab.hide() }
  lesson = Visit(first_seed)
  lesson.start_again()
  lesson.drag((300.0, 150.0), (900.0, 150.0))
  wait(2m)
  lesson.tab.click("Pause")
  wait(1s)
  tally = tally_shown(lesson.tab)
  lesson.tab.close()
  if hides_first { first.tab.show() }
  first.point_at(first.place_at(200.0, 300.0))
  (first, tally)
}

test "a lesson comes back, though an older tab was left running and was closed after it" {
  set_time_limit(10m)
  (first, tally) = lesson_in_second_tab(each(true, false))
  arcs = arcs_shown(first.tab)
  wait(10s)
  expect arcs_shown(first.tab) > arcs > 1100
  first.tab.close()

  next = Visit(first_seed)
  wait(1s)
  expect is_welcoming(next.tab) and tally_shown(next.tab) == tally
}

test "the older tab's attic comes back if it's touched, with the time that has passed since" {
  set_time_limit(10m)
  (first, _) = lesson_in_second_tab(true)
  first.tap_with("Violet paper", 300.0, 600.0)
  wait(10s)
  first.tab.close()

  attic = kept_in(Visit(first_seed).tab)
  sheet = attic.board.find_where(pinned => pinned.is_treat) else panic("no sheet")
  expect attic.building.ledger.sheets[sheet].dye == :violet and attic.laid_at.size > 1100
  expect attic.time - attic.board[sheet].since >= 9.5
}

test "a change that couldn't be kept at the time doesn't later replace another tab's newer one" {
  set_time_limit(10m)
  first = Visit(first_seed)
  wait(1s)
  first.tab.click("Pause")
  wait(1s)
  second = Visit(first_seed)
  first.tab.set_storage_full(true)
  first.tap_with("Violet paper", 300.0, 600.0)
  wait(1s)
  first.tab.set_storage_full(false)
  second.tap_with("Green paper", 300.0, 600.0)
  wait(10s)
  expect kept_in(second.tab).building.ledger.sheets.last()?.dye == :green
}

test "a wrong clock doesn't let a tab that's left running replace an attic touched in another" {
  set_time_limit(10m)
  visit = Visit(first_seed)
  wait(1s)
  visit.tab.store(:local, comeback.touched_key, "99999999999999")
  before = kept_in(visit.tab).time
  wait(4s)
  expect kept_in(visit.tab).time == before
}

// ## The shelf

test "two tabs share the shelf but not the attic, and the one that was touched last comes back" {
  set_time_limit(10m)
  first = Visit(first_seed)
  wait(1s)
  first.tab.click("Pause")
  wait(1s)
  second = Visit(first_seed)
  for tab in [first.tab, second.tab] { show_shelf(tab) }
  shelve(first.tab, "Left")
  shelve(second.tab, "Right")
  wait(frame_time)
  for tab in [first.tab, second.tab] {
    expect names_in(tab) == ["Right", "Left"]
    tab.click("Close")
  }

  first.tap_with("Violet paper", 300.0, 600.0)
  wait(1s)

  // Neither looking at the second's attic nor pointing a draft at it is a touch.
  second.point_at(second.place_at(300.0, 500.0))
  second.draw()
  sheet = second.place_at(300.0, 600.0)
  expect visits.is_wall(second.color_at(sheet))
  first.tab.close()
  wait(1s)
  second.tab.close()

  later = Visit(first_seed)
  later.draw()
  expect visits.dye_of(later.color_at(sheet)) == :violet
}

test "an answer only counts for the attic that it was about, and for the shelf as it is by then" {
  set_time_limit(10m)
  (first, second) = (Visit(first_seed).tab, Visit(first_seed).tab)
  for tab in [first, second] { show_shelf(tab) }
  shelve(first, "Ours")
  shelve(first, "ours")
  shelve(second, "OURS")
  second.click("Replace it")
  first.click("Replace it")
  expect first.is_visible("Replace “OURS”?")
  first.click("Cancel")
  wait(frame_time)
  expect names_in(first) == ["OURS"] and names_in(second) == ["OURS"]

  first.click("Remove OURS")
  shelve(second, "Ours")
  second.click("Replace it")
  first.click("Remove it")
  expect first.is_visible("Remove “Ours”?")
  first.click("Cancel")
  expect names_in(first) == ["Ours"]

  // The place that was to be taken over has been filled with another name.
  shelve(first, "ours")
  second.click("Remove Ours")
  second.click("Remove it")
  for k in 0..10 { shelve(second, "Class {k}") }
  first.click("Replace it")
  expect first.is_visible("The shelf is full. Remove one first.") and names_in(first).size == 10
}
