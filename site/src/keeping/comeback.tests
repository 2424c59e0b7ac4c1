import test_tabs { BrowserTab, TestColor, css, wait }
import ../world { first_seed }
import ../nest/geometry { center_of }
import ../visits { Visit, arcs_shown, frame_time, is_paused, is_welcoming, tally_shown }
import ./helpers { cannot_keep, kept_in, visit_with_damage }

with test_tabs

// What a class would notice: the words, the tags, what the lens finds, and the cells' colors.
fn scene_of(visit: Visit) -> (List<Text>, List<TestColor>) {
  tags = visit.tab.texts(css(".tag"))
  visit.tab.click("Lens")
  visit.point_at(visit.place_at(600.0, 70.0))
  wait(frame_time)
  words = tags + visit.tab.texts(css(".hint, .story, .tally"))
  visit.tab.click("Paper")
  visit.draw()
  cells = visit.twin.building.cutaway.cells
  (words, List.filled_by(12, k => visit.color_at(center_of(cells[k * 6].top()))))
}

test "a paused attic comes back as it was, after a reload or a day later" {
  set_time_limit(10m)
  var visit = Visit(first_seed)
  tab = visit.tab
  expect not is_paused(tab) and not is_welcoming(tab) and tab.count(css(".toast")) == 0

  tab.click("Pause")
  visit.found_nest(visit.place_at(920.0, 215.0), visit.place_at(1275.0, 215.0))
  tab.click("Draft")
  visit.skip_ahead(10, draft_at: visit.place_at(320.0, 250.0))
  wait(500ms)
  before = scene_of(visit)
  expect before.0[..2] == ["1", "2"] and before.0[2].starts_with("This arc was bite number")
  expect before.0[3].contains("cells are cold in nest 1")
  expect before.1.any(color => color.b > max(color.r, 150))

  visit.reload()
  expect is_welcoming(tab) and tab.bounding_box(css("canvas")) == visit.box
  expect scene_of(visit) == before

  tab.close()
  wait(24h)
  var next_day = Visit { ..Visit(first_seed), twin: visit.twin }
  wait(frame_time)
  expect is_welcoming(next_day.tab) and scene_of(next_day) == before

  // It goes on just as the twin does, which was never put away.
  next_day.tab.click("Draft")
  next_day.skip_ahead(20)
  expect not is_welcoming(next_day.tab)
  expect kept_in(next_day.tab).building == next_day.twin.building
}

test "mouthfuls that were on their way are all laid after a reload, and no more paper comes" {
  set_time_limit(10m)
  visit = Visit(first_seed)
  tab = visit.tab
  visit.start_again()
  tab.click("Keep the paper coming")
  visit.tap(300.0, 150.0)
  visit.drag((300.0, 150.0), (900.0, 150.0))
  visit.tap_with("Red paper", 1100.0, 600.0)
  wait(30s)
  tab.click("Pause")
  wait(1s)
  visit.reload()
  expect not kept_in(tab).building.ledger.carried.is_empty()
  expect tab.attribute("Keep the paper coming", "aria-pressed") == "false"

  tab.click("Carry on")
  expect not is_paused(tab) and not is_welcoming(tab)
  tab.click("Fast forward")
  wait(45s)
  expect tab.is_visible("The wasps have no paper. Pin up a sheet!") and arcs_shown(tab) == 252
  arcs = kept_in(tab).building.ledger.arcs
  expect arcs.all(arc => arc.dye == :red) and Set.of(arcs.map(arc => arc.bite)).size == 252
}

test "what's kept is never five seconds behind, even in fast forward, and a reload loses nothing" {
  set_time_limit(10m)
  var visit = Visit(first_seed)
  tab = visit.tab
  visit.watch(4)
  tab.set_gpu_drawing(false)
  for seconds in [0.25, 1.0] {
    for _ in 0..30 {
      wait(frame_time)
      visit.twin.step(F32(seconds))
      expect visit.twin.time - kept_in(tab).time <= 5.0
    }

    tab.click("Fast forward")
  }

  wait(frame_time)
  visit.twin.step(0.25)
  visit.reload()
  expect is_welcoming(tab) and kept_in(tab).time == visit.twin.time
}

test "the tool and the other switches aren't kept, and starting again unpauses an opened attic" {
  set_time_limit(10m)
  visit = Visit(first_seed)
  tab = visit.tab
  for label in ["Lens", "Cut the nest open", "Fast forward"] { tab.click(label) }
  wait(1s)
  visit.reload()
  expect tab.texts(css(`.segmented [aria-pressed="true"]`)) == ["Draft"]
  expect tab.attribute("Cut the nest open", "aria-pressed") == "true"
  expect tab.attribute("Fast forward", "aria-pressed") == "false"

  tab.click("Start again")
  tab.click("Cancel")
  expect is_welcoming(tab)
  visit.start_again()
  expect not is_paused(tab) and not is_welcoming(tab)

  // An emptied attic is kept, though there hasn't been a frame since.
  visit.reload()
  expect is_welcoming(tab) and tally_shown(tab) == "0 arcs · 0 cells · 0 wasps"

  // With no notice, a pause outlasts starting again.
  for _ in 0..2 { tab.click("Pause") }
  visit.start_again()
  expect is_paused(tab) and not is_welcoming(tab)
}

test "a lone tab is kept though nobody touches it" {
  set_time_limit(10m)
  visit = Visit(first_seed)
  wait(1m)
  expect kept_in(visit.tab).time >= visit.twin.time + 55.0
  visit.reload()
  expect is_welcoming(visit.tab) and kept_in(visit.tab).time >= visit.twin.time + 59.5
}

test "a clock that was once wrong doesn't stop the attic being kept" {
  set_time_limit(10m)
  visit = Visit(first_seed)
  wait(1s)
  visit.tab.store(:local, touched_key, each("99999999999999", "soon"))
  visit.reload()
  visit.tab.click("Carry on")
  before = kept_in(visit.tab).time
  wait(4s)
  expect kept_in(visit.tab).time > before
}

test "the first nest is kept, untouched, in place of a touched attic that's gone or damaged" {
  set_time_limit(10m)
  visit = Visit(first_seed)
  visit.start_again()
  visit.tab.click("Pause")
  wait(1s)
  visit.tab.store(:local, attic_key, each(none, some("eggs")))
  visit.reload()
  wait(1s)
  expect kept_in(visit.tab).laid_at.size >= 1100
}

test "a browser that's full says so once, holds what it had, and keeps the attic when it can" {
  set_time_limit(10m)
  visit = Visit(first_seed)
  tab = visit.tab
  wait(1s)
  tab.set_storage_full(true)
  (held, arcs) = (tab.stored(:local, attic_key), arcs_shown(tab))
  wait(4s)
  expect tab.count(css(".toast"), showing: cannot_keep) == 1
  tab.click("Dismiss")
  for _ in 0..14 {
    wait(4s)
    expect tab.count(css(".toast")) == 0
  }

  expect arcs_shown(tab) > arcs + 100 and tab.stored(:local, attic_key) == held

  tab.click("Pause")
  wait(1s)
  tab.set_storage_full(false)
  wait(4s)
  expect kept_in(tab).laid_at.size == arcs_shown(tab)
}

test "a damaged attic gives way to the first nest, and the page says so" {
  set_time_limit(10m)
  visit = Visit(first_seed)
  tab = visit.tab
  whole = codec.base64(packing.pack(visit.twin.kept()))
  broken = codec.base64(packing.broken_files(visit.twin)[0])
  for damaged in ["", "eggs & milk", whole[..whole.size / 2], broken] {
    visit_with_damage(visit, damaged)
    expect tab.is_visible("The last attic couldn't be opened.")
    expect not is_paused(tab) and not is_welcoming(tab) and arcs_shown(tab) >= 1100
  }
}
