// A tap with paper in hand changes the color of the sheet that it's on.
import shading { vec2 }
import test_tabs { css, wait }
import ./world { World, first_seed }
import ./art/sheets
import ./attics { run_for }
import ./keeping/helpers { choose_file, latest_attic, open_by, shelve, show_shelf }
import ./life/pinboard { Pinned }
import ./origin
import ./rules/paper { Dye }
import ./visits { Visit, arcs_shown, dye_of, frame_time }

with test_tabs

const no_space = "There's no space for another sheet."

// An empty attic, where no paper comes by itself.
fn emptied() -> Visit {
  visit = Visit(first_seed)
  visit.start_again()
  visit.tab.click("Keep the paper coming")
  visit
}

// It waits for a new sheet to stop swinging.
fn tap_and_settle(visit: Visit, dye: Dye, x: F64, y: F64) {
  visit.tap_with("{dye.label} paper", x, y)
  wait(2s)
}

// What a child sees of a sheet, which has nothing of its number or its age.
data Seen { dye: Dye, at: shading.Vec2, tilt: F32 }

// The sheets that are on the wall, from the top down and then from the left.
fn wall_of(visit: Visit) -> List<Seen> {
  latest_attic(visit.tab)
    .sheets()
    .map(sheet => Seen { dye: sheet.paper.dye, at: sheet.pinned.at, tilt: sheet.pinned.tilt })
    .sorted_by(it => (it.at.y.to_int_clamped(0, 999), it.at.x.to_int_clamped(0, 999)))
}

fn dyes_on(visit: Visit) -> List<Dye> { wall_of(visit).map(it => it.dye) }

fn dye_at(visit: Visit, x: F64, y: F64) -> Dye? { dye_of(visit.color_at(visit.place_at(x, y))) }

test "a red sheet that's changed to blue stays as it hung, and makes 252 blue arcs" {
  set_time_limit(10m)
  var visit = emptied()
  tab = visit.tab
  tap_and_settle(visit, :red, 1100.0, 600.0)
  [red] = wall_of(visit) else panic("not one sheet")
  tap_and_settle(visit, :blue, 1100.0, 600.0)
  expect wall_of(visit) == [Seen { ..red, dye: :blue }]

  visit.draw_rafter((300.0, 150.0), (900.0, 150.0))
  tab.click("Fast forward")
  wait(44s)
  expect tab.is_visible("The wasps have no paper. Pin up a sheet!") and arcs_shown(tab) == 252
  tab.click("Pause")
  visit.twin = latest_attic(visit.tab)
  expect visit.twin.building.ledger.arcs.all(arc => arc.dye == :blue)

  tab.click("Lens")
  bands = visit.bands()
  for k in 0..5 {
    at = visit.point_at(bands[k * bands.size / 5].0)
    found = origin.find(visit.twin, at, true) else panic("no origin")
    visit.draw()
    expect tab.is_visible(
      "This arc was bite number {found.mouthful.bite + 1} from that blue sheet."
    )
    hung = Pinned { at: red.at, tilt: red.tilt, since: 0.0 }
    expect found.bitten_at == hung.bite_place(found.mouthful.bite)
    expect dye_of(visit.color_at(found.bitten_at)) == :blue
  }
}

test "a tap with a sheet's own color or on bare wall pins another, and other tools change none" {
  set_time_limit(10m)
  visit = emptied()
  for _ in 0..2 { tap_and_settle(visit, :red, 1100.0, 600.0) }
  expect dyes_on(visit) == [Dye.red, Dye.red]
  tap_and_settle(visit, :blue, 200.0, 600.0)
  wall = wall_of(visit)
  expect wall.map(it => it.dye.name).sorted() == ["blue", "red", "red"]

  visit.tab.click("Green paper")
  for tool in ["Draft", "Lens", "Rafter"] {
    visit.tap_with(tool, 200.0, 600.0)
    expect wall_of(visit) == wall
  }
}

test "where two sheets overlap the top one changes, and the other stays under it when it changes" {
  set_time_limit(10m)
  visit = emptied()
  tap_and_settle(visit, :red, 600.0, 400.0)
  tap_and_settle(visit, :green, 600.0, 492.0)
  [upper, lower] = wall_of(visit) else panic("not two sheets")
  tap_and_settle(visit, :yellow, 600.0, 446.0)
  expect wall_of(visit) == [upper, Seen { ..lower, dye: :yellow }]
  tap_and_settle(visit, :teal, 600.0, 380.0)
  expect wall_of(visit) == [Seen { ..upper, dye: :teal }, Seen { ..lower, dye: :yellow }]
  visit.draw()
  expect dye_at(visit, 600.0, 380.0) == :teal and dye_at(visit, 585.0, 446.0) == :yellow

  // The top one has this color already, so the tap doesn't go through to the one below.
  tap_and_settle(visit, :yellow, 600.0, 446.0)
  expect dyes_on(visit).map(dye => dye.name).sorted() == ["teal", "yellow", "yellow"]
}

test "the wasps rush to an old sheet that has just been changed" {
  set_time_limit(10m)
  visit = emptied()
  tap_and_settle(visit, :green, 1100.0, 600.0)
  tap_and_settle(visit, :red, 200.0, 600.0)
  visit.tab.click("Fast forward")
  wait(30s)
  visit.tab.click("Fast forward")
  tap_and_settle(visit, :blue, 1100.0, 600.0)
  visit.draw_rafter((300.0, 150.0), (900.0, 150.0))
  wait(frame_time)

  var attic = latest_attic(visit.tab)
  run_for(edit attic, 400, step: 1)
  arcs = attic.building.ledger.arcs
  expect arcs[..20].count(arc => arc.dye == :blue) >= 15
  expect arcs.size == 504 and not arcs.any(arc => arc.dye == :green)
}

test "a change shows at once in a paused attic, and is kept for coming back and in a file" {
  set_time_limit(10m)
  visit = emptied()
  tab = visit.tab
  tap_and_settle(visit, :red, 1100.0, 600.0)
  tab.click("Pause")
  [red] = wall_of(visit) else panic("not one sheet")
  show_shelf(tab)
  shelve(tab, "Red")
  tab.click("Close")

  visit.tap_with("Violet paper", 1100.0, 600.0)
  visit.draw()
  expect dye_at(visit, 1100.0, 600.0) == :violet

  // A sheet that was newly pinned would be drawn larger, and reach this far.
  expect visits.is_wall(visit.color_at(red.at + vec2(4.6, 0)))

  wait(1s)
  visit.reload()
  visit.draw()
  violet = Seen { ..red, dye: :violet }
  expect wall_of(visit) == [violet] and dye_at(visit, 1100.0, 600.0) == :violet

  show_shelf(tab)
  tab.click("Download this attic")
  file = tab.downloads()[0]
  open_by(tab, "Open Red")
  visit.draw()
  expect wall_of(visit) == [red] and dye_at(visit, 1100.0, 600.0) == :red

  show_shelf(tab)
  choose_file(tab, file.name, file.body)
  tab.click("Open it")
  wait(1s)
  visit.draw()
  expect wall_of(visit) == [violet] and dye_at(visit, 1100.0, 600.0) == :violet
}

test "a sheet can be changed when there's no space for another" {
  set_time_limit(10m)
  visit = emptied()
  tab = visit.tab
  tab.click("Red paper")
  while not tab.is_visible(no_space) {
    visit.tap(640.0, 350.0)
    wait(frame_time)
  }

  tab.click("Dismiss")
  before = wall_of(visit)
  visit.tap_with("White paper", 640.0, 350.0)
  wait(frame_time)
  expect not tab.is_visible(no_space)
  visit.draw()
  expect dye_at(visit, 640.0, 350.0) == :white

  after = wall_of(visit)
  expect after.count(it => it.dye == :white) == 1
  expect after.map(it => Seen { ..it, dye: :red }) == before
}

test "two fingers change two sheets at once, and holding Space changes one" {
  set_time_limit(10m)
  visit = emptied()
  tab = visit.tab
  for x in [200.0, 1100.0] { tap_and_settle(visit, :red, x, 600.0) }
  tab.click("Pink paper")
  visit.finger_down(1, visit.place_at(200.0, 600.0))
  visit.finger_down(2, visit.place_at(1100.0, 600.0))
  for finger in [1, 2] { tab.finger_up(finger: finger) }
  expect dyes_on(visit) == [Dye.pink, Dye.pink]

  tab.click("Orange paper")
  while not tab.is_focused(css("canvas")) { tab.press("shift+tab") }
  for _ in 0..17 {
    tab.press("left")
    tab.press("down")
  }

  tab.key_down("space")
  for _ in 0..8 {
    wait(frame_time)
    tab.key_repeat("space")
  }

  tab.key_up("space")
  expect dyes_on(visit) == [Dye.orange, Dye.pink]
}

test "a sheet that the wasps are eating changes, and what they took before stays its old color" {
  set_time_limit(10m)
  var visit = emptied()
  tab = visit.tab
  tap_and_settle(visit, :red, 1100.0, 600.0)
  visit.draw_rafter((300.0, 150.0), (900.0, 150.0))
  wait(40s)
  tab.click("Pause")
  before = latest_attic(visit.tab)
  (pinned, bitten) = (before.board[0], before.building.ledger.sheets[0].bitten)
  expect 60 < bitten < 160 and not before.building.ledger.carried.is_empty()

  tab.click("Blue paper")
  visit.finger_down(1, pinned.bite_place(240))
  tab.finger_up()
  visit.reload()
  expect visits.is_welcoming(tab) and dyes_on(visit) == [Dye.blue]

  visit.twin = latest_attic(visit.tab)
  visit.draw()
  gaps =
    List.filled_by(20, bite => pinned.bite_place(bite)).filter(at => visit.is_clear_of_wasps(at))
  expect not gaps.is_empty() and gaps.all(at => visits.is_wall(visit.color_at(at)))
  bands = visit.bands()
  expect bands.all(band => dye_of(visit.color_at(band.0)) == :red)
  tab.click("Lens")
  visit.point_at(bands[0].0)
  wait(frame_time)
  expect tab.has_text(css(".hint"), "from that red sheet.")

  run_for(edit visit.twin, 180, step: 1)
  arcs = visit.twin.building.ledger.arcs
  expect arcs.size == 252
    and arcs.all(arc => arc.dye == (if arc.bite < bitten { :red } else { :blue }))
}

test "a tap on the surround pins a sheet, though the corner of another is hidden under it" {
  set_time_limit(10m)
  var visit = Visit(first_seed, width: 1024, height: 768)
  tab = visit.tab
  tab.click("Pause")
  visit.start_again()
  tab.click("Red paper")
  wait(frame_time)
  visit.turn(768, 1024)
  visit.finger_down(1, vec2(40, visit.twin.size.y - 6.15))
  tab.finger_up()

  hidden = vec2(40, visit.twin.size.y + 0.2)
  expect sheets.shown_at(latest_attic(visit.tab), hidden, true) == 0
  tab.click("Blue paper")
  visit.finger_down(1, hidden)
  tab.finger_up()
  expect dyes_on(visit).map(dye => dye.name).sorted() == ["blue", "red"]
}
