// The page as a whole, with a mouse. art/picture.tests checks what it draws, and fingers.tests and
// keys.tests try the other ways of pointing.
import shading { vec2 }
import test_tabs { css, open_tab, wait }
import ./keeping/helpers { latest_attic }
import ./rules/paper
import ./visits { Visit, arcs_shown, canvas, dye_of, frame_time, is_wall, is_wood }

with test_tabs

test "pointing at a paused attic doesn't move the chill that lingers there" {
  set_time_limit(10m)
  var visit = Visit(first_seed)
  visit.tab.click("Pause")
  visit.skip_ahead(2, draft_at: vec2(80, 17))
  visit.point_at(vec2(25, 17))
  wait(1s)
  visit.tab.click("Pause")
  wait(500ms)
  expect visit.tab.has_text(css(".story"), "so the wasps are wrapping the right side.")
}

test "a browser with no GPU is told so" {
  tab = open_tab("/")
  wait(100ms)
  expect tab.is_visible("This page needs a browser that has WebGPU.")
}

test "a child pins up a sheet, and can pause and hurry the wasps" {
  set_time_limit(10m)
  var visit = Visit(first_seed)
  tab = visit.tab
  tab.click("Pause")
  visit.pin_sheet(:violet, vec2(30, 52))
  expect tab.is_visible("Tap the wall to pin up a sheet, or a sheet to change its color.")
  visit.draw()
  expect dye_of(visit.color_at(vec2(30, 53))) == :violet

  twin = visit.twin
  (arcs, cells) = (twin.laid_at.size, twin.building.cutaway.cells.size)
  tally = "{arcs.with_commas()} arcs · {cells} cells · {twin.swarm.wasps.size} wasps"
  wait(2s)
  expect tab.texts(css(".tally")) == [tally] and tab.is_visible(narrator.report(twin).story)

  tab.click("Pause")
  tab.click("Fast forward")
  wait(5s)
  expect arcs_shown(tab) > arcs + 70
}

test "only the mouse's left button pins up a sheet" {
  set_time_limit(10m)
  visit = Visit(first_seed)
  tab = visit.tab
  visit.start_again()
  tab.click("Red paper")
  tab.right_click(canvas)
  expect latest_attic(tab).board.is_empty()
  tab.click(canvas)
  expect latest_attic(tab).building.ledger.sheets.map(sheet => sheet.dye) == [paper.Dye.red]
}

test "the paper runs out when it isn't kept coming, and comes again when it is" {
  set_time_limit(10m)
  var visit = Visit(first_seed)
  tab = visit.tab
  tab.click("Pause")
  tab.click("Keep the paper coming")
  visit.twin.is_restocked = false
  sheets = visit.twin.board.size
  visit.skip_ahead(170)
  expect tab.is_visible("The wasps have no paper. Pin up a sheet!")
  expect arcs_shown(tab) == sheets * paper.sheet_size

  tab.click("Keep the paper coming")
  visit.twin.is_restocked = true
  visit.skip_ahead(15)
  expect arcs_shown(tab) > sheets * paper.sheet_size + 20
}

test "a child empties the attic and draws a rafter, and wasps come" {
  set_time_limit(10m)
  visit = Visit(first_seed)
  tab = visit.tab
  visit.start_again()
  wait(1s)
  expect tab.texts(css(".tally")) == ["0 arcs · 0 cells · 0 wasps"]
  expect tab.is_visible("Draw a rafter with space under it, and wasps will come.")

  visit.point_at(vec2(50, 12))
  tab.pointer_down()
  visit.point_at(vec2(90, 12))
  visit.draw()
  sketched = visit.color_at(vec2(70, 12))
  expect is_wall(visit.color_at(vec2(90, 3.5))) and sketched.r > sketched.b + 20

  tab.pointer_up()
  wait(20s)
  visit.draw()
  expect is_wood(visit.color_at(vec2(88, 12))) and is_wall(visit.color_at(vec2(95, 12)))
  expect arcs_shown(tab) > 10 and tab.texts(css(".tally"))[0].ends_with(" · 20 wasps")

  (x, y) = visit.pixel_near(vec2(90, 12))
  visit.tap(x, y)
  wait(frame_time)
  expect tab.is_visible("Drag across an open part of the wall to draw a rafter.")
}

test "the toolbar fits on a phone" {
  tab = open_tab("/")
  tab.resize(360, 700)
  for label in ["Draft", "Lens", "Red paper", "White paper", "Cut the nest open", "Start again"] {
    box = tab.bounding_box(label)
    expect box.x >= 0.0 and box.x + box.width <= 360.0 and box.y + box.height <= 700.0
  }
}
