// The words around the picture, in windows of every width.
import test_tabs { BoundingBox, css, wait }
import ./world { first_seed }
import ./visits { Visit, frame_time }

with test_tabs

test "a phone shows the tally, and its hint is off the picture" {
  set_time_limit(10m)
  visit = Visit(first_seed, width: 390, height: 760)
  wait(frame_time)
  expect visit.tab.has_text(css(".tally"), " arcs · ")
  expect not visit.tab.bounding_box(css(".hint")).overlaps(visit.box)
}

fn holds(outer: BoundingBox, inner: BoundingBox) -> Bool {
  outer.x <= inner.x
    and outer.y <= inner.y
    and inner.x + inner.width <= outer.x + outer.width
    and inner.y + inner.height <= outer.y + outer.height
}

// Only a wide window has the title, and lays its hint over the picture.
fn expect_readable(visit: Visit) {
  wait(frame_time)
  tab = visit.tab
  expect tab.bounding_box(css("canvas")) == visit.box
  parts = [".story", ".tally", ".buttons", if visit.box.width > 860.0 { "h1" } else { ".hint" }]
  boxes = parts.map(part => tab.bounding_box(css(part)))
  for k, box in boxes {
    expect holds(tab.bounding_box(css(".bar")), box) and holds(tab.bounding_box(css("main")), box)
    expect not tab.overflows_horizontally(css(parts[k]))
    expect not boxes[..k].any(other => other.overlaps(box))
  }
}

test "all of the words can be read in any window, and the picture keeps its size as they change" {
  set_time_limit(10m)
  var visit = Visit(first_seed)
  tab = visit.tab
  tab.click("Pause")
  (arc, _) = visit.bands().first() else panic("no band")
  widths = [320, 381, 390, 480, 481, 640, 641, 860, 861, 1024]

  // The pictures' sizes are taken while the words are short.
  var pictures = List<BoundingBox>()
  for width in widths {
    visit.turn(width, 760)
    expect_readable(visit)
    pictures.push(visit.box)
  }

  visit.turn(1280, 800)
  visit.found_nest(visit.place_at(920.0, 215.0), visit.place_at(1275.0, 215.0))
  tab.click("Draft")
  visit.skip_ahead(10, draft_at: visit.place_at(320.0, 250.0))
  expect tab.has_text(css(".story"), "New cells must wait.")
  for k, width in widths {
    visit.turn(width, 760)
    expect visit.box == pictures[k]
    for tool in ["Draft", "Paper", "Rafter", "Lens"] {
      tab.click(tool)
      expect_readable(visit)
    }

    visit.point_at(arc)
    expect_readable(visit)
    expect tab.has_text(css(".hint"), "This arc was bite number")
  }
}

test "all of the hint for paper shows, and the picture is the size that it was with the old one" {
  set_time_limit(10m)
  var visit = Visit(first_seed)
  tab = visit.tab
  tab.click("Paper")
  for (width, height, picture) in [(1280, 800, 714.0), (390, 760, 535.0), (320, 760, 519.0)] {
    visit.turn(width, height)
    expect_readable(visit)
    expect visit.box.width == F64(width) and visit.box.height.round() == picture
    expect tab.is_visible("Tap the wall to pin up a sheet, or a sheet to change its color.")
    expect holds(tab.bounding_box(css("main")), tab.bounding_box(css(".hint")))
    expect not tab.overflows_horizontally(css(".hint"))
  }
}
