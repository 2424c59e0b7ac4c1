// The words around the picture, in windows of every width.
import shading { vec2 }
import test_tabs { BoundingBox, css, wait }
import ./app { first_seed }
import ./visits { Visit, frame_time }

with test_tabs

test "a phone shows the tally, and its hint is off the picture" {
  set_time_limit(10m)
  visit = Visit(first_seed, width: 390, height: 760)
  wait(frame_time)
  expect visit.tab.has_text(css(".tally"), " arcs · ")
  expect not visit.tab.bounding_box(css(".hint")).overlaps(visit.box)
}
