// The room keeps its shape when the window doesn't, and a child has to see where it ends.
import shading { Vec2, vec2 }
import test_tabs { TestColor, css, wait }
import ./world { first_seed }
import ./life/room
import ./origin
import ./visits { Visit, brightness, dye_of, frame_time, is_surround, is_wall, is_wood }

with test_tabs

const outside_words = "Draw inside the attic."
const blocked_words = "Drag across an open part of the wall to draw a rafter."

test "a tablet that's turned on its side shows the whole room, with the surround at both sides" {
  set_time_limit(10m)
  var visit = Visit(first_seed, width: 768, height: 1024)
  visit.turn(1024, 768)
  visit.draw()
  for x in [14.0, 144.0, 880.0, 1010.0] {
    expect is_surround(visit.color_at(visit.place_at(x, 300.0)))
  }

  size = visit.twin.size
  for corner in [vec2(0.5, 0.5), vec2(size.x - 0.5, 0.5), vec2(0.5, size.y - 0.5), size - 0.5] {
    expect is_wall(visit.color_at(corner))
  }
}

// Places all over the picture, out to its outermost pixels, and along the beam.
fn places_in(visit: Visit) -> List<Vec2> {
  var places = List<Vec2>()
  for column in 0..=10 {
    x = 1.5 + (visit.box.width - 2.5) * F64(column) / 10.0
    places.push(vec2(visit.place_at(x, 0.0).x, 3.5))
    for row in 0..=10 {
      places.push(visit.place_at(x, (visit.box.height - 1.0) * F64(row) / 10.0))
    }
  }

  places
}

// Draws the picture, and says where it has the surround.
fn surround_of(visit: Visit) -> Str {
  visit.draw()
  size = visit.twin.size
  for at in places_in(visit) {
    out = max(max(-at.x, at.x - size.x), at.y - size.y)
    color = visit.color_at(at)
    if out > 3 { expect is_surround(color) }
    if out > 1 { expect brightness(color) > 70 }
    if out < 0 { expect not is_surround(color) }
  }

  // The edge is a bright line that's just outside the room, with the dark wall just inside.
  far_corner = visit.place_at(visit.box.width - 1.0, visit.box.height - 1.0)
  (left, right) = (vec2(0, size.y - 0.5), size - vec2(0, 0.5))
  if far_corner.x > size.x + 1 {
    expect_edge(visit, left, vec2(-1, 0))
    expect_edge(visit, right, vec2(1, 0))
    return "at the sides"
  }

  if far_corner.y > size.y + 1 {
    for x in [0.5, size.x - 0.5] { expect_edge(visit, vec2(x, size.y), vec2(0, 1)) }
    return "below"
  }

  for corner in [visit.place_at(1.5, 0.0), far_corner] { expect is_wall(visit.color_at(corner)) }
  "nowhere"
}

fn expect_edge(visit: Visit, at: Vec2, outward: Vec2) {
  expect brightness(visit.color_at(at + outward * 0.55)) > 180
  expect brightness(visit.color_at(at - outward * 0.5)) < 90
}

fn wait_for_night(visit: Visit) {
  visit.tab.click("Fast forward")
  wait(25s)
  visit.tab.click("Pause")
  visit.draw()
  expect visit.color_at(room.window(visit.twin.size) + vec2(3, 3)).r < 110
}

test "the surround shows from the start only in a window that no room fits" {
  set_time_limit(10m)
  (width, height, wanted) = each(
    (1280, 800, "nowhere"),
    (390, 760, "nowhere"),
    (1366, 600, "at the sides"),
    (360, 1100, "below"),
  )
  expect surround_of(Visit(first_seed, width: width, height: height)) == wanted
}

test "whatever looks like the attic is in the room, in any window, by day and by night" {
  set_time_limit(10m)
  var visit = Visit(first_seed, width: 1024, height: 768)
  if each(false, true) { wait_for_night(visit) }

  // A tile is about 11 pixels, so the last four are just over and under a tile from fitting.
  for (width, height, wanted) in [
    (768, 1024, "below"),
    (1200, 500, "at the sides"),
    (1024, 773, "below"),
    (1024, 768, "nowhere"),
    (1060, 762, "at the sides"),
    (1054, 766, "nowhere"),
  ] {
    visit.turn(width, height)
    expect surround_of(visit) == wanted
  }
}

// Its glass is 14 tiles over the finger, and enlarges three times.
test "a finger's lens shows no wall more than a tile below the room" {
  set_time_limit(10m)
  visit = Visit(first_seed)
  finger = vec2(105, visit.twin.size.y)
  visit.tab.click("Lens")
  visit.finger_down(1, finger)
  visit.draw()
  expect brightness(visit.color_at(finger + vec2(0, -14 - 1.5 * 3))) < 90
  expect brightness(visit.color_at(finger + vec2(0, -14 + 1.5 * 3))) > 180
}

test "the lens names no arc that the surround hides" {
  set_time_limit(10m)
  var visit = Visit(first_seed, width: 900, height: 1024)
  visit.tab.click("Pause")
  visit.skip_ahead(150, draft_at: vec2(60, 18))
  visit.turn(1024, 768)
  visit.tab.click("Lens")
  edge = List
      .filled_by(40, k => vec2(visit.twin.size.x, 8 + F32(k)))
      .first_where(
        at => [-0.5, 0.5].all(x => origin.find(visit.twin, at + vec2(F32(x), 0), true) is not none)
      )
    else panic("no shell crosses the edge")
  for (aside, words) in [(-0.5, "This arc was bite"), (0.5, "Point at any arc")] {
    visit.point_at(edge + vec2(F32(aside), 0))
    wait(frame_time)
    expect visit.tab.has_text(css(".hint"), words)
  }
}

// ## Strokes and taps

// What the page says of a stroke, once any earlier message has gone.
fn said_of(visit: Visit, from: Vec2, to: Vec2) -> List<Text> {
  wait(6s)
  visit.draw_rafter(visit.pixel_near(from), visit.pixel_near(to))
  wait(frame_time)
  [outside_words, blocked_words]
    .filter(words => visit.tab.is_visible(words))
    .map(words => Text(words))
}

test "a stroke beside the room makes nothing and says why, but a tap there pins a sheet inside" {
  set_time_limit(10m)
  var visit = Visit(first_seed, width: 768, height: 1024)
  visit.tab.click("Pause")
  visit.turn(1024, 768)
  expect said_of(visit, visit.place_at(880.0, 300.0), visit.place_at(1010.0, 300.0))
    == [outside_words]

  visit.pin_sheet(:green, visit.place_at(960.0, 450.0))
  visit.draw()
  sheet = visit.twin.board.last() else panic("no sheet")
  expect 5 < sheet.at.x < visit.twin.size.x - 5 and dye_of(visit.color_at(sheet.at)) == :green
  expect is_surround(visit.color_at(visit.place_at(945.0, 300.0)))
}

test "a stroke below the room makes a rafter only once the attic has been started again" {
  set_time_limit(10m)
  var visit = Visit(first_seed, width: 1024, height: 768)
  visit.turn(768, 1024)
  (from, to) = (visit.place_at(200.0, 700.0), visit.place_at(560.0, 700.0))
  expect said_of(visit, from, to) == [outside_words]

  visit.start_again()
  expect said_of(visit, from, to).is_empty()
  visit.draw()
  expect is_wood(visit.color_at(from.mix(to, 0.5)))
  expect places_in(visit).all(at => not is_surround(visit.color_at(at)))
  expect is_wall(visit.color_at(visit.place_at(384.0, visit.box.height - 1.0)))
}

test "a stroke in a nest's hollow is told to find open wall" {
  set_time_limit(10m)
  visit = Visit(first_seed)
  expect said_of(visit, vec2(52, 16), vec2(62, 16)) == [blocked_words]
}

test "a stroke is told to draw inside just when none of it is, and any other is cut to fit" {
  set_time_limit(10m)
  var visit = Visit(first_seed, width: 768, height: 1024)
  visit.tab.click("Pause")
  visit.turn(1024, 768)
  right = visit.twin.size.x
  ends = [vec2(-12, 62), vec2(-0.5, 20), vec2(1.5, 62), vec2(right + 0.5, 62), vec2(right + 9, 25)]
  for from in ends {
    for to in ends {
      is_outside = every k in 0..=1000 { not (0 <= from.mix(to, F32(k) / 1000).x <= right) }
      expect said_of(visit, from, to).has(outside_words) == is_outside
    }
  }

  visit.draw()
  for x in [3, right / 2, right - 1] { expect is_wood(visit.color_at(vec2(x, 62))) }
}
