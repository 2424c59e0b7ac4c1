import math
import test_tabs { TestColor, css, wait }
import ../life/room
import ../rules/paper { Dye }
import ../visits { Visit, brightness, dye_of, frame_time }
import ../world { first_seed }

// With its rim, the glass has a radius of 10.5 tiles. `slack` is for rounding.
fn is_in_picture(center: Vec2, camera: Camera2d, slack: F32) -> Bool {
  room.outside(center - camera.top_left, camera.size) <= slack - 10.5
}

// The window may have been turned since the room was made, and a finger may slide off the picture.
test "wherever a finger is, its glass is in the picture, clear of it, and above it if that fits" {
  (width, height) = room.size_for(each(0.3, 1, 1.5, 4))
  camera = stage.framing(vec2(F32(width), F32(height)), each(0.3, 0.75, 1, 1.5, 4))
  for across in -20..=120 {
    for down in -20..=120 {
      finger = camera.top_left + vec2(F32(across), F32(down)) / 100 * camera.size
      (center, above) = (center_for(finger, camera), finger - vec2(0, 14))
      expect is_in_picture(center, camera, 0.001) and (center - finger).length() > 13.999
      if is_in_picture(above, camera, -0.001) { expect center == above }
    }
  }
}

test "the lens enlarges an arc, and leads back to its bite" with test_tabs {
  set_time_limit(10m)
  visit = Visit(first_seed)
  visit.tab.click("Pause")
  visit.tab.click("Lens")
  bands = visit.bands()
  (at, dye) = bands.last_where(band => not near_to(band.0, bands).is_empty()) else panic("no band")
  found = origin.find(visit.twin, visit.point_at(at), true) else panic("no origin")
  visit.draw()
  expect visit.tab.is_visible(
    "This arc was bite number {found.mouthful.bite + 1} from that {dye.name} sheet."
  )
  expect dye_of(visit.color_at(found.bitten_at)) == dye
  expect dye_of(visit.color_at(found.bitten_at.mix(at, 0.2))) == dye

  // What's near the middle of the lens is seen three times as far from it.
  for (place, color) in near_to(at, bands) {
    expect dye_of(visit.color_at(at + (place - at) * 3)) == color
  }
}

fn near_to(at: Vec2, bands: [(Vec2, Dye)]) -> List<(Vec2, Dye)> {
  bands.filter(band => 0.9 < (band.0 - at).length() < 3)
}

fn paused_with_lens(width: Int, height: Int) -> Visit {
  visit = Visit(first_seed, width: width, height: height, has_touch_screen: true)
  for label in ["Pause", "Lens"] { visit.tab.click(label) }
  visit
}

// Whether the glass's brass rim is drawn all the way round a place.
fn has_glass(visit: Visit, center: Vec2) -> Bool {
  every k in 0..16 {
    is_brass(visit.color_at(center + direction(F32(k) * math.tau / 16) * 10.15))
  }
}

fn is_brass(color: TestColor) -> Bool { color.r > color.g + 10 > color.b + 30 }

// Puts a finger on a pixel, and looks for the glass at a place that's given from the finger's. All
// of its rim is in the picture, and well clear of the finger.
fn expect_glass(visit: Visit, x: F64, y: F64, center_for: fn(Vec2) -> Vec2) {
  finger = visit.place_at(x, y)
  center = center_for(finger)
  expect (center - finger).length() > 13.9
  visit.finger_down(1, finger)
  visit.draw()
  expect (x, y, has_glass(visit, center)) == (x, y, true)
  visit.tab.finger_up()
}

test "near the top, a finger's lens is beside it, and shows the arc that a mouse's does"
    with test_tabs {
  set_time_limit(10m)
  visit = paused_with_lens(1024, 768)
  at = visit.point_at(visit.place_at(512.0, 100.0))
  visit.draw()
  words = visit.tab.texts(css(".hint"))
  around_sight = [vec2(0, 0), vec2(2, 0), vec2(-2, 1), vec2(0, -3), vec2(4, 4)]
  seen = around_sight.map(offset => dye_of(visit.color_at(at + offset)))
  expect words[0].starts_with("This arc was bite number") and seen[0] is not none

  center = vec2(at.x - 14, 10.5)
  expect_glass(visit, 512.0, 100.0, _ => center)
  expect visit.tab.texts(css(".hint")) == words
  expect around_sight.map(offset => dye_of(visit.color_at(center + offset))) == seen
}

test "a finger's lens is all in the picture at its edges and in its corners" with test_tabs {
  set_time_limit(10m)
  visit = paused_with_lens(1024, 768)
  (left, right) = (visit.place_at(0.0, 0.0).x + 10.5, visit.place_at(1024.0, 0.0).x - 10.5)
  bottom = visit.box.height - 2.0
  expect_glass(visit, 512.0, 400.0, finger => finger - vec2(0, 14))
  expect_glass(visit, 430.0, 50.0, finger => vec2(finger.x - 14, 10.5))
  expect_glass(visit, 1015.0, 400.0, finger => vec2(right, finger.y - 14))
  expect_glass(visit, 1.0, 1.0, finger => vec2(finger.x + 14, 10.5))
  expect_glass(visit, 1022.0, 1.0, finger => vec2(finger.x - 14, 10.5))
  expect_glass(visit, 1.0, bottom, finger => vec2(left, finger.y - 14))
  expect_glass(visit, 1022.0, bottom, finger => vec2(right, finger.y - 14))
}

test "a finger's lens is all in a phone's picture" with test_tabs {
  set_time_limit(10m)
  expect_glass(paused_with_lens(390, 760), 195.0, 60.0, finger => vec2(finger.x - 14, 10.5))
}

test "there's one lens, which stays with the first finger until that's lifted" with test_tabs {
  set_time_limit(10m)
  visit = paused_with_lens(1024, 768)
  tab = visit.tab
  (first, second) = (visit.place_at(400.0, 300.0), visit.place_at(850.0, 400.0))
  above = vec2(0, -14)
  visit.finger_down(1, first)
  wait(frame_time)
  words = tab.texts(css(".hint"))
  expect words[0].starts_with("This arc was bite number")
    and words[0].ends_with(" from that teal sheet.")

  visit.finger_down(2, visit.place_at(800.0, 400.0))
  visit.finger_move(2, second)
  visit.draw()
  expect has_glass(visit, first + above) and not has_glass(visit, second + above)
  expect tab.texts(css(".hint")) == words

  tab.finger_up(finger: 1)
  visit.draw()
  expect has_glass(visit, second + above) and not has_glass(visit, first + above)
  expect tab.texts(css(".hint")) == ["Point at any arc, to see where its paper came from."]
}
