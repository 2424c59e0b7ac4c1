// A swarm comes to a rafter that has space under it, though it slopes.
import shading { Vec2, vec2 }
import test_tabs { css, wait }
import ./art/stage
import ./play
import ./visits { Visit, frame_time, tally_shown }
import ./world { World, first_seed }

const no_space = "There's no space for a new nest there."
const too_steep = "That rafter is too steep for a nest."

// The picture, in a window of 1280 by 800.
const picture: Vec2 = vec2(1280, 714)

pub fn empty_attic(seed: Int) -> World { World.empty(picture.x / picture.y, seed) }

// Draws a rafter from one pixel to another, and returns true if a swarm comes.
pub fn draw(edit world: World, from: Vec2, to: Vec2) -> ignorable Bool {
  camera = stage.framing(world.size, picture.x / picture.y)
  ends = [from, to].map(pixel => camera.top_left + pixel / picture * camera.size)
  world.add_rafter(world.sketch_rafter(ends[0], ends[1]) else panic("no rafter"))
}

test "a nest of sixty cells hangs from a pitched roof within ten minutes, with a wall and a way in" {
  set_time_limit(2m)
  var world = empty_attic(each(1, 2))
  peak = vec2(640, 40)
  if each(some(500), some(700), none) is some(eaves) {
    expect draw(edit world, vec2(40, F32(eaves)), peak)
    draw(edit world, peak, vec2(1240, F32(eaves)))
  } else {
    expect draw(edit world, vec2(1240, 700), peak)
  }

  for _ in 0..600 { world.step(1) }
  expect world.building.cell_count(0) >= 60
  play.expect_covered_cells(world)
  play.expect_open_passages(world)
}

test "a swarm comes at once to the first stroke of a roof" with test_tabs {
  set_time_limit(10m)
  visit = Visit(first_seed)
  visit.start_again()
  visit.drag((40.0, 500.0), (640.0, 40.0))
  wait(1s)
  expect tally_shown(visit.tab).ends_with(" · 20 wasps") and visit.tab.count(css(".toast")) == 0
}

test "the page says whether a rafter is too steep, or has no space under it" with test_tabs {
  set_time_limit(10m)
  visit = Visit(first_seed)
  tab = visit.tab
  visit.start_again()
  visit.drag((640.0, 40.0), (640.0, 700.0))
  wait(frame_time)
  expect tab.is_visible(too_steep) and not tab.is_visible(no_space)

  tab.click("Dismiss")
  visit.drag((100.0, 690.0), (400.0, 600.0))
  wait(1s)
  expect tab.is_visible(no_space) and not tab.is_visible(too_steep)
  expect tally_shown(tab) == "0 arcs · 0 cells · 0 wasps"
}
