// A swarm comes to a rafter that has space under it, though it slopes.
import shading { Vec2, vec2 }
import test_tabs { css, wait }
import ./attics { draw_by_pixels, empty_attic, run_for, run_until }
import ./nest/rafter { Rafter }
import ./play
import ./visits { Visit, frame_time, tally_shown }
import ./world { World, first_seed }

const no_space = "There's no space for a new nest there."
const too_steep = "That rafter is too steep for a nest."

test "a nest of sixty cells hangs from a pitched roof within ten minutes, with a wall and a way in" {
  set_time_limit(2m)
  var world = empty_attic(each(1, 2))
  peak = vec2(640, 40)
  if each(some(500), some(700), none) is some(eaves) {
    expect draw_by_pixels(edit world, vec2(40, F32(eaves)), peak)
    draw_by_pixels(edit world, peak, vec2(1240, F32(eaves)))
  } else {
    expect draw_by_pixels(edit world, vec2(1240, 700), peak)
  }

  run_for(edit world, 600, step: 1)
  expect world.building.cell_count(0) >= 60
  play.expect_covered_cells(world)
  play.expect_open_passages(world)
}

// ## Any rafter

type Slope = Int where -50 <= it <= 50

// A stroke that's centered on a place, and runs down to the right if its slope is positive.
fn stroke(world: World, middle: Vec2, degrees: Slope, length: F32) -> Rafter? {
  half = shading.direction(F32(degrees).to_radians()) * (length / 2)
  world.sketch_rafter(middle - half, middle + half)
}

// The smallest nest is a ball that's 20 tiles across. This slides one up against the rafter from
// straight below, and asks for two tiles to spare from the room's walls, since tiles are coarse.
fn smallest_nest_fits(beam: Rafter, room: Vec2) -> Bool {
  drop = (10 + rafter.half_thickness) * beam.length() / (beam.to.x - beam.from.x).abs()
  any k in 0..=100 {
    center = beam.from.mix(beam.to, F32(k) / 100) + vec2(0, drop)
    13 <= center.x <= room.x - 13 and center.y <= room.y - 13
  }
}

test "a swarm comes to any rafter up to fifty degrees that the smallest nest fits under" {
  set_time_limit(3m)
  (world, length) = (World.empty(each(0.6, 1.8), 1), F32(each(6, 30, 200)))
  var fitting = 0
  for degrees in -50..=50 by 10 {
    for x in [0.02, 0.2, 0.5, 0.9] {
      for y in [0.0, 0.1, 0.4, 0.6, 0.7] {
        middle = vec2(F32(x), F32(y)) * world.size
        beam = stroke(world, middle, degrees, length) else continue
        if not smallest_nest_fits(beam, world.size) { continue }
        var tried = copy world
        expect (degrees, middle, tried.add_rafter(beam)) == (degrees, middle, true)
        fitting += 1
      }
    }
  }

  expect fitting >= 40
}

test "a nest on any such rafter grows, is wrapped, and can be kept" (
  degrees: Slope,
  across: u8,
  down: u8,
  length: u8,
) {
  set_time_limit(3m)
  var world = empty_attic(1)
  middle = vec2(F32(across), F32(down) * 0.6) / 255 * world.size
  beam = stroke(world, middle, degrees, 6 + F32(length) / 2) else return
  if not world.add_rafter(beam) {
    expect not smallest_nest_fits(beam, world.size)
    return
  }

  expect_to_grow(world)
}

test "so does one on the steepest, however little space there is" {
  set_time_limit(3m)
  var world = empty_attic(1)
  beam = stroke(world, vec2(57, each(10, 36)), each(-50, 50), each(6, 30)) else panic("no rafter")
  expect world.add_rafter(beam)
  expect_to_grow(world)
}

// The first stroke's nest is often at the very peak, where the second leaves little room beside it.
test "so does one under a whole roof, of any pitch and size" {
  set_time_limit(3m)
  var world = empty_attic(1)
  peak = vec2(640, 100)
  side = shading.direction(F32(each(35, 42, 50)).to_radians()) * F32(each(300, 760))
  expect draw_by_pixels(edit world, peak + side * vec2(-1, 1), peak)
  draw_by_pixels(edit world, peak, peak + side)
  expect_to_grow(world)
}

fn expect_to_grow(take world: World) {
  deadline = world.time + 899.5
  run_until(edit world, it => it.is_finished() or it.time > deadline, step: 1)
  expect world.building.cell_count(0) >= world.building.nests[0].plot.most_cells() * 2 / 3
  play.expect_covered_cells(world)
  play.expect_open_passages(world)
  expect world.kept().opened() is not none
}

// ## On the page

test "a swarm comes at once to the first stroke of a roof" with test_tabs {
  set_time_limit(10m)
  visit = Visit(first_seed)
  visit.start_again()
  visit.drag((40.0, 500.0), (640.0, 40.0))
  wait(1s)
  expect tally_shown(visit.tab).ends_with(" · 20 wasps") and visit.tab.count(css(".toast")) == 0
}

test "the page says whether a rafter is too steep, or has no space under it" with test_tabs {
  set_time_limit(10m)
  visit = Visit(first_seed)
  tab = visit.tab
  visit.start_again()
  visit.drag((640.0, 40.0), (640.0, 700.0))
  wait(frame_time)
  expect tab.is_visible(too_steep) and not tab.is_visible(no_space)

  tab.click("Dismiss")
  visit.drag((100.0, 690.0), (400.0, 600.0))
  wait(1s)
  expect tab.is_visible(no_space) and not tab.is_visible(too_steep)
  expect tally_shown(tab) == "0 arcs · 0 cells · 0 wasps"
}

test "a swarm comes to a short upright post, steep though it is, and the page says nothing"
    with test_tabs {
  set_time_limit(10m)
  visit = Visit(first_seed)
  visit.start_again()
  visit.drag((640.0, 10.0), (640.0, 100.0))
  wait(1s)
  expect tally_shown(visit.tab).ends_with(" · 20 wasps") and visit.tab.count(css(".toast")) == 0
}

test "once there are six nests, a rafter still goes up, but no swarm comes to it" with test_tabs {
  set_time_limit(10m)
  visit = Visit(first_seed)
  tab = visit.tab
  visit.start_again()
  tab.click("Pause")
  for middle in [130.0, 390.0, 650.0, 910.0] {
    visit.drag((middle - 30.0, 440.0), (middle + 30.0, 440.0))
  }

  visit.drag((150.0, 20.0), (250.0, 20.0))
  visit.drag((560.0, 20.0), (620.0, 20.0))
  wait(1s)
  expect tally_shown(tab) == "0 arcs · 0 cells · 120 wasps"

  visit.drag((950.0, 40.0), (1200.0, 40.0))
  wait(1s)
  visit.draw()
  expect visits.is_wood(visit.color_at(visit.place_at(1150.0, 40.0)))
  expect tally_shown(tab) == "0 arcs · 0 cells · 120 wasps"
  expect tab.texts(css(".tag")) == ["1", "2", "3", "4", "5", "6"]
}
