// Nests that grow into each other leave every entrance a way out to the room.
import shading { Vec2, vec2 }
import ./attics { draw_by_pixels, draw_rafter, empty_attic, run_for, usual_picture }
import ./keeping/packing
import ./play
import ./world { World }

// Each rafter is level, and is given as its left end, its right end and its height, in tiles.
data Crowd { seed: Int, rafters: List<(F32, F32, F32)>, draft: Vec2, seconds: Size }

// In each of these, one nest's tunnel grows across the only way out from another's entrance.
const crowds: List<Crowd> = [
  Crowd {
    seed: 1562,
    rafters: [(40, 50, 28), (20, 25, 4), (47, 53, 2)],
    draft: vec2(40, 53),
    seconds: 260,
  },
  Crowd {
    seed: 1102,
    rafters: [(32, 39, 31), (22, 29, 4), (54, 59, 4)],
    draft: vec2(7, 22),
    seconds: 410,
  },
]

fn Crowd.attic(self) -> World {
  var world = empty_attic(@seed)
  for (left, right, y) in @rafters { draw_rafter(edit world, vec2(left, y), vec2(right, y)) }
  world.draft.blow(@draft, 1)
  run_for(edit world, @seconds, step: 1)
  world
}

fn shells_of(nest: Size, world: World) -> Size {
  world.building.envelope.shells.count(shell => shell.nest == nest and not shell.arcs.is_empty())
}

fn expect_new_nest_to_thrive(edit world: World) {
  world.draft.stop()
  run_for(edit world, 60, step: 1)
  nest = world.building.nests.size
  expect draw_by_pixels(edit world, vec2(900, 100), vec2(1200, 100))
  run_for(edit world, 180, step: 1)
  expect world.building.cell_count(nest) >= 15
  play.expect_covered_cells(world)

  shells = shells_of(nest, world)
  world.draft.blow(usual_picture.place_at(950.0, 200.0, world), 1)
  run_for(edit world, 10, step: 1)
  expect world.building.cold_nests().has(nest)
  run_for(edit world, 30, step: 1)
  expect shells_of(nest, world) > shells
  play.expect_to_open(world)
}

test "a tunnel stops short of a neighbor's last way out, and a new nest grows and is wrapped" {
  set_time_limit(2m)
  var world = each(crowds).attic()
  play.expect_open_passages(world)
  expect_new_nest_to_thrive(edit world)
  play.expect_open_passages(world)
}

// This is the first crowd, as it was kept by a version that shut in its third nest's entrance. It
// can't be made again.
const shut_in: [u8] = embed "keeping/shut_in.attic"

test "an attic that was kept with an entrance shut in opens, and a new nest grows and is wrapped" {
  set_time_limit(2m)
  var world = packing.unpack(shut_in) else panic("refused")
  expect world.laid_at.size == 1645
  expect_new_nest_to_thrive(edit world)
}

test "wherever a draft then has the wasps build, that attic can be kept again" {
  set_time_limit(3m)
  var world = packing.unpack(shut_in) else panic("refused")
  world.draft.blow(vec2(each(5, 30, 70), each(20, 45)), 1)
  run_for(edit world, 200, step: 1)
  expect world.laid_at.size > 1645
  play.expect_to_open(world)
}
