import ../rules/grid { Spot }
import ../rules/helpers { at }
import ../nest/weather { Weather }
import ../rules/paper

// A new nest with a dozen wasps, and no paper yet.
data Scene { building: Building, swarm: Swarm, board: List<Pinned> = [] }

fn Scene.new() -> Scene {
  var building = Building(90, 60), swarm = Swarm(1)
  building.add_wood(List.filled_by(3 * grid.side, spot => Spot(spot)))
  expect building.found(Plot { anchor: at(45, 3), radius: 27 })
  for k in 0..12 { swarm.add(0, Body { at: vec2(F32(k) * 7, 50) }) }
  Scene { building, swarm }
}

fn Scene.pin(edit self, dye: paper.Dye, place: Vec2) {
  @building.add_sheet(dye)
  @board.push(Pinned { at: place, tilt: 0, since: 0.0 })
}

fn Scene.run(edit self, ticks: Size) {
  for _ in 0..ticks {
    @building.set_chills(0, Weather {}.chills(@building, 0))
    @swarm.step(edit @building, @board, 0.05)
  }
}

test "with no paper the wasps only circle, and they start work when there is some" {
  var scene = Scene()
  scene.run(200)
  expect scene.swarm.wasps.all(wasp => wasp.errand == :idle)
    and scene.building.ledger.arcs.is_empty()
  scene.pin(:green, vec2(10, 40))
  scene.run(200)
  expect scene.building.ledger.arcs.size >= 12
}

test "a dozen wasps at once turn two sheets into exactly two sheets' worth of arcs" {
  var scene = Scene()
  scene.pin(:green, vec2(10, 40))
  scene.pin(:pink, vec2(80, 40))
  scene.run(7000)
  arcs = scene.building.ledger.arcs
  expect (arcs.count(arc => arc.dye == :green), arcs.count(arc => arc.dye == :pink)) == (252, 252)
  expect scene.building.cell_count(0) > 15
}

test "a wasp bites at the sheet, lays at the edge, and only gets to a cell through the entrance" {
  var scene = Scene()
  scene.pin(:green, vec2(10, 40))
  for _ in 0..2500 {
    before = copy scene.swarm.wasps
    scene.run(1)
    for id, wasp in scene.swarm.wasps {
      body = wasp.body
      if wasp.errand is :chewing(_) { expect (body.at - vec2(10, 40)).length() < 7 }
      if wasp.errand is :laying(path) {
        expect body.is_inside == (path.job is :cell(_))
        expect (body.at - path.point(wasp.elapsed / stroke.seconds, scene.building)).length() < 1
      }

      if body.is_inside != before[id].body.is_inside {
        expect (body.at - center_of(scene.building.cutaway.entrances[0])).length() < 6
      }
    }
  }
}

fn busy_scene() -> Scene {
  var scene = Scene()
  scene.pin(:green, vec2(10, 40))
  scene.run(900)
  scene
}

test "a swarm that's kept opens as it was, whatever its wasps are doing" {
  var scene = Scene()
  scene.pin(:green, vec2(10, 40))
  for _ in 0..4000 {
    scene.run(1)
    expect scene.swarm.kept().opened(scene.building)?.wasps == scene.swarm.wasps
  }
}

test "a swarm doesn't open if a wasp is on an errand that it couldn't be on" {
  scene = busy_scene()
  var kept = scene.swarm.kept()
  carried = scene.building.ledger.carried
  laden = carried.keys()[0]
  unladen = List.filled_by(12, id => id).first_where(id => not carried.has(id)) else panic("none")
  cell = scene.building.cutaway.cells[0]
  (id, errand) = each(
    (unladen, Errand.fetching(1)),
    (laden, Errand.fetching(0)),
    (unladen, Errand.chewing(0)),
    (laden, Errand.chewing(1)),
    (unladen, Errand.carrying(:shell(0))),
    (laden, Errand.carrying(:shell(scene.building.envelope.shells.size))),
    (laden, Errand.carrying(:cell(Cell { ..cell, nest: 1 }))),
    (laden, Errand.carrying(:cell(helpers.cell_at(45, 3)))),
    (laden, Errand.laying(Stroke { job: :shell(0), ring: 1 })),
    (unladen, Errand.laying(Stroke { job: :shell(9999), ring: 1 })),
    (unladen, Errand.laying(Stroke { job: :cell(cell), ring: 5 })),
    (unladen, Errand.nursing(helpers.cell_at(5, 9))),
  )
  kept.wasps[id].errand = errand
  expect kept.opened(scene.building) is none
}

test "a swarm doesn't open if a wasp is missing, lost, or on its way through a wall" {
  scene = busy_scene()
  var kept = scene.swarm.kept()
  cutaway = scene.building.cutaway
  match each(0..8) {
    0 => kept.wasps.clear()
    1 => kept.wasps[0].nest = 1
    2 => kept.wasps[0].body.at.x = 1e30
    3 => kept.wasps[0].body.velocity.y = F32(-1).sqrt()
    4 => kept.wasps[0].body.facing = Vec2.zero()
    5 => kept.wasps[0].elapsed = -1
    6 => kept.wasps[0].body.route = [cutaway.tiles.find(:paper) else panic("no paper")]
    else => kept.wasps[0].body.route = [cutaway.entrances[0], cutaway.cells[0].door]
  }

  expect kept.opened(scene.building) is none
}
