import ../rules/grid { Spot }
import ../rules/helpers { at }
import ../nest/weather { Weather }
import ../rules/paper

// A new nest with a dozen wasps, and no paper yet.
data Scene { building: Building, swarm: Swarm, board: List<Pinned> = [] }

fn Scene.new() -> Scene {
  var building = Building(90, 60), swarm = Swarm(1)
  building.add_wood(List.filled_by(3 * grid.side, spot => Spot(spot)))
  expect building.found(Plot { anchor: at(45, 3), radius: 27 })
  for k in 0..12 { swarm.add(0, Body { at: vec2(F32(k) * 7, 50) }) }
  Scene { building, swarm }
}

fn Scene.pin(edit self, dye: paper.Dye, place: Vec2) {
  @building.add_sheet(dye)
  @board.push(Pinned { at: place, tilt: 0, since: 0.0 })
}

fn Scene.run(edit self, ticks: Size) {
  for _ in 0..ticks {
    @building.set_chills(0, Weather {}.chills(@building, 0))
    @swarm.step(edit @building, @board, 0.05)
  }
}

test "with no paper the wasps only circle, and they start work when there is some" {
  var scene = Scene()
  scene.run(200)
  expect scene.swarm.wasps.all(wasp => wasp.errand == :idle)
    and scene.building.ledger.arcs.is_empty()
  scene.pin(:green, vec2(10, 40))
  scene.run(200)
  expect scene.building.ledger.arcs.size >= 12
}

test "a dozen wasps at once turn two sheets into exactly two sheets' worth of arcs" {
  var scene = Scene()
  scene.pin(:green, vec2(10, 40))
  scene.pin(:pink, vec2(80, 40))
  scene.run(7000)
  arcs = scene.building.ledger.arcs
  expect (arcs.count(arc => arc.dye == :green), arcs.count(arc => arc.dye == :pink)) == (252, 252)
  expect scene.building.cell_count(0) > 15
}

test "a wasp bites at the sheet, lays at the edge, and only gets to a cell through the entrance" {
  var scene = Scene()
  scene.pin(:green, vec2(10, 40))
  for _ in 0..2500 {
    before = copy scene.swarm.wasps
    scene.run(1)
    for id, wasp in scene.swarm.wasps {
      body = wasp.body
      if wasp.errand is :chewing(_) { expect (body.at - vec2(10, 40)).length() < 7 }
      if wasp.errand is :laying(path) {
        expect body.is_inside == (path.job is :cell(_))
        expect (body.at - path.point(wasp.elapsed / stroke.seconds, scene.building)).length() < 1
      }

      if body.is_inside != before[id].body.is_inside {
        expect (body.at - center_of(scene.building.cutaway.entrances[0])).length() < 6
      }
    }
  }
}
