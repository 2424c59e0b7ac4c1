import ../attics { run_for }
import ../origin
import ../world { World }

test "the lens finds no arc behind a rafter, and finds those that show beside it" {
  beam = Rafter { from: vec2(40, 10), to: vec2(70, F32(each(10, 13, 22))) }
  var world = World.empty(1.7, 1)
  expect world.add_rafter(beam)
  run_for(edit world, 90, step: 1)

  view = Stage {
    camera: stage.framing(world.size, 1.7),
    pixel: 0.0001,
    room: world.size,
    time: 0,
    night: 0,
  }

  var (hidden, shown) = (0, 0)
  for k in 0..200 * 30 {
    at = beam.from.mix(beam.to, F32(k % 200) / 199) + vec2(0, F32(k / 200) * 0.103)
    arc = world.building.envelope.arc_at(at) else continue
    found = origin.find(world, at, true)
    match rafter_color(beam, at, view) {
      drawn if drawn.a == 1 => {
        expect found is none
        hidden += 1
      }
      drawn if drawn.r == 0 => {
        expect found?.mouthful == world.building.ledger.arcs[arc]
        shown += 1
      }
      else => {}
    }
  }

  expect hidden > 100 and shown > 100
}
