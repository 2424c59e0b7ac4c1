import ../attics { run_for }
import ../nest/rafter { Rafter }
import ../origin

// Each ring is painted so that it can be told from the others, however it's shaded.
const paints: List<Rgb> = [rgb(1, 0, 0), rgb(0, 1, 0), rgb(0, 0, 1), rgb(1, 1, 1)]

fn channels_of(color: Rgb) -> (Bool, Bool, Bool) { (color.r > 0, color.g > 0, color.b > 0) }

// A young nest has unfinished cells, and cells that no shell is in front of.
test "wherever a cell's arc shows, the lens finds that arc" {
  (seconds, is_cut_open) = each((8, true), (8, false), (60, true))
  var world = World.empty(1.7, 1)
  world.add_rafter(Rafter { from: vec2(30, 3.5), to: vec2(80, 3.5) })
  run_for(edit world, seconds, step: 1)

  building = world.building
  view = Stage {
    camera: stage.framing(world.size, 1.7),
    pixel: 0.0001,
    room: world.size,
    time: 0,
    night: 0,
  }

  colors = gpu.Buffer.of(paints.map(color => Stripe { color, progress: 1 }))
  var seen = 0
  for index, cell in building.cutaway.cells {
    arcs = building.cell_arcs[index]
    run = Run { first: 0, count: u32(arcs.size), laid: F32(arcs.size) }
    cup = Cup { top: top_of(cell), run, growth: 0, cold: 0 }
    for k in 0..9 * 28 {
      at = cup.top + vec2(F32(k % 9 - 4) * 0.11, F32(k / 9) * 0.071)
      drawn = cup.color_at(at, colors, view)
      if drawn.a < 1 or (not is_cut_open and building.envelope.arc_at(at) is not none) { continue }

      // Below its last arc is the dark of its mouth.
      if at.y > cup.top.y + F32(arcs.size) * 0.5 - 0.1 { continue }
      ring = paints.find_where(paint => channels_of(paint) == channels_of(drawn.rgb()))
        else panic("a blend")
      expect origin.find(world, at, is_cut_open)?.mouthful == building.ledger.arcs[arcs[ring]]
      seen += 1
    }
  }

  expect seen > 40
}
