// The ledger's arcs, as the shaders see them. Shells and cells are both painted from these.
import gpu
import shading { Rgb, exp, random, saturate }
import ../life/stroke
import ../world { World }
import ./dyes

// `progress` goes from 0.0 to 1.0 as the wasp lays the arc.
pub data Stripe { color: Rgb, progress: F32 }

// The stripes of one shell or cell are side by side in a list, from `first` on. `laid` adds up
// their progress.
pub data Run { first: u32, count: u32, laid: F32 }

pub fn add_run(edit stripes: List<Stripe>, arcs: [Size], world: World) -> Run {
  var run = Run { first: u32(stripes.size), count: u32(arcs.size), laid: 0 }
  for arc in arcs {
    stripe = stripe_of(arc, world)
    stripes.push(stripe)
    run.laid += stripe.progress
  }

  run
}

// Pulp is darker while it's wet, and no two mouthfuls dry to quite the same shade.
fn stripe_of(arc: Size, world: World) -> Stripe {
  age = F32(world.time - world.laid_at[arc])
  shade = (0.8 + random(arc) * 0.25) * (1 - exp(-age * 0.5) * 0.35)
  Stripe {
    color: dyes.color_of(world.building.ledger.arcs[arc].dye) * shade,
    progress: saturate(age / stroke.seconds),
  }
}

// The stripe at a ring, or the nearest one that the run has.
pub inline fn Run.stripe(self, ring: F32, stripes: gpu.Buffer<Stripe>) -> Stripe {
  index = @first +% min(u32(ring.to_int_clamped(0, 255)), @count -% 1)
  stripes.items().get(index) else Stripe { color: shading.black, progress: 0 }
}

// How many rings are finished at a place that's `sweep` of the way along each stroke. Several wasps
// may be at work at once, one behind another.
pub inline fn Run.rings_at(self, sweep: F32, stripes: gpu.Buffer<Stripe>) -> F32 {
  var rings = F32(@count)
  if @laid == rings { return rings }
  for _ in 0..8 {
    if rings > 0 and @stripe(rings - 1, stripes).progress < sweep { rings -= 1 }
  }

  rings
}
