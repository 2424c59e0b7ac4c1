// The path that a wasp's jaws take as it draws its mouthful out into an arc.
import shading { Vec2, vec2 }
import ../nest/building { Building, Job, arcs_per_cell }
import ../nest/geometry { center_of }
import ../rules/cutaway { Cell }

pub const seconds: F32 = 1.4

// The angle on each side of a shell's front that the jaws sweep through.
pub const half_sweep: F32 = 1.4

pub const cell_depth: F32 = 2

// The middle of a cell's closed end.
pub fn top_of(cell: Cell) -> Vec2 { center_of(cell.top()) - vec2(0, 0.5) }

// How many arcs it takes to reach a place that's this far from a cell's top. Each one sags in the
// middle. The shader and the lens both use it.
pub fn cell_ring_at(offset: Vec2) -> F32 {
  (offset.y + offset.x * offset.x * 0.7 - 0.1) / cell_depth * arcs_per_cell
}

// `ring` counts the job's arcs from 1.
pub data Stroke { job: Job, ring: F32 }

// The stroke that the job's next arc will take.
pub fn next_for(job: Job, building: Building) -> Stroke {
  laid = match job {
    :shell(index) => building.envelope.shells[index].arcs.size
    :cell(cell) => building.arcs_in(cell)
  }

  Stroke { job, ring: F32(laid + 1) }
}

// `progress` runs from 0.0 to 1.0.
pub fn Stroke.point(self, progress: F32, building: Building) -> Vec2 {
  match @job {
    :shell(index) =>
      building.envelope.shells[index].shape.point(@ring, (progress * 2 - 1) * half_sweep)
    :cell(cell) =>
      center_of(cell.top()) + vec2(progress - 0.5, @ring * cell_depth / arcs_per_cell - 0.5)
  }
}

// A wasp walks backward along a shell's edge, and reaches up to a cell's.
pub fn Stroke.facing(self, progress: F32, building: Building) -> Vec2 {
  if @job is :cell(_) { return vec2(0.9 - progress * 1.8, -1).normalize_or_zero() }
  (@point(progress - 0.05, building) - @point(progress, building)).normalize_or_zero()
}
