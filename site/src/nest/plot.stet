// The space that a nest has to grow into. It's settled when the nest is founded, so that a nest in
// a tight corner stays small and round.
import shading { Vec2, vec2 }
import ../rules/cutaway { Cutaway }
import ../rules/grid { Spot }
import ../rules/way_out
import ./geometry { center_of, spot_under }
import ./rafter { Rafter }

const smallest = 10
const largest = 27

// A ball that hangs from `anchor`, which is the tile just under a rafter.
pub data Plot { anchor: Spot, radius: Size }

pub fn Plot.center(self) -> Vec2 { center_of(@anchor) + vec2(0, F32(@radius)) }

// The outer part of the ball is left for the wall.
pub fn Plot.most_cells(self) -> Int { (@radius - 6) * (@radius - 6) * 3 / 8 }

// Whether a nest could have been founded here.
pub fn Plot.is_sound(self, cutaway: Cutaway) -> Bool {
  smallest <= @radius <= largest and is_under_wood(@anchor, cutaway)
}

// The best plot under a rafter. A larger one is better, and so is one that's nearer the middle.
pub fn best_under(beam: Rafter, cutaway: Cutaway, taken: [Plot]) -> Plot? {
  // A nest's first shell has to start from wood, or its cells would be cold for good.
  claim if result is some(plot) { is_under_wood(plot.anchor, cutaway) }

  var best: Plot? = none, best_worth: F32 = -1000
  for anchor in anchors_under(beam, cutaway) {
    // In an old attic, a rafter may lie in the room's wall, and have no tile of its own.
    if not is_under_wood(anchor, cutaway) { continue }
    off_center = (center_of(anchor) - beam.from.mix(beam.to, 0.5)).length() / 6
    for radius in (best_worth + off_center + 1).to_int_clamped(smallest, largest + 1)..=largest {
      wanted = Plot { anchor, radius }
      if not wanted.is_free(beam, cutaway, taken) { break }
      (best, best_worth) = (wanted, F32(radius) - off_center)
    }
  }

  best
}

fn is_under_wood(spot: Spot, cutaway: Cutaway) -> Bool {
  grid.shifted(spot, 0, -1) is some(above) and cutaway.tiles[above] == :wood
}

// From the middle of the rafter outward.
fn anchors_under(beam: Rafter, cutaway: Cutaway) -> List<Spot> {
  steps = (beam.length() / 2).to_int_clamped(1, 1000)
  List
    .filled_by(steps + 1, k => beam.from.mix(beam.to, F32(k) / F32(steps)))
    .sorted_by(at => (at - beam.from.mix(beam.to, 0.5)).length())
    .filter_map(
      at => [1, 2, 3]
        .map(down => spot_under(at + vec2(0, F32(down))))
        .first_where(spot => cutaway.tiles[spot] == :air)
    )
}

// Any wood may cut into the top of the ball, so long as the first cells fit. The roof that it hangs
// from may cut in further, since the combs just grow away from that.
fn Plot.is_free(self, beam: Rafter, cutaway: Cutaway, taken: [Plot]) -> Bool {
  shoulder = grid.row(@anchor) + @radius / 2
  nursery = grid.around(spot_under(center_of(@anchor) + vec2(0, 8)), 5)
  taken.all(other => (other.center() - @center()).length() > F32(other.radius + @radius) + 2)
    and nursery.all(spot => cutaway.tiles[spot] == :air or @is_roof(spot, beam, cutaway))
    and grid.around(spot_under(@center()), @radius).all(spot => {
      cutaway.tiles[spot] == :air
        or (cutaway.tiles[spot] == :wood and grid.row(spot) < shoulder)
        or @is_roof(spot, beam, cutaway)
    })
    and way_out.can_fly_out(cutaway, spot_under(@center()))
}

// The roof is any wood that's in line with the rafter or over it, so it may be several strokes.
fn Plot.is_roof(self, spot: Spot, beam: Rafter, cutaway: Cutaway) -> Bool {
  if cutaway.tiles[spot] != :wood or beam.is_too_steep() { return false }
  (offset, run) = (center_of(spot) - center_of(@anchor), beam.to - beam.from)
  offset.y < offset.x * run.y / run.x + 1
}
