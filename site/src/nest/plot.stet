// The space that a nest has to grow into. It's settled when the nest is founded, so that a nest in
// a tight corner stays small and round.
import shading { Vec2, vec2 }
import ../rules/cutaway { Cutaway }
import ../rules/grid { Spot }
import ../rules/way_out
import ./geometry { center_of, spot_under }
import ./rafter { Rafter }

// A plot's radius is between these, in tiles.
const smallest = 10
const largest = 27

// A nest goes this many tiles further from its rafter's middle for each tile that it gains in
// radius.
const shift_for_a_tile: F32 = 6

// The first combs start in a disk of this radius, whose center is this far under the anchor.
const nursery_radius = 5
const nursery_drop: F32 = 8

// More than this many tiles are left between one plot and the next.
const gap_between_plots: F32 = 2

// A ball that hangs from `anchor`, which is the tile just under a rafter.
pub data Plot { anchor: Spot, radius: Size }

pub fn Plot.center(self) -> Vec2 { center_of(@anchor) + vec2(0, F32(@radius)) }

// The outer part of the ball is left for the wall.
pub fn Plot.most_cells(self) -> Int { (@radius - 6) * (@radius - 6) * 3 / 8 }

// Whether a nest could have been founded here.
pub fn Plot.is_sound(self, cutaway: Cutaway) -> Bool {
  smallest <= @radius <= largest and is_under_wood(@anchor, cutaway)
}

// ## Choosing one

// The plot under a rafter that's worth the most. Of two that are worth the same, it's the one
// that's nearer the middle.
pub fn best_under(beam: Rafter, cutaway: Cutaway, taken: [Plot]) -> Plot? {
  // A nest's first shell has to start from wood, or its cells would be cold for good.
  claim if result is some(plot) { is_under_wood(plot.anchor, cutaway) }

  var best: Plot? = none
  for anchor in anchors_under(beam, cutaway) {
    // In an old attic, a rafter may lie in the room's wall, and have no tile of its own.
    if not is_under_wood(anchor, cutaway) { continue }
    least = if best is some(rival) { radius_to_beat(rival, anchor, beam) } else { smallest }
    if grown_from(Plot { anchor, radius: least }, beam, cutaway, taken) is some(better) {
      best = better
    }
  }

  best
}

// A larger plot is better, and so is one that's nearer the middle of its rafter.
fn Plot.worth(self, beam: Rafter) -> F32 { F32(@radius) - cost_of(@anchor, beam) }

fn cost_of(anchor: Spot, beam: Rafter) -> F32 {
  (center_of(anchor) - beam.middle()).length() / shift_for_a_tile
}

// The least radius that a plot at `anchor` would need, to be worth more than its rival. It's past
// the largest if none would do.
fn radius_to_beat(rival: Plot, anchor: Spot, beam: Rafter) -> Size {
  (rival.worth(beam) + cost_of(anchor, beam) + 1).to_int_clamped(smallest, largest + 1)
}

// A plot that has been made larger for as long as it stays free. It's none if it's too large, or
// isn't free, to begin with.
fn grown_from(first: Plot, beam: Rafter, cutaway: Cutaway, taken: [Plot]) -> Plot? {
  var grown: Plot? = none
  for radius in first.radius..=largest {
    wanted = Plot { ..first, radius }
    if not wanted.is_free(beam, cutaway, taken) { break }
    grown = wanted
  }

  grown
}

fn is_under_wood(spot: Spot, cutaway: Cutaway) -> Bool {
  grid.shifted(spot, 0, -1) is some(above) and cutaway.tiles[above] == :wood
}

// From the middle of the rafter outward.
fn anchors_under(beam: Rafter, cutaway: Cutaway) -> List<Spot> {
  steps = (beam.length() / 2).to_int_clamped(1, 1000)
  List
    .filled_by(steps + 1, k => beam.from.mix(beam.to, F32(k) / F32(steps)))
    .sorted_by(at => (at - beam.middle()).length())
    .filter_map(
      at => [1, 2, 3]
        .map(down => spot_under(at + vec2(0, F32(down))))
        .first_where(spot => cutaway.tiles[spot] == :air)
    )
}

// ## Whether one is free

fn Plot.is_free(self, beam: Rafter, cutaway: Cutaway, taken: [Plot]) -> Bool {
  taken.all(other => @is_apart_from(other))
    and @has_clear_nursery(beam, cutaway)
    and @has_clear_ball(beam, cutaway)
    and way_out.can_fly_out(cutaway, spot_under(@center()))
}

fn Plot.is_apart_from(self, other: Plot) -> Bool {
  (other.center() - @center()).length() > F32(other.radius + @radius) + gap_between_plots
}

// Only the roof may cut into the space for the first cells, since the combs just grow away from it.
fn Plot.has_clear_nursery(self, beam: Rafter, cutaway: Cutaway) -> Bool {
  grid.around(spot_under(center_of(@anchor) + vec2(0, nursery_drop)), nursery_radius)
    .all(spot => cutaway.tiles[spot] == :air or @is_roof(spot, beam, cutaway))
}

// Any wood may cut into the top quarter of the ball, and the roof may cut in further.
fn Plot.has_clear_ball(self, beam: Rafter, cutaway: Cutaway) -> Bool {
  shoulder = grid.row(@anchor) + @radius / 2
  grid.around(spot_under(@center()), @radius).all(spot => {
    cutaway.tiles[spot] == :air
      or (cutaway.tiles[spot] == :wood and grid.row(spot) < shoulder)
      or @is_roof(spot, beam, cutaway)
  })
}

// The roof is any wood that's in line with the rafter or over it, so it may be several strokes. A
// rafter that's too steep makes no roof.
fn Plot.is_roof(self, spot: Spot, beam: Rafter, cutaway: Cutaway) -> Bool {
  if cutaway.tiles[spot] != :wood { return false }
  offset = center_of(spot) - center_of(@anchor)
  beam.drop_over(offset.x) is some(drop) and offset.y < drop + 1
}
