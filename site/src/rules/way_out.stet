// The way from an entrance out to the room, which starts on its porch and ends in the crawl space
// over the floor. The way from an entrance in to the cells is the passage, in passage.stet.
import ./cutaway { Cutaway }
import ./grid { Spot, Tile, are_neighbors }

// A wasp can fly in front of a rafter, but not through a nest.
pub const open_air: List<Tile> = [:air, :flyway, :wood]

// An old version may have shut an entrance in, so that its only way is through a nest.
const open_air_and_nests: List<Tile> = [:air, :flyway, :wood, :hollow, :comb]

// ## Its two ends

// The porch is the patch of air under an entrance, which builders keep clear. It's 3 tiles wide and
// 4 deep, and `margin` adds to that all round.
pub fn is_on_porch(spot: Spot, entrance: Spot, margin: Size = 0) -> Bool {
  (grid.column(spot) - grid.column(entrance)).abs() <= 1 + margin
    and -margin <= grid.row(spot) - grid.row(entrance) <= 3 + margin
}

// Builders also keep the three rows over the floor clear, or a long nest would wall up its porch.
pub fn is_in_crawl_space(spot: Spot, cutaway: Cutaway, margin: Size = 0) -> Bool {
  grid.row(spot) + 3 + margin >= cutaway.floor
}

// ## The rule

// Every entrance has a way out, unless it had none before, as in an attic from an old version.
pub spec fn are_kept(before: Cutaway, after: Cutaway) -> Bool {
  every nest, entrance in after.entrances {
    has_way(after, entrance, open_air, [])
      or (before.entrances.get(nest) is some(was) and not has_way(before, was, open_air, []))
  }
}

spec data Way { spots: List<Spot> }

// Whether there's a way over `open` kinds of tile that goes round the `filled` tiles.
pub spec fn has_way(cutaway: Cutaway, from: Spot, open: [Tile], filled: [Spot]) -> Bool {
  any way: Way {
    is_walk(way.spots, cutaway, from, open, filled)
      and is_in_crawl_space(way.spots[way.spots.size - 1], cutaway)
  }
}

spec fn is_walk(spots: [Spot], cutaway: Cutaway, from: Spot, open: [Tile], filled: [Spot]) -> Bool {
  spots.first() == from
    and every k in 1..spots.size { can_step(spots[k - 1], spots[k], cutaway, open, filled) }
}

spec fn can_step(from: Spot, to: Spot, cutaway: Cutaway, open: [Tile], filled: [Spot]) -> Bool {
  are_neighbors(from, to) and open.has(cutaway.tiles[to]) and not filled.has(to)
}

// ## Checking it

// What a change would do to one entrance's way out. Only in an attic from an old version can there
// be an entrance that had none to lose.
type Outcome = kept | lost | had_none

// The change is from `before` to `after`, with the `filled` tiles built on as well.
fn outcome(before: Cutaway, after: Cutaway, nest: Size, filled: [Spot]) -> Outcome {
  if can_fly_out(after, after.entrances[nest], filled) { return :kept }

  // A new entrance has to have one.
  was = before.entrances.get(nest) else return :lost
  if can_fly_out(before, was) { :lost } else { :had_none }
}

// Whether a change would take an entrance's last way out.
pub fn is_lost(before: Cutaway, after: Cutaway, filled: [Spot] = []) -> Bool {
  any nest in 0..after.entrances.size { outcome(before, after, nest, filled) == :lost }
}

// The same, where the only change is to build on the `filled` tiles.
pub fn is_cut_by(cutaway: Cutaway, filled: [Spot]) -> Bool { is_lost(cutaway, cutaway, filled) }

// Whether the wasps have to leave these tiles unpapered. That's so if paper would cut a way out,
// and also if it would wall up an entrance that had none.
pub fn must_stay_open(cutaway: Cutaway, spots: [Spot]) -> Bool {
  any nest, entrance in cutaway.entrances {
    match outcome(cutaway, cutaway, nest, spots) {
      :kept => false
      :lost => true
      :had_none => is_walled_up(cutaway, entrance, spots)
    }
  }
}

// Whether an entrance hasn't even a way through a nest. An attic with such a one can't be opened.
pub fn is_walled_up(cutaway: Cutaway, entrance: Spot, filled: [Spot] = []) -> Bool {
  not leads_out(cutaway, entrance, open_air_and_nests, filled)
}

pub fn can_fly_out(cutaway: Cutaway, from: Spot, filled: [Spot] = []) -> Bool {
  leads_out(cutaway, from, open_air, filled)
}

// ## The search

// The way down is tried first, and that's nearly always enough.
fn leads_out(cutaway: Cutaway, from: Spot, open: [Tile], filled: [Spot]) -> Bool {
  claim result == has_way(cutaway, from, open, filled)

  var seen = Set.of([from]), waiting: List<Spot> = [from]
  proof ends_at(Way { spots: [from] }, from, cutaway, from, open, filled)
  while waiting.pop() is some(spot) {
    invariant seen.has(from)
    invariant every next in waiting { reaches(next, cutaway, from, open, filled) }
    invariant every done in seen {
      waiting.has(done) or is_explored(done, seen, cutaway, open, filled)
    }

    if is_in_crawl_space(spot, cutaway) { return true }
    for index, neighbor in grid.neighbors(spot) {
      invariant seen.has(from)
      invariant every next in waiting { reaches(next, cutaway, from, open, filled) }
      invariant every done in seen {
        done == spot or waiting.has(done) or is_explored(done, seen, cutaway, open, filled)
      }

      invariant every k in 0..index {
        if grid.neighbors(spot)[k] is some(next) and can_step(spot, next, cutaway, open, filled) {
          seen.has(next)
        }
      }

      next = neighbor else continue
      if not open.has(cutaway.tiles[next]) or seen.has(next) or filled.has(next) { continue }
      proof goes_on(spot, next, cutaway, from, open, filled)
      seen.add(next)
      waiting.push(next)
    }
  }

  prove every way: Way {
    if is_walk(way.spots, cutaway, from, open, filled) { seen.has(way.spots[way.spots.size - 1]) }
  } by {
    stays_inside(way.spots, way.spots.size - 1, seen, cutaway, from, open, filled)
  }

  false
}

// ## Why the search is right

spec fn reaches(to: Spot, cutaway: Cutaway, from: Spot, open: [Tile], filled: [Spot]) -> Bool {
  any way: Way {
    is_walk(way.spots, cutaway, from, open, filled) and way.spots.last() == to
  }
}

spec fn is_explored(
  spot: Spot,
  seen: Set<Spot>,
  cutaway: Cutaway,
  open: [Tile],
  filled: [Spot],
) -> Bool {
  not is_in_crawl_space(spot, cutaway) and every next: Spot {
    if can_step(spot, next, cutaway, open, filled) { seen.has(next) }
  }
}

proof fn goes_on(
  spot: Spot,
  next: Spot,
  cutaway: Cutaway,
  from: Spot,
  open: [Tile],
  filled: [Spot],
) {
  require reaches(spot, cutaway, from, open, filled) and can_step(spot, next, cutaway, open, filled)
  claim reaches(next, cutaway, from, open, filled)

  prove every way: Way {
    if is_walk(way.spots, cutaway, from, open, filled) and way.spots.last() == spot {
      reaches(next, cutaway, from, open, filled)
    }
  } by {
    ends_at(Way { spots: way.spots + [next] }, next, cutaway, from, open, filled)
  }
}

proof fn ends_at(way: Way, to: Spot, cutaway: Cutaway, from: Spot, open: [Tile], filled: [Spot]) {
  require is_walk(way.spots, cutaway, from, open, filled) and way.spots.last() == to
  claim reaches(to, cutaway, from, open, filled)
}

proof fn stays_inside(
  spots: [Spot],
  steps: Int,
  seen: Set<Spot>,
  cutaway: Cutaway,
  from: Spot,
  open: [Tile],
  filled: [Spot],
) {
  require is_walk(spots, cutaway, from, open, filled) and 0 <= steps < spots.size
  require seen.has(from) and every spot in seen { is_explored(spot, seen, cutaway, open, filled) }
  claim seen.has(spots[steps])

  if steps > 0 {
    stays_inside(spots, steps - 1, seen, cutaway, from, open, filled)
  }
}
