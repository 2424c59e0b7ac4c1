// The way from an entrance out to the room, which ends in the crawl space over the floor.
import ./cutaway { Cutaway }
import ./grid { Spot, Tile, are_neighbors }
import ./warmth

// A wasp can fly in front of a rafter, but not through a nest.
pub const open_air: List<Tile> = [:air, :flyway, :wood]

// Every entrance has a way out, unless it had none before, as in an attic from an old version.
pub spec fn are_kept(before: Cutaway, after: Cutaway) -> Bool {
  every nest, entrance in after.entrances {
    has_way(after, entrance, open_air, [])
      or (before.entrances.get(nest) is some(was) and not has_way(before, was, open_air, []))
  }
}

// Whether there's a way over `open` kinds of tile that goes round the `filled` tiles.
pub spec fn has_way(cutaway: Cutaway, from: Spot, open: [Tile], filled: [Spot]) -> Bool {
  any way: List<Spot> {
    way.first() == from
      and is_walk(way, cutaway, open, filled)
      and warmth.is_in_crawl_space(way[way.size - 1], cutaway)
  }
}

spec fn is_walk(way: [Spot], cutaway: Cutaway, open: [Tile], filled: [Spot]) -> Bool {
  every k in 1..way.size {
    are_neighbors(way[k - 1], way[k]) and open.has(cutaway.tiles[way[k]]) and not filled.has(way[k])
  }
}
