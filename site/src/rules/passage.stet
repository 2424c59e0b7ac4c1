// The passages inside the nests, from each entrance to its cells. Each tile that can be reached
// from an entrance has a signpost, which points one step back toward it.
import ./grid { Spot, Tiles, are_neighbors, tile_count }

pub data Sign { nest: Size, steps: Size, back: Spot }
pub type Signs = List<Sign?> where it.size == tile_count

// A true sign is at its nest's entrance, or is in the hollow and next to one that's a step nearer.
pub spec fn are_true(signs: Signs, tiles: Tiles, entrances: [Spot]) -> Bool {
  every spot in 0..tile_count {
    if signs[spot] is some(sign) {
      sign.nest < entrances.size
        and if sign.steps == 0 {
          spot == entrances[sign.nest]
        } else {
          tiles[spot] == :hollow
            and are_neighbors(spot, sign.back)
            and signs[sign.back] is some(nearer)
            and nearer.nest == sign.nest
            and nearer.steps == sign.steps - 1
        }
    }
  }
}

// Floods the hollows from all the entrances at once.
pub fn post_signs(tiles: Tiles, entrances: [Spot]) -> Signs {
  claim are_true(result, tiles, entrances)

  var signs: Signs = List.filled(tile_count, none), queue = Deque<Spot>()
  for nest, entrance in entrances {
    invariant are_true(signs, tiles, entrances)

    if signs[entrance] is not none { continue }
    signs[entrance] = Sign { nest, steps: 0, back: entrance }
    queue.push_back(entrance)
  }

  while queue.pop_front() is some(spot) {
    sign = signs[spot] else panic("a queued tile has no sign")
    for neighbor in grid.neighbors(spot) {
      invariant are_true(signs, tiles, entrances) and signs[spot] == sign

      next = neighbor else continue
      if tiles[next] != :hollow or signs[next] is not none { continue }
      signs[next] = Sign { nest: sign.nest, steps: sign.steps + 1, back: spot }
      queue.push_back(next)
    }
  }

  signs
}
