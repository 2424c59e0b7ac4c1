// The shells' shader draws paper as the far wall wherever the map says that it's hollow. The map is
// quick to work out without a GPU, so here it's read in many more nests than the page's tests see.
import ../nest/geometry { spot_under }
import ../play

// The shader cuts at 0.5, and tears that edge by up to 0.11 either way.
const surely_cut: F32 = 0.62

// The blobs that make the hollow, by the tile that each is on.
fn hollow_blobs(world: World) -> Map<Spot, Blob> {
  Map.of(
    blobs_of(world, true).filter(blob => blob.amounts.r > 0),
    blob => (spot_under(blob.at), blob),
  )
}

fn looks_open(at: Vec2, world: World, blobs: Map<Spot, Blob>) -> Bool {
  var hollow: F32 = 0
  for spot in grid.around(spot_under(at), 3) { hollow += blobs.get(spot)?.amounts_at(at).r else 0 }
  hollow > surely_cut or world.building.envelope.arc_at(at) is none
}

// A child's finger goes in from the porch, and mustn't cross even a sliver of the near wall.
fn expect_open_look(world: World) {
  (cutaway, blobs) = (world.building.cutaway, hollow_blobs(world))
  for nest, entrance in cutaway.entrances {
    porch = [Spot(entrance + 2 * grid.side), Spot(entrance + grid.side), entrance]
    var seen = Set.of([porch[0]]), waiting: List<Spot> = [porch[0]]
    while waiting.pop() is some(spot) {
      for neighbor in grid.neighbors(spot) {
        next = neighbor else continue
        if seen.has(next) or not (cutaway.tiles[next] == :hollow or porch.has(next)) { continue }
        (from, to) = (center_of(spot), center_of(next))
        if every k in 1..=4 { looks_open(from.mix(to, F32(k) / 4), world, blobs) } {
          seen.add(next)
          waiting.push(next)
        }
      }
    }

    expect cutaway.cells.all(cell => cell.nest != nest or seen.has(cell.door))
  }
}

// Seeds 3 and 22 once had a lip of paper drawn across an entrance.
test "the passage looks open in every nest, through a muddle of rafters, sheets and drafts" {
  set_time_limit(3m)
  play.play_muddle(each(2, 3, 4, 22, 38), expect_open_look)
}
