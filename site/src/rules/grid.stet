// The plane of the cutaway is a grid of tiles, each as wide as a nursery cell. x runs right, and y
// runs down.

pub const side = 128
pub const tile_count = side * side

// A tile's place, counted along the rows from the top left.
pub type Spot = Int where 0 <= it < tile_count

// `hollow` is the open space inside a nest. `wood` is a rafter, and `wall` bounds the room.
// `flyway` is air that builders leave open, since paper there would block an entrance.
pub type Tile = air | flyway | wall | wood | paper | hollow | comb
pub type Tiles = List<Tile> where it.size == tile_count

pub fn column(spot: Spot) -> Int { spot % side }
pub fn row(spot: Spot) -> Int { spot / side }

pub fn spot_at(x: Int, y: Int) -> Spot? {
  if 0 <= x < side and 0 <= y < side { y * side + x } else { none }
}

pub fn shifted(spot: Spot, right: Int, down: Int) -> Spot? {
  spot_at(column(spot) + right, row(spot) + down)
}

// Tiles that only meet at a corner don't count, since no wasp could squeeze between them.
pub fn are_neighbors(a: Spot, b: Spot) -> Bool {
  (column(a) - column(b)).abs() + (row(a) - row(b)).abs() == 1
}

pub fn neighbors(spot: Spot) -> [Spot?; 4] {
  [shifted(spot, 0, -1), shifted(spot, -1, 0), shifted(spot, 1, 0), shifted(spot, 0, 1)]
}

pub fn distance_squared(a: Spot, b: Spot) -> Int {
  (across, down) = (column(a) - column(b), row(a) - row(b))
  across * across + down * down
}

// The tiles of a rough disk.
pub fn around(center: Spot, radius: Size) -> List<Spot> {
  var spots = List<Spot>()
  for down in -radius..=radius {
    for right in -radius..=radius {
      if right * right + down * down > radius * radius + radius { continue }
      if shifted(center, right, down) is some(spot) { spots.push(spot) }
    }
  }

  spots
}
