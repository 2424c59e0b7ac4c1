// Children do things in any order. Whatever they do, the rules hold and the wasps don't get stuck.
import random { Rng }
import shading { Vec2, vec2 }
import ./art/sheets
import ./life/pinboard
import ./nest/geometry { spot_under }
import ./rules/grid { Spot }
import ./rules/paper { Dye }
import ./world { World }

type Move =
  | rafter(from: (u8, u8), to: (u8, u8))
  | sheet(Dye, (u8, u8))
  | recolor(Dye, u8)
  | draft((u8, u8))
  | calm

// It's a little larger than the room, since a drag can leave the picture.
fn place(at: (u8, u8), world: World) -> Vec2 {
  (vec2(F32(at.0), F32(at.1)) / 255 * 1.1 - 0.05) * world.size
}

fn play(edit world: World, move: Move) {
  match move {
    :rafter(from, to) => {
      if world.sketch_rafter(place(from, world), place(to, world)) is some(beam) {
        world.add_rafter(beam)
      }
    }
    :sheet(dye, at) => _ = world.offer_sheet(dye, place(at, world))
    :recolor(dye, which) => tap_sheet(edit world, dye, which)
    :draft(at) => world.draft.blow(place(at, world), 1)
    :calm => world.draft.stop()
  }
}

// A tap by the pin may find another sheet that's over it, or none.
fn tap_sheet(edit world: World, dye: Dye, which: u8) {
  pinned = world.board.get(world.board.size - 1 - which % 4) else return
  at = pinned.at + pinboard.pin
  sheet = sheets.shown_at(world, at, true) else return
  _ = world.recolor_sheet(sheet, dye)
  expect world.building.ledger.sheets[sheets.shown_at(world, at, true) else panic("gone")].dye
    == dye
}

// A plain flood, which shares nothing with the signs that the proof rests on.
pub fn reachable(from: Spot, is_open: fn(Spot) -> Bool) -> Set<Int> {
  var seen = Set.of([Int(from)]), waiting: List<Int> = [from]
  while waiting.pop() is some(spot) {
    for next in [spot - 1, spot + 1, spot - grid.side, spot + grid.side] {
      if seen.has(next) or not is_open(Spot.of(next) else continue) { continue }
      seen.add(next)
      waiting.push(next)
    }
  }

  seen
}

pub fn expect_open_passages(world: World) {
  cutaway = world.building.cutaway
  for nest, entrance in cutaway.entrances {
    inside = reachable(entrance, spot => cutaway.tiles[spot] == :hollow)
    expect cutaway.cells.all(cell => cell.nest != nest or inside.has(cell.door))

    // Nor is the entrance walled up in a pocket. Wasps can fly in front of a rafter.
    outside = reachable(entrance, spot => cutaway.tiles[spot] is :air | :flyway | :wood)
    expect outside.has((cutaway.floor - 1) * grid.side + 1)
  }
}

// A wasp that works on a cell has gone in by the entrance, and one that's in keeps to its own
// nest's passage, give or take a corner.
fn expect_wasps_in_passages(world: World) {
  for wasp in world.swarm.wasps {
    if wasp.errand is :laying(path) { expect wasp.body.is_inside == (path.job is :cell(_)) }
    if not wasp.body.is_inside { continue }
    expect grid.around(spot_under(wasp.body.at), 2)
      .any(spot => world.building.cutaway.signs[spot]?.nest == wasp.nest)
  }
}

fn pass_second(edit world: World) {
  world.step(1)
  expect_wasps_in_passages(world)
}

// `before` is the same world at some earlier time.
fn expect_true_arcs(world: World, before: World) {
  (ledger, shells) = (world.building.ledger, world.building.envelope.shells)
  placed = shells.flat_map(shell => shell.arcs) + world.building.cell_arcs.flat_map(arcs => arcs)
  expect placed.sorted() == List.filled_by(ledger.arcs.size, k => k)
  expect ledger.arcs.starts_with(before.building.ledger.arcs)

  // The picture and the lens find an arc's time and its sheet's place by the same numbers.
  expect world.laid_at.size == ledger.arcs.size and world.laid_at.starts_with(before.laid_at)
  expect world.board.size == ledger.sheets.size and world.board.starts_with(before.board)

  // No shell hangs in mid-air.
  for index in before.building.envelope.shells.size..shells.size {
    root = shells[index].shape.root
    expect world.building.cutaway.tiles[spot_under(root)] == :wood
      or shells[..index].any(older => older.shape.ring_at(root) <= older.rings() + 0.5)
  }
}

// This asks nothing of the measured walls: the room's air only gets near a cell at its entrance.
pub fn expect_covered_cells(world: World) {
  cutaway = world.building.cutaway
  corner = Spot((cutaway.floor - 1) * grid.side + 1)
  outside = reachable(corner, spot => cutaway.tiles[spot] == :air)
  for cell in cutaway.cells {
    expect grid.around(cell.mouth(), 5).all(spot => {
      not outside.has(spot) or grid.distance_squared(spot, cutaway.entrances[cell.nest]) <= 25
    })
  }
}

fn has_cold_cell(world: World) -> Bool {
  world.building.cutaway.cells.any(cell => world.building.is_cold(cell))
}

// `look` sees the world after each move, and once more when it has been left to finish.
fn play_through(aspect: F32, is_furnished: Bool, moves: [Move], look: fn(World)) {
  var world = if is_furnished { World.furnished(aspect, 1) } else { World.empty(aspect, 1) }
  for move in moves {
    before = copy world
    play(edit world, move)
    for _ in 0..12 { pass_second(edit world) }
    expect_true_arcs(world, before)
    expect_open_passages(world)
    look(world)
  }

  left_alone = copy world

  // However they've been hemmed in, cold cells get covered in the end.
  for _ in 0..900 {
    if not has_cold_cell(world) { break }
    pass_second(edit world)
  }

  expect not has_cold_cell(world)

  // And the building comes to an end, if it ever began.
  world.draft.stop()
  for _ in 0..2500 {
    if world.is_finished() or world.building.nests.is_empty() { break }
    pass_second(edit world)
  }

  expect world.is_finished() or world.building.nests.is_empty()
  expect_true_arcs(world, left_alone)
  expect_covered_cells(world)
  expect_open_passages(world)
  look(world)
}

fn random_move(edit rng: Rng) -> Move {
  from = (u8(rng.below(256)), u8(rng.below(256)))
  to = (u8(rng.below(256)), u8(rng.below(256)))
  match rng.below(7) {
    0 | 1 | 2 => :rafter(from, to)
    3 => :sheet(:red, from)
    4 | 5 => :draft(from)
    else => :calm
  }
}

pub fn play_muddle(seed: Int, look: fn(World)) {
  var rng = random.new(seed), moves = List<Move>()
  for _ in 0..rng.between(3, 25) { moves.push(random_move(edit rng)) }
  play_through(if seed % 3 == 0 { 0.6 } else { 1.8 }, seed % 2 == 0, moves, look)
}

// The last three seeds once walled up a porch against the floor, walled one up against another
// nest, and left cells cold for good beside an entrance that couldn't move.
test "the rules hold through a muddle of rafters, sheets and drafts" {
  set_time_limit(3m)
  play_muddle(each(0, 1, 2, 3, 4, 5, 11, 126, 157), _ => {})
}

// Refusing an attic that the wasps really built would lose a class its lesson.
pub fn expect_to_open(world: World) {
  opened = world.kept().opened() else panic("an attic was refused")
  expect opened.building == world.building and opened.swarm.wasps == world.swarm.wasps
}

test "an attic can be kept and opened at any point in a muddle" {
  set_time_limit(3m)
  play_muddle(each(0, 1, 2, 3, 4, 5, 11, 126, 157), expect_to_open)
}

test "the rules hold, and the attic can be kept, when sheets change color all through a muddle" {
  set_time_limit(3m)
  var rng = random.new(each(0, 1, 2)), moves = List<Move>()
  for _ in 0..10 {
    moves.push(random_move(edit rng))
    moves.push(:recolor(Dye.all[rng.below(Dye.all.size)], u8(rng.below(256))))
  }

  var changed = 0
  play_through(1.8, true, moves, world => {
    expect_to_open(world)
    changed = world.building.ledger.sheets.count(sheet => sheet.is_replaced and sheet.bitten > 0)
  })

  expect changed >= 3
}
