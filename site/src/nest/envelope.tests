import ../rules/helpers { at }

// A room whose top three rows are a rafter, with an entrance at (20, 8).
fn room() -> Cutaway {
  var cutaway = Cutaway(40, 40)
  for spot in 0..3 * grid.side { cutaway.fill(spot, :wood) }
  expect cutaway.found(at(20, 8))
  cutaway
}

// Lays arcs until the tile is paper, or no more can be laid. It returns how many it laid.
fn cover(edit envelope: Envelope, edit cutaway: Cutaway, gap: Spot) -> Size {
  var rng = random.new(1), laid = 0
  for _ in 0..200 {
    if cutaway.tiles[gap] != :air { break }
    index = envelope.shell_for(0, gap, geometry.down, cutaway, edit rng) else break
    if not envelope.make_room(index, edit cutaway) { continue }
    envelope.extend(index, laid, edit cutaway)
    laid += 1
  }

  laid
}

test "shells reach a gap from the rafter, each rooted on wood or on an older one" {
  var cutaway = room(), envelope = Envelope()
  expect cover(edit envelope, edit cutaway, at(8, 13)) > 30
  expect cutaway.tiles[at(8, 13)] == :paper and envelope.shells.size >= 2
  for index, shell in envelope.shells {
    root = shell.shape.root
    expect root.y < 3 or envelope.shells[..index].any(older => older.arc_at(root) is not none)
  }
}

test "nothing is built in mid-air" {
  var cutaway = room(), envelope = Envelope()
  expect cover(edit envelope, edit cutaway, at(20, 21)) == 0
}

test "the arc at a place is the one that was laid there" {
  var cutaway = room(), envelope = Envelope()
  _ = cover(edit envelope, edit cutaway, at(8, 6))
  shape = envelope.shells[0].shape
  expect [0.5, 4.5, 40.0].map(ring => envelope.arc_at(shape.point(F32(ring), 0)))
    == [some(0), some(4), none]
}

test "paper that comes down over the entrance draws it out into a tunnel" {
  var cutaway = room(), envelope = Envelope()
  _ = cover(edit envelope, edit cutaway, at(19, 12))
  expect grid.row(cutaway.entrances[0]) > 12 and cutaway.tiles[at(20, 10)] == :hollow
}

test "a shell stops short of an entrance that can't move" {
  var cutaway = room(), envelope = Envelope()
  cutaway.fill(at(20, 12), :wood)
  _ = cover(edit envelope, edit cutaway, at(19, 9))
  expect cutaway.entrances[0] == at(20, 8) and cutaway.tiles[at(19, 9)] == :flyway
}
