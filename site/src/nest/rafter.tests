import ../rules/helpers { at }

const room: Vec2 = vec2(100, 60)

test "a stroke is kept whole in the open, and is cut short by the room's edge" {
  cutaway = Cutaway(100, 60)
  expect fitted(vec2(10, 10), vec2(40, 20), room, cutaway)
    == Rafter { from: vec2(10, 10), to: vec2(40, 20) }
  expect fitted(vec2(80, 10), vec2(140, 10), room, cutaway)?.to.x.is_near(100, 0.6) == true
}

test "a tap is too short to be a rafter" {
  expect fitted(vec2(10, 10), vec2(each(10, 12), 10), room, Cutaway(100, 60)) is none
}

test "a stroke across a nest or its porch keeps its longer side" {
  var cutaway = Cutaway(100, 60)
  expect cutaway.found(at(30, 20))
  cutaway.fill(at(30, 10), :paper)
  y = F32(each(10, 22))
  beam = fitted(vec2(10, y), vec2(70, y), room, cutaway) else panic("no rafter")
  expect 32 < beam.from.x < 36 and beam.to.x == 70
}

test "a rafter's line drops by its slope, unless it's too steep or has no length" {
  from = vec2(10, 10)
  expect Rafter { from, to: from + vec2(20, 10) * F32(each(1, -1)) }.drop_over(4) == 2
  expect Rafter { from, to: from + each(vec2(10, 12), vec2(0, 12), vec2(0, 0)) }.drop_over(4)
    is none
}
