import ../rules/helpers { at }

// A shaft from (10, 10) down to an entrance at (10, 20).
fn shaft() -> Cutaway {
  var cutaway = Cutaway(40, 60)
  expect cutaway.found(at(10, 20))
  expect cutaway.tunnel(0, List.filled_by(10, k => at(10, 10 + k)), at(10, 20))
  cutaway
}

test "a wasp on its way out goes right to the entrance, even if that has moved since it set off" {
  var cutaway = shaft(), body = Body { at: center_of(at(10, 10)), is_inside: true }
  body.plan_route(cutaway, 0, none)
  expect cutaway.tunnel(0, List.filled_by(6, k => at(10, 20 + k)), at(10, 26))
  for _ in 0..200 {
    _ = body.travel(vec2(30, 5), cutaway, 0, 0.05)
    if body.is_inside { expect body.at.x == 10.5 }
  }

  expect not body.is_inside and (body.at - vec2(30, 5)).length() < 0.5
}

test "a wasp that's staying in doesn't go back to the entrance" {
  var body = Body { at: center_of(at(10, 14)), is_inside: true }
  body.plan_route(shaft(), 0, center_of(at(10, 11)))
  expect body.route.all(spot => grid.row(spot) <= 14) and body.route.last() == at(10, 11)
}

test "a wasp on its way in goes by the entrance, even if that has moved since it set off" {
  var cutaway = shaft(), body = Body { at: vec2(30, 20) }
  body.plan_route(cutaway, 0, center_of(at(10, 11)))
  expect cutaway.tunnel(0, List.filled_by(6, k => at(10, 20 + k)), at(10, 26))
  while not body.is_inside { _ = body.travel(center_of(at(10, 11)), cutaway, 0, 0.05) }
  expect (body.at - center_of(at(10, 26))).length() < 2.5
}

test "a wasp only passes in or out at the entrance, whenever and however far that moves" {
  (is_leaving, when, growth) = (each(true, false), each(0..30), each(1, 3, 8))
  (inside, outside) = (center_of(at(10, 11)), each(vec2(30, 5), vec2(3, 50)))
  var cutaway = shaft()
  var body = Body { at: if is_leaving { inside } else { outside }, is_inside: is_leaving }
  body.plan_route(cutaway, 0, if is_leaving { none } else { some(inside) })
  for tick in 0..200 {
    if tick == when {
      expect cutaway.tunnel(0, List.filled_by(growth, k => at(10, 20 + k)), at(10, 20 + growth))
    }

    was_inside = body.is_inside
    if body.travel(if is_leaving { outside } else { inside }, cutaway, 0, 0.05) { break }
    if body.is_inside != was_inside {
      expect (body.at - center_of(cutaway.entrances[0])).length() < 2.5
    }
  }

  expect body.is_inside != is_leaving
}
