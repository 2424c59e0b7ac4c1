import shading { Vec2, vec2 }

fn story_in_draft(from: Vec2) -> Text {
  var world = World.furnished(1.7, 1)
  world.draft.blow(from, 1)
  for _ in 0..4 { world.step(0.25) }
  story(world)
}

test "it names the side that a draft is on" {
  expect story_in_draft(vec2(20, 15))
    .ends_with(" cells are cold, so the wasps are wrapping the left side.")
  expect story_in_draft(vec2(90, 15)).ends_with("wrapping the right side.")
  expect story_in_draft(vec2(56, 55)).ends_with("wrapping the bottom.")
}

test "it asks for what's missing" {
  expect report(World.empty(1.7, 1))
    == Report { story: "Draw a rafter with space under it, and wasps will come." }

  var world = World.furnished(1.7, 1)
  world.is_restocked = false
  for _ in 0..300 { world.step(1) }
  expect story(world) == "The wasps have no paper. Pin up a sheet!"
}

test "it says when there's nothing left to build" {
  var world = World.furnished(1.7, 1)
  var stories = Set<Text>()
  while not world.is_finished() {
    stories.add(story(world))
    world.step(1)
  }

  expect stories.has("Every cell is warm, so the wasps can add more.")
  expect story(world).starts_with("The building is done.")
}
