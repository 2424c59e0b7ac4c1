import random
import shading { Vec2, vec2 }
import ./attics { run_for }
import ./nest/building { Building }
import ./nest/plot { Plot }
import ./play
import ./rules/cutaway { Cell, Door }
import ./rules/helpers { at }

fn story_in_draft(from: Vec2) -> Text {
  var world = World.furnished(1.7, 1)
  world.draft.blow(from, 1)
  run_for(edit world, 1)
  story(world)
}

test "it names the side that a draft is on" {
  expect story_in_draft(vec2(20, 15))
    .ends_with(" cells are cold, so the wasps are wrapping the left side.")
  expect story_in_draft(vec2(90, 15)).ends_with("wrapping the right side.")
  expect story_in_draft(vec2(56, 55)).ends_with("wrapping the bottom.")
}

test "it asks for what's missing" {
  expect report(World.empty(1.7, 1))
    == Report { story: "Draw a rafter with space under it, and wasps will come." }

  var world = World.furnished(1.7, 1)
  world.is_restocked = false
  run_for(edit world, 300, step: 1)
  expect story(world) == "The wasps have no paper. Pin up a sheet!"
}

test "it says when there's nothing left to build" {
  var world = World.furnished(1.7, 1)
  var stories = Set<Text>()
  while not world.is_finished() {
    stories.add(story(world))
    world.step(1)
  }

  expect stories.has("Every cell is warm, so the wasps can add more.")
  expect story(world).starts_with("The building is done.")
}

// ## Several nests

const right = 0

// Bare nests, with these numbers of cold cells, in a draft on one side. Those with none have one
// warm cell. The last nest's cells are built first.
fn chilled_nests(counts: [Size], side: Size) -> Building {
  var building = Building(128, 64)
  for nest in 0..counts.size {
    expect building.found(Plot { anchor: at(12 + nest * 20, 5), radius: 10 })
    building.set_chills(nest, List.filled(warmth.side_count, 0))
  }

  building.add_sheet(:red)
  building.add_wood(List.filled_by(126, x => at(x + 1, 4)))
  for nest, count in reverse counts {
    for k in 0..max(count, 1) {
      cell = Cell { nest, door: Door(at(12 + nest * 20 + k, 11)) }
      expect building.bite(0, 0) and building.lay_arc(0, :cell(cell))
    }
  }

  for nest, count in counts {
    if count == 0 { continue }
    building.set_chills(nest, List.filled_by(warmth.side_count, k => if k == side { 9 } else { 0 }))
  }

  building
}

test "it names the one nest that's cold, and that nest's side" {
  expect story(world.holding(chilled_nests([0, 1], right)))
    == "1 cell is cold in nest 2, so the wasps are wrapping the right side. New cells must wait."
}

test "it lists the nests that are cold, unless there's no paper to wrap them with" {
  var building = chilled_nests([5, 0, 1, 2], right)
  expect story(world.holding(building))
    == "8 cells are cold in nests 1, 3 and 4, so the wasps are wrapping them. New cells must wait."

  // What's left of the sheet goes into shells over the second nest, which is warm already.
  var rng = random.new(1)
  while building.bite(0, 0) {
    while building.ledger.carried.has(0) {
      gap = at(28 + rng.below(9), 4 + rng.below(3))
      if building.job_to_cover(1, gap, vec2(0, -1), edit rng) is some(job) {
        _ = building.lay_arc(0, job)
      }
    }
  }

  expect building.cold_cells().size == 8
  expect story(world.holding(building)) == "The wasps have no paper. Pin up a sheet!"
}

fn numbers_in(caption: Str) -> List<Int> {
  caption.replace(",", "").split(' ').list().filter_map(word => word.to_int())
}

test "it counts every cold cell, and names just the nests that have one, whichever those are" {
  nests = each(2, 3, 6)
  for chosen in 1..1 << nests {
    counts = List.filled_by(nests, nest => Size(((chosen >> nest) & 1) * (1 + nest % 2)))
    cold = List.filled_by(nests, nest => nest + 1).filter(number => counts[number - 1] > 0)
    caption = story(world.holding(chilled_nests(counts, 24)))
    expect numbers_in(caption) == [counts.sum()] + cold
    wrapped = if cold.size == 1 { "the left side" } else { "them" }
    expect caption.ends_with(", so the wasps are wrapping {wrapped}. New cells must wait.")
  }
}

// Here a nest is often only partly cold. Its walls are measured afresh.
test "it names the cold nests through a muddle of rafters, sheets and drafts" {
  set_time_limit(3m)
  var most_named = 0
  play.play_muddle(1, attic => {
    (cutaway, nests) = (attic.building.cutaway, attic.building.nests)
    counts = List.filled_by(nests.size, nest => {
      walls = warmth.measure_walls(cutaway, nest, nests[nest].chills)
      cutaway.cells.count(cell => cell.nest == nest and warmth.is_cold(cell, walls))
    })

    named = List
      .filled_by(nests.size, nest => nest + 1)
      .filter(number => nests.size > 1 and counts[number - 1] > 0)
    expect numbers_in(story(attic)) == [counts.sum()].filter(total => total > 0) + named
    most_named = max(most_named, named.size)
  })

  expect most_named >= 2
}
