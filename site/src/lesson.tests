// The lesson in README.md has to work just as it's written.
import shading { vec2 }
import test_tabs { wait }
import ./attics { draw_by_pixels, empty_attic, run_for, usual_picture }
import ./keeping/helpers { latest_attic, names_in, open_by, shelve, show_shelf }
import ./nest/geometry { center_of }
import ./rules/paper { Dye }
import ./visits { Visit, frame_time, tally_shown }
import ./world { World, first_seed }

fn expect_striped_and_lopsided(world: World) {
  building = world.building
  expect building.nests.size == 1
  arcs = building.envelope.shells.flat_map(shell => shell.arcs)
  dyes = arcs.map(arc => building.ledger.arcs[arc].dye)
  for offered in [Dye.red, Dye.blue] { expect dyes.count(dye => dye == offered) > 50 }

  // The paper reaches at least half as far again on the draft's side.
  middle = center_of(building.nests[0].plot.anchor).x
  var (left, right) = (F32(0), F32(0))
  for spot, tile in building.cutaway.tiles {
    if tile != :paper { continue }
    (left, right) = (max(left, middle - center_of(spot).x), max(right, center_of(spot).x - middle))
  }

  expect right > left * 1.5
}

test "the lesson goes from starting again to a striped, lopsided nest on the shelf" with test_tabs {
  set_time_limit(10m)
  visit = Visit(first_seed)
  tab = visit.tab
  visit.start_again()
  visit.drag((420.0, 60.0), (860.0, 60.0))
  wait(1s)
  expect tally_shown(tab).ends_with(" · 20 wasps")

  visit.tap_with("Red paper", 200.0, 600.0)
  visit.tap_with("Blue paper", 1080.0, 600.0)
  tab.click("Fast forward")
  wait(20s)

  tab.click("Draft")
  visit.finger_down(1, visit.place_at(960.0, 200.0))
  wait(30s)
  tab.finger_up()

  show_shelf(tab)
  shelve(tab, "Class 2B")
  wait(frame_time)
  expect names_in(tab) == ["Class 2B"]
  open_by(tab, "Open Class 2B")
  expect_striped_and_lopsided(latest_attic(tab))
}

// Starting again picks a seed at random. Fast forward makes each second four.
test "it does so whatever the seed" {
  set_time_limit(3m)
  var world = empty_attic(each(0..12))
  expect draw_by_pixels(edit world, vec2(420, 60), vec2(860, 60))
  run_for(edit world, 2)
  expect world.offer_sheet(:red, usual_picture.place_at(200.0, 600.0, world))
  expect world.offer_sheet(:blue, usual_picture.place_at(1080.0, 600.0, world))
  run_for(edit world, 80)
  world.draft.blow(usual_picture.place_at(960.0, 200.0, world), 1)
  run_for(edit world, 120)
  expect_striped_and_lopsided(world)
}
