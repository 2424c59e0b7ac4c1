// A tap has to find just the paper that the shader draws.
import test_tabs { wait }
import ../attics { empty_attic, run_for, run_until }
import ../keeping/helpers { choose_file, show_shelf }
import ../keeping/packing
import ../nest/rafter { Rafter }
import ../rules/paper { Dye }
import ../visits { Visit, dye_of, frame_time }
import ../world { first_seed }

fn dye_shown(world: World, at: Vec2, is_cut_open: Bool = true) -> Dye? {
  world.building.ledger.sheets[try shown_at(world, at, is_cut_open)].dye
}

fn bare_room() -> World {
  var world = empty_attic(1)
  world.is_restocked = false
  world
}

test "a new sheet is found as large as it's drawn, until it has settled" {
  var world = bare_room()
  expect world.offer_sheet(:red, vec2(30, 30))
  expect dye_shown(world, vec2(34.6, 30)) == :red and dye_shown(world, vec2(35.4, 30)) is none
  world.step(2)
  expect dye_shown(world, vec2(33.7, 30)) == :red and dye_shown(world, vec2(34.2, 30)) is none
}

test "a change of color leaves a sheet just as it was drawn, even in mid-swing" {
  var world = bare_room()
  expect world.offer_sheet(:red, vec2(30, 30)) and world.offer_sheet(:green, vec2(30, 38))
  world.step(each(0, 0.1, 5))
  before = as_drawn(back_to_front(world)[0], world.time)
  expect world.recolor_sheet(0, :blue) and world.recolor_sheet(2, :white)
  after = back_to_front(world)
  expect after.map(sheet => Int(sheet.number)) == [3, 1]
  expect as_drawn(after[0], world.time) == DrawnSheet { ..before, color: dyes.color_of(:white) }
}

test "the sheet below is found through a bite in the one on top, and bare wall has none" {
  var world = bare_room()
  expect world.offer_sheet(:red, vec2(90, 48))

  // The wasps will go to the newer one first.
  world.step(50)
  expect world.offer_sheet(:green, vec2(90, 40.4))
  world.step(2)
  overlap = vec2(90, 44.8)
  expect dye_shown(world, overlap) == :green

  world.add_rafter(Rafter { from: vec2(20, 10), to: vec2(60, 10) })
  run_until(edit world, it => it.building.ledger.sheets[1].bitten >= 70)
  expect dye_shown(world, overlap) == :red
  run_for(edit world, 300, step: 1)
  expect world.board.all(pinned => dye_shown(world, pinned.at + pinboard.pin) is none)
}

// A nest has been founded behind two sheets that overlap and are bitten, and a third is swinging.
fn awkward_wall() -> World {
  var world = bare_room()
  expect world.offer_sheet(:red, vec2(59, 17)) and world.offer_sheet(:red, vec2(59, 24.6))
  expect world.add_rafter(Rafter { from: vec2(100, 10), to: vec2(104, 10) })
  run_until(edit world, it => it.laid_at.size >= 40)
  expect world.add_rafter(Rafter { from: vec2(55, 10), to: vec2(59, 10) })
  expect world.recolor_sheet(1, :green) and world.recolor_sheet(0, :teal)
  expect world.offer_sheet(:violet, vec2(75, 22))
  world.step(0.05)
  world
}

test "a tap and the lens disagree about a swinging sheet, until it has settled" {
  var world = bare_room()
  expect world.offer_sheet(:red, vec2(30, 30))
  (inside, beside) = (vec2(33.7, 30), vec2(34.6, 30))
  expect shown_at(world, beside, true) == 0 and not is_behind_sheet(world, beside, true)
  world.step(2)
  expect shown_at(world, beside, true) is none and not is_behind_sheet(world, beside, true)
  expect shown_at(world, inside, true) == 0 and is_behind_sheet(world, inside, true)
}

test "they also disagree about a sheet over a porch, which only a tap finds to be cut away" {
  world = awkward_wall()
  porch = geometry.center_of(world.building.cutaway.entrances[1]) + vec2(0, 1)
  is_cut_open = each(true, false)
  expect shown_at(world, porch, is_cut_open) is none and is_behind_sheet(world, porch, is_cut_open)
}

test "a sheet is found wherever the picture has its paper, and nowhere else" with test_tabs {
  set_time_limit(10m)
  visit = Visit { ..Visit(first_seed), twin: awkward_wall() }
  (tab, world) = (visit.tab, visit.twin)
  show_shelf(tab)
  choose_file(tab, "wall", packing.pack(world.kept()))
  tab.click("Open it")
  tab.click("Paper")
  wait(frame_time)

  places = List
    .filled_by(34 * 20, k => vec2(50 + F32(k % 34), 11 + F32(k / 34)))
    .filter(at => visit.is_clear_of_wasps(at))
    .filter(at => world.board.all(pinned => (pinned.at + pinboard.pin - at).length() > 1))
  var cut_away = List<Size>()
  for is_cut_open in [true, false] {
    visit.draw()
    var seen = List<Dye?>(), hidden = 0
    for at in places {
      // A pixel on an edge is a blend.
      dye = dye_shown(world, at, is_cut_open)
      if any k in 0..6 {
        dye_shown(world, at + direction(F32(k)) * 0.25, is_cut_open) != dye
      } {
        continue
      }

      drawn = dye_of(visit.color_at(at))
      expect (at, if drawn is some(:green | :teal | :violet) { drawn } else { none }) == (at, dye)
      seen.push(dye)
      if dye is none and world.sheets().any(it => as_drawn(it, world.time).has_paper_at(at)) {
        hidden += 1
      }
    }

    expect [Dye.green, Dye.teal, Dye.violet].all(dye => seen.has(dye))
    cut_away.push(hidden)
    tab.click("Cut the nest open")
  }

  expect cut_away[0] > cut_away[1] > 0
}
