import test_tabs { BoundingBox, css, wait }
import ./attics { run_for }
import ./world { first_seed }
import ./life/room
import ./nest/geometry { center_of }
import ./nest/rafter { Rafter }
import ./play
import ./visits { Visit, frame_time }

const tags = css(".tag")

fn middle_of(box: BoundingBox, visit: Visit) -> Vec2 {
  visit.place_at(box.x + box.width / 2.0, box.y + box.height / 2.0)
}

// Each is on the rafter, just over the place where its nest hangs.
fn expect_two_tags(visit: Visit) {
  expect visit.tab.texts(tags) == ["1", "2"]
  for nest, box in visit.tab.bounding_boxes(tags) {
    anchor = center_of(visit.twin.building.nests[nest].plot.anchor)
    expect (middle_of(box, visit) - anchor).length() < 4 and 18.0 <= box.width <= 30.0
  }
}

test "two nests are tagged, and the caption says which is cold" with test_tabs {
  set_time_limit(10m)
  var visit = Visit(first_seed)
  tab = visit.tab
  tab.click("Pause")
  wait(frame_time)
  expect tab.count(tags) == 0

  visit.found_nest(visit.place_at(920.0, 215.0), visit.place_at(1275.0, 215.0))
  expect_two_tags(visit)
  tab.click("Draft")
  visit.skip_ahead(10, draft_at: visit.place_at(320.0, 250.0))
  cold = visit.twin.building.cold_cells().size
  expect visit.twin.building.cell_count(1) == 0 and cold > 1
  expect tab.is_visible(
    "{cold} cells are cold in nest 1, so the wasps are wrapping the left side. New cells must wait."
  )

  tally = tab.texts(css(".tally"))
  tab.click("Lens")
  visit.turn(800, 1280)
  wait(1s)
  expect_two_tags(visit)
  visit.turn(1280, 800)
  wait(1s)
  expect tab.texts(css(".tally")) == tally

  // The wasps go on just as they do in the twin, whose window was never turned.
  visit.skip_ahead(20)

  visit.start_again()
  wait(frame_time)
  expect tab.count(tags) == 0
}

test "a tag stops no tap, stroke, draft or lens, and doesn't hide what the lens shows"
    with test_tabs {
  set_time_limit(10m)
  var visit = Visit(first_seed)
  tab = visit.tab
  tab.click("Pause")
  visit.found_nest(vec2(92, 19), vec2(104, 19))
  on_tag = middle_of(tab.bounding_boxes(tags)[1], visit)

  // A pointer that hit the tag, and not the picture, would fail the test.
  visit.drag(visit.pixel_near(on_tag), visit.pixel_near(on_tag + vec2(12, -8)))
  visit.pin_sheet(:violet, on_tag)
  tab.click("Draft")
  visit.point_at(on_tag)
  visit.draw()
  sheet = visit.twin.board.last() else panic("no sheet")
  expect visits.dye_of(visit.color_at(sheet.at + vec2(-3, 3))) == :violet
  expect visits.is_wood(visit.color_at(on_tag + vec2(9, -6)))
  expect visits.dye_of(visit.color_at(on_tag)) == :white

  tab.focus(css("canvas"))
  tab.press("escape")
  expect not tab.bounding_box(css(".keys")).overlaps(tab.bounding_boxes(tags)[0])

  tab.click("Lens")
  for (at, shown) in [(on_tag, "1"), (vec2(57, 11), "2"), (vec2(57, 30), "1 2")] {
    visit.point_at(at)
    wait(frame_time)
    expect tab.texts(tags).join(" ") == shown
  }
}

// A tile is about 16 pixels on a projector, 6 on a phone, and under 3 on one that has been turned.
fn expect_fair_labels(world: World) {
  (cutaway, nests) = (world.building.cutaway, world.building.nests)
  var precious = cutaway.cells.flat_map(cell => [cell.top(), cell.mouth()]).map(center_of)
  for index in 0..cutaway.cells.size { precious.append(cutaway.passage_to(index).map(center_of)) }
  for entrance in cutaway.entrances { precious.push(center_of(entrance) + vec2(0, 3)) }

  look = Look { is_cut_open: true, shows_passage: true }
  for scale in [F32(16), 6, 4, 2.4] {
    shown = labels(world, look, Vec2.zero(), scale)
    expect shown.map(label => label.number)
      == List.filled_by(if nests.size > 1 { nests.size } else { 0 }, nest => nest + 1)
    for nest, label in shown {
      (half, middle) = (label.width / scale / 2, (label.corner + label.width / 2) / scale)
      expect label.width >= 18 and room.outside(middle, world.size) <= -half
      expect precious.all(at => max((at - middle).x.abs(), (at - middle).y.abs()) > half + 0.5)

      // It's near where its own nest hangs, and nearer that than any other.
      distances = nests.map(home => (center_of(home.plot.anchor) - middle).length())
      expect distances[nest] < 3 + half * 3 and distances[nest] == distances.min()
    }
  }
}

test "every nest's tag is by it, in the room, and clear of the cells, through a muddle" {
  set_time_limit(3m)
  play.play_muddle(each(0, 1, 2, 3, 5, 126), expect_fair_labels)
}

test "a tag moves aside if its rafter is at the very top, or is under another nest's entrance" {
  var attic = World.empty(0.5, 1)
  expect attic.add_rafter(Rafter { from: vec2(10, 0.1), to: vec2(14, 0.1) })
  run_for(edit attic, 200, step: 1)
  porch = center_of(attic.building.cutaway.entrances[0]) + vec2(0, 7)
  expect attic.add_rafter(Rafter { from: porch - vec2(2, 0), to: porch + vec2(2, 0) })
  expect_fair_labels(attic)
}
