// The room keeps its shape when the window doesn't, and a child has to see where it ends.
import shading { vec2 }
import test_tabs { TestColor }
import ./app { first_seed }
import ./visits { Visit, is_wall }

with test_tabs

// It's one flat mauve, so a board, a beam or a ray of light would show as another color.
fn is_surround(color: TestColor) -> Bool { (color.r, color.g, color.b) == (102, 86, 99) }

test "a tablet that's turned on its side shows the whole room, with the surround at both sides" {
  set_time_limit(10m)
  var visit = Visit(first_seed, width: 768, height: 1024)
  visit.turn(1024, 768)
  visit.draw()
  for x in [14.0, 144.0, 880.0, 1010.0] {
    expect is_surround(visit.color_at(visit.place_at(x, 300.0)))
  }

  size = visit.twin.size
  for corner in [vec2(0.5, 0.5), vec2(size.x - 0.5, 0.5), vec2(0.5, size.y - 0.5), size - 0.5] {
    expect is_wall(visit.color_at(corner))
  }
}
