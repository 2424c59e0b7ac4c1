import ../rules/helpers { at }

fn plot_under(from: Vec2, to: Vec2, taken: [Plot] = []) -> Plot? {
  var cutaway = Cutaway(120, 70)
  beam = Rafter { from, to }
  for spot in beam.spots() { cutaway.fill(spot, :wood) }
  best_under(beam, cutaway, taken)
}

test "a nest hangs from the middle of a rafter, or from the foot of a post" {
  expect plot_under(vec2(40.5, 5.5), vec2(80.5, 5.5)) == Plot { anchor: at(60, 7), radius: 27 }
  expect plot_under(vec2(60.5, 0), vec2(60.5, 8.5)) == Plot { anchor: at(60, 10), radius: 27 }
}

test "a lower rafter has a smaller nest, or none" {
  expect plot_under(vec2(40.5, 40.5), vec2(80.5, 40.5))?.radius == 13
  expect plot_under(vec2(40.5, 50.5), vec2(80.5, 50.5)) is none
}

test "a second nest keeps out of the space that the first will need" {
  first = Plot { anchor: at(60, 7), radius: 27 }
  second = plot_under(vec2(0.5, 5.5), vec2(120.5, 5.5), [first]) else panic("no plot")
  expect 14 <= second.radius <= 17 and (second.center() - first.center()).length() > 41
}

test "a nest doesn't move to the end of a sloping rafter for a little more space" {
  found = plot_under(vec2(40.5, 22.5), vec2(80.5, 14.5)) else panic("no plot")
  expect (found.center().x - 60.5).abs() < 5
}
