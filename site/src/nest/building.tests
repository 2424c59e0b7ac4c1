import random
import shading { vec2 }
import ../rules/helpers { at, cell_at }
import ./foreman
import ./shell { Shape }

const right = 0
const left = 24

// One cell with no paper around it. Its hollow runs from (27, 10) to (33, 10).
fn bare_nest() -> Building {
  var building = Building(70, 60)
  building.add_sheet(:red)
  expect building.found(Plot { anchor: at(30, 5), radius: 10 }) and building.bite(0, 0)
  expect building.cutaway.entrances == [at(30, 14)] and building.lay_arc(0, :cell(cell_at(30, 11)))
  building
}

fn Building.gap_on(self, side: Size) -> Spot? { @nests[0].walls[side].gap }

test "a rafter against a bare wall shelters it at once" {
  var building = bare_nest()
  expect building.gap_on(right) == at(34, 10) and building.is_cold(cell_at(30, 11))
  building.add_wood([at(34, 10)])
  expect building.gap_on(right) is none and building.gap_on(left) == at(26, 10)

  building.add_wood(grid.around(at(30, 10), 6).filter(spot => grid.row(spot) < 14))
  building.add_wood([at(28, 14), at(32, 14)])
  expect not building.is_cold(cell_at(30, 11))
}

test "a wall wants no paper on the porch of a nest that has just been founded" {
  var building = bare_nest()
  expect building.found(Plot { anchor: at(36, 1), radius: 10 })
  expect building.gap_on(right) is none and building.gap_on(left) == at(26, 10)
}

// A nest under a beam, with some cells and shells.
fn wrapped_nest() -> Building {
  var building = Building(70, 60), rng = random.new(1)
  building.add_wood(List.filled_by(3 * grid.side, spot => Spot(spot)))
  building.add_sheet(:red)
  expect building.found(Plot { anchor: at(30, 3), radius: 20 })
  for _ in 0..240 {
    _ = building.bite(0, 0)
    if foreman.choose_job(edit building, 0, [], edit rng) is some(job) {
      _ = building.lay_arc(0, job)
    }
  }

  expect building.cutaway.cells.size > 3 and building.envelope.shells.size > 5
  building
}

test "a building that's kept opens as it was, with the same walls and the same papered tiles" {
  building = each(Building(70, 60), wrapped_nest())
  expect building.kept().opened(70, 60) == building
}

test "a building doesn't open if an arc is in two places, in none, or isn't in the ledger" {
  var kept = wrapped_nest().kept()
  match each(0..5) {
    0 => kept.shells[0].arcs[0] = kept.cell_arcs[0][0]
    1 => _ = kept.cell_arcs[0].pop()
    2 => kept.cell_arcs[0][0] = kept.ledger.arcs.size
    3 => kept.cell_arcs.push([])
    else => {
      moved = kept.cell_arcs[1].pop() else panic("no arc")
      kept.cell_arcs[0].push(moved)
    }
  }

  expect kept.opened(70, 60) is none
}

test "a building doesn't open if its paper isn't where its shells are" {
  var kept = wrapped_nest().kept()
  match each(0..4) {
    0 => kept.cutaway.tiles[at(60, 40)] = :paper
    1 => kept.cutaway.tiles[kept.cutaway.tiles.find(:paper) else panic("no paper")] = :air
    2 => kept.shells[0].shape.root = vec2(60, 3)
    else => kept.shells.push(Shell {
      ..kept.shells[0],
      shape: Shape { root: vec2(60, 40), heading: vec2(0, 1) },
      arcs: [],
    })
  }

  expect kept.opened(70, 60) is none
}

test "a building doesn't open if a nest or a shell is one that no wasp could have made" {
  var kept = wrapped_nest().kept()
  match each(0..9) {
    0 => kept.nests[0].plot.radius = 1_000_000
    1 => kept.nests[0].plot.anchor = at(30, 7)
    2 => kept.nests[0].plot.anchor = at(30, 2)
    3 => kept.nests.clear()
    4 => kept.shells[0].nest = 1
    5 => kept.shells[0].most_arcs = 1000
    6 => kept.shells[0].shape.tuck = 1e9
    7 => kept.shells[0].shape.breadth = 0
    else => kept.shells[0].shape.heading = Vec2.zero()
  }

  expect kept.opened(70, 60) is none
}
