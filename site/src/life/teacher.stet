// Somebody has to put up more paper while the children are only watching.
import random { Rng }
import shading { Vec2, vec2 }
import ../nest/building { Building }
import ../nest/geometry { between }
import ../rules/paper { Dye, Ledger, sheet_size }
import ./pinboard { Hanging, Pinned }
import ./room

// A sheet is replaced when it's half eaten, so there's always one that's fairly fresh.
const sheets_wanted = 3

// It goes round the rainbow, so that neighboring stripes go well together.
const dyes: List<Dye> = [
  :blue, :teal, :white, :yellow, :orange, :red, :pink, :white, :violet, :blue, :teal, :green,
  :yellow, :white, :red, :orange, :pink, :violet,
]

// The color to put up next, or none if there's enough paper.
pub fn next_dye(ledger: Ledger) -> Dye? {
  fresh = ledger.sheets.count(sheet => not sheet.is_gone() and sheet.bitten < sheet_size / 2)
  if fresh >= sheets_wanted { return none }
  dyes[ledger.sheets.count(sheet => not sheet.is_replaced) % dyes.size]
}

// The best of a few places on the wall.
pub fn choose_place(size: Vec2, building: Building, board: [Pinned], edit rng: Rng) -> Vec2 {
  var places = List<Vec2>()
  for _ in 0..30 {
    places.push(vec2(between(edit rng, 7, size.x - 7), between(edit rng, 13, size.y - 8)))
  }

  sheets = pinboard.all_hanging(building.ledger, board)
  places.max_by(at => elbow_room(at, size, building, sheets)) else size / 2
}

// How far a place is from whatever it's nearest to. A nest counts as all the space that it will
// grow into.
fn elbow_room(at: Vec2, size: Vec2, building: Building, sheets: [Hanging]) -> F32 {
  var least = min((at - room.window(size)).length() - room.window_radius - 6, 5)
  for nest in building.nests {
    least = min(least, (at - nest.plot.center()).length() - F32(nest.plot.radius) - 3)
  }

  for sheet in sheets { least = min(least, (at - sheet.pinned.at).length() - 10) }
  least
}
