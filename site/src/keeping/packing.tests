import random
import shading { vec2 }
import ../art/look { Look }
import ../attics { run_for, run_until }
import ../narrator
import ../nest/geometry { center_of }
import ../origin
import ../rules/grid
import ../tags

// Files that someone has edited and given the right checksum. Each breaks just one rule.
pub fn broken_files(attic: World) -> List<List<u8>> {
  var recolored = attic.kept(), doubled = attic.kept(), cut_off = attic.kept(), lost = attic.kept()
  (arcs, cutaway) = (attic.building.ledger.arcs, attic.building.cutaway)
  recolored.building.ledger.arcs[7].dye = if arcs[7].dye == :red { :blue } else { :red }
  doubled.building.ledger.arcs[8] = arcs[7]

  // The tiles just inside the first nest's entrance are ones that shells have been laid over.
  for spot in grid.around(cutaway.entrances[0], 1) {
    if cutaway.tiles[spot] == :hollow { cut_off.building.cutaway.tiles[spot] = :paper }
  }

  fetcher = attic.swarm.wasps.find_where(wasp => wasp.errand is :fetching(_)) else panic("no wasp")
  lost.swarm.wasps[fetcher].errand = :fetching(attic.board.size)
  [recolored, doubled, cut_off, lost].map(pack)
}

test "a packed attic goes on exactly as the one that was kept" {
  var original = world.busy_night()
  var opened = unpack(pack(original.kept())) else panic("refused")
  claim identical(opened, original)

  world.play_two_minutes(edit original)
  world.play_two_minutes(edit opened)
  claim identical(opened, original)
}

test "an empty attic is kept like any other, in any shape" {
  attic = World.empty(each(0.1, 0.5, 1, 1.8, 9), 1)
  opened = unpack(pack(attic.kept())) else panic("refused")
  claim identical(opened, attic)
}

test "an attic that's finished comes back finished" {
  var attic = World.furnished(1, 5)
  run_until(edit attic, it => it.is_finished(), step: 1)
  opened = unpack(pack(attic.kept())) else panic("refused")
  expect narrator.report(opened).story
    == "The building is done. Blow a draft, or draw another rafter."
}

test "what isn't an attic, or is cut short, or has any byte changed, is refused" {
  packed = pack(world.busy_night().kept())
  expect unpack("") is none and unpack("eggs\nmilk\nbread\n") is none
  expect unpack(first_line) is none and unpack(packed + [0]) is none
  for at in 0..packed.size by 101 {
    var changed = copy packed
    changed[at] ^= 1
    expect unpack(changed) is none and unpack(packed[..at]) is none
  }
}

test "an attic that breaks a rule is refused, even with the right checksum" {
  attic = world.busy_night()
  expect unpack(pack(attic.kept())) is not none
  for file in broken_files(attic) { expect unpack(file) is none }
}

// All that the page does with an attic, apart from drawing it.
fn use_all_of(take attic: World) {
  for second in 0..6 {
    _ = narrator.report(attic)
    _ = tags.labels(attic, Look { is_cut_open: true, shows_passage: true }, vec2(0, 0), 10)
    for cell in attic.building.cutaway.cells { _ = origin.find(attic, center_of(cell.top()), true) }
    if second == 3 { attic.draft.blow(vec2(40, 20), 1) }
    attic.step(1)
  }

  expect unpack(pack(attic.kept())) is not none
}

test "whatever opens after its bytes have been meddled with goes on working, and can be kept again" {
  set_time_limit(5m)
  var rng = random.new(each(0..4)), opened = 0
  body = bytes.encode(world.busy_night().kept())
  for _ in 0..500 {
    var meddled = copy body
    at = rng.below(body.size)
    meddled[at] = if rng.chance(0.5) { u8(rng.below(256)) } else { body[at] +% 1 }
    use_all_of(unpack(sealed(meddled)) else continue)
    opened += 1
  }

  expect opened > 20
}

// The first version that could keep an attic made this file. Never make it again: if a change stops
// it opening, that change would also lose every attic that a school has kept.
const first_version: [u8] = embed "first_version.attic"

test "an attic that the first version kept still opens, and goes on" {
  var attic = unpack(first_version) else panic("refused")
  expect narrator.report(attic).tally() == "1,666 arcs · 111 cells · 56 wasps"
  expect attic.building.nests.size == 2 and attic.night() > 0.9 and attic.draft.strength > 0.5
  run_for(edit attic, 30, step: 1)
  expect attic.laid_at.size > 1750
}
