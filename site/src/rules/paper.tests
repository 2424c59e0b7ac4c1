test "an arc has the color of its own sheet, whichever wasp gets home first" {
  var ledger = Ledger()
  ledger.add_sheet(:red)
  ledger.add_sheet(:blue)
  expect ledger.bite(7, 0) and ledger.bite(8, 1) and ledger.bite(9, 0)
  expect [ledger.lay(8), ledger.lay(9), ledger.lay(7)] == [0, 1, 2]
  expect ledger.arcs.map(arc => (arc.dye, arc.sheet, arc.bite))
    == [(Dye.blue, 1, 0), (Dye.red, 0, 1), (Dye.red, 0, 0)]
}

test "a wasp carries one mouthful at a time" {
  var ledger = Ledger()
  ledger.add_sheet(:green)
  expect ledger.bite(0, 0)
  expect not ledger.bite(0, 0)
  expect ledger.sheets[0].bitten == 1
}

test "a sheet makes 252 arcs, and then is gone" {
  var ledger = Ledger()
  ledger.add_sheet(:pink)
  while ledger.bite(0, 0) { _ = ledger.lay(0) }
  expect ledger.arcs.size == 252 and ledger.sheets[0].is_gone()
}

test "a change of color leaves the bites that were taken, and the rest come in the new color" {
  taken = each(0, 1, 100, 251)
  var ledger = Ledger()
  ledger.add_sheet(:red)
  for wasp in 0..taken { expect ledger.bite(wasp, 0) }
  for wasp in 0..taken / 2 { _ = ledger.lay(wasp) }

  ledger.recolor(0, :blue)
  expect ledger.sheets[0].is_gone() and not ledger.bite(-1, 0)
  expect ledger.kept().opened() == ledger
  for wasp in taken / 2..taken { _ = ledger.lay(wasp) }
  while ledger.bite(0, 1) { _ = ledger.lay(0) }
  expect not ledger.has_paper()
  expect ledger.arcs.map(arc => (Int(arc.bite), arc.dye))
    == List.filled_by(252, k => (Int(k), if k < taken { Dye.red } else { Dye.blue }))
}

// Two red arcs and a blue one, with a red mouthful and a blue one on their way.
fn busy_ledger() -> Ledger {
  var ledger = Ledger()
  ledger.add_sheet(:red)
  ledger.add_sheet(:blue)
  for wasp in 0..5 { expect ledger.bite(wasp, wasp % 2) }
  for wasp in 0..3 { _ = ledger.lay(wasp) }
  ledger
}

test "a ledger that's kept opens as it was" {
  ledger = each(Ledger(), busy_ledger())
  expect ledger.kept().opened() == ledger
}

test "a ledger doesn't open if a bite is miscolored, doubled, made up or lost" {
  var kept = busy_ledger().kept()
  match each(0..9) {
    0 => kept.arcs[0].dye = :blue
    1 => kept.sheets[1].dye = :red
    2 => kept.arcs[2] = kept.arcs[0]
    3 => kept.carried[4] = kept.arcs[0]
    4 => kept.carried[4] = kept.carried.get(3) else panic("no mouthful")
    5 => kept.arcs[0].bite = 3
    6 => kept.arcs[0].sheet = 2
    7 => kept.sheets[0].bitten += 1
    else => _ = kept.arcs.pop()
  }

  expect kept.opened() is none
}

test "a ledger doesn't open if a bite is moved across a change of color" {
  var ledger = busy_ledger()
  ledger.recolor(0, :green)
  expect ledger.bite(0, 2) and ledger.kept().opened() == ledger

  var kept = ledger.kept()
  match each(0..4) {
    0 => kept.arcs[0].dye = :green
    1 => kept.arcs[0] = Mouthful { sheet: 2, bite: 0, dye: :green }
    2 => kept.sheets[2].first_bite -= 1
    // The count of bites would come out right, though one is lost.
    else => kept.sheets.extend([Sheet { dye: :red, bitten: 1 }, Sheet { dye: :red, first_bite: 1 }])
  }

  expect kept.opened() is none
}
