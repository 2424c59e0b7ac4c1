test "an arc has the color of its own sheet, whichever wasp gets home first" {
  var ledger = Ledger()
  ledger.add_sheet(:red)
  ledger.add_sheet(:blue)
  expect ledger.bite(7, 0) and ledger.bite(8, 1) and ledger.bite(9, 0)
  expect [ledger.lay(8), ledger.lay(9), ledger.lay(7)] == [0, 1, 2]
  expect ledger.arcs.map(arc => (arc.dye, arc.sheet, arc.bite))
    == [(Dye.blue, 1, 0), (Dye.red, 0, 1), (Dye.red, 0, 0)]
}

test "a wasp carries one mouthful at a time" {
  var ledger = Ledger()
  ledger.add_sheet(:green)
  expect ledger.bite(0, 0)
  expect not ledger.bite(0, 0)
  expect ledger.sheets[0].bitten == 1
}

test "a sheet makes 252 arcs, and then is gone" {
  var ledger = Ledger()
  ledger.add_sheet(:pink)
  while ledger.bite(0, 0) { _ = ledger.lay(0) }
  expect ledger.arcs.size == 252 and ledger.sheets[0].is_eaten()
}

// Two red arcs and a blue one, with a red mouthful and a blue one on their way.
fn busy_ledger() -> Ledger {
  var ledger = Ledger()
  ledger.add_sheet(:red)
  ledger.add_sheet(:blue)
  for wasp in 0..5 { expect ledger.bite(wasp, wasp % 2) }
  for wasp in 0..3 { _ = ledger.lay(wasp) }
  ledger
}

test "a ledger that's kept opens as it was" {
  ledger = each(Ledger(), busy_ledger())
  expect ledger.kept().opened() == ledger
}

test "a ledger doesn't open if a bite is miscolored, doubled, made up or lost" {
  var kept = busy_ledger().kept()
  match each(0..9) {
    0 => kept.arcs[0].dye = :blue
    1 => kept.sheets[1].dye = :red
    2 => kept.arcs[2] = kept.arcs[0]
    3 => kept.carried[4] = kept.arcs[0]
    4 => kept.carried[4] = kept.carried.get(3) else panic("no mouthful")
    5 => kept.arcs[0].bite = 3
    6 => kept.arcs[0].sheet = 2
    7 => kept.sheets[0].bitten += 1
    else => _ = kept.arcs.pop()
  }

  expect kept.opened() is none
}
