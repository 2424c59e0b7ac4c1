test "an arc has the color of its own sheet, whichever wasp gets home first" {
  var ledger = Ledger()
  ledger.add_sheet(:red)
  ledger.add_sheet(:blue)
  expect ledger.bite(7, 0) and ledger.bite(8, 1) and ledger.bite(9, 0)
  expect [ledger.lay(8), ledger.lay(9), ledger.lay(7)] == [0, 1, 2]
  expect ledger.arcs.map(arc => (arc.dye, arc.sheet, arc.bite))
    == [(Dye.blue, 1, 0), (Dye.red, 0, 1), (Dye.red, 0, 0)]
}

test "a wasp carries one mouthful at a time" {
  var ledger = Ledger()
  ledger.add_sheet(:green)
  expect ledger.bite(0, 0)
  expect not ledger.bite(0, 0)
  expect ledger.sheets[0].bitten == 1
}

test "a sheet makes 252 arcs, and then is gone" {
  var ledger = Ledger()
  ledger.add_sheet(:pink)
  while ledger.bite(0, 0) { _ = ledger.lay(0) }
  expect ledger.arcs.size == 252 and ledger.sheets[0].is_eaten()
}
