// The account of all the paper. A mouthful is in its sheet, in a wasp's jaws or in an arc, and
// other modules can only move one through these methods.

pub const sheet_size = 252

pub table Dye | label: Str | hex: u32 {
  red         | "Red"      | 0xe8413c
  orange      | "Orange"   | 0xf78b32
  yellow      | "Yellow"   | 0xfbd148
  green       | "Green"    | 0x7cc458
  teal        | "Teal"     | 0x1fb5ac
  blue        | "Blue"     | 0x3f7fe0
  violet      | "Violet"   | 0x9163d6
  pink        | "Pink"     | 0xf58bb5
  white       | "White"    | 0xf6eedc
}

pub type Bites = Int where 0 <= it <= sheet_size
pub data Sheet { dye: Dye, bitten: Bites = 0 }

// `bite` counts from 0, in the order that the sheet was eaten.
pub data Mouthful { sheet: Size, bite: Size, dye: Dye }

// `carried` has an entry for each wasp whose jaws are full.
pub type Ledger {
  pub readonly sheets: List<Sheet> = [],
  pub readonly carried: Map<Int, Mouthful> = Map(),
  pub readonly arcs: List<Mouthful> = [],
}
  // Every arc was bitten from one sheet, and has that sheet's color.
  claim every arc in @arcs { came_from(arc, @sheets) }
  claim every _, load in @carried { came_from(load, @sheets) }
  // No bite is ever in two places.
  claim every later in 0..@arcs.size {
    every earlier in 0..later { not is_same_bite(@arcs[earlier], @arcs[later]) }
  }
  claim every _, load in @carried {
    every arc in @arcs { not is_same_bite(arc, load) }
  }
  claim every wasp, load in @carried {
    every other, other_load in @carried { wasp == other or not is_same_bite(load, other_load) }
  }
  // No bite is ever lost.
  claim @sheets.sum(sheet => sheet.bitten) == @arcs.size + @carried.size
  // No arc is ever changed or removed, and no sheet changes its color.
  claim every method {
    @arcs.starts_with(old @arcs)
      and @sheets.size >= old @sheets.size
      and every index, sheet in old @sheets { @sheets[index].dye == sheet.dye }
  }

spec fn came_from(mouthful: Mouthful, sheets: [Sheet]) -> Bool {
  mouthful.sheet < sheets.size
    and mouthful.bite < sheets[mouthful.sheet].bitten
    and mouthful.dye == sheets[mouthful.sheet].dye
}

spec fn is_same_bite(a: Mouthful, b: Mouthful) -> Bool { a.sheet == b.sheet and a.bite == b.bite }

pub fn Ledger.new() -> Ledger { Ledger {} }

pub fn Sheet.is_eaten(self) -> Bool { @bitten == sheet_size }

pub fn Ledger.has_paper(self) -> Bool { @sheets.any(sheet => not sheet.is_eaten()) }

pub fn Ledger.add_sheet(edit self, dye: Dye) {
  claim @sheets == old @sheets + [Sheet { dye }]
  claim identical(self, Ledger { ..old self, sheets: @sheets })

  @sheets.push(Sheet { dye })
}

// Returns false if the sheet is all eaten, or the wasp's jaws are full already.
pub fn Ledger.bite(edit self, wasp: Int, sheet: Size) -> Bool {
  require sheet < @sheets.size
  spec before = (old @sheets)[sheet]
  claim result == (before.bitten < sheet_size and not (old @carried).has(wasp))
  claim if result {
    @carried.get(wasp) == Mouthful { sheet, bite: before.bitten, dye: before.dye }
  }

  claim if not result { identical(self, old self) }
  claim @arcs == old @arcs

  if @sheets[sheet].is_eaten() or @carried.has(wasp) { return false }
  @carried[wasp] = Mouthful { sheet, bite: @sheets[sheet].bitten, dye: @sheets[sheet].dye }
  @sheets[sheet].bitten += 1
  true
}

// Turns the wasp's mouthful into an arc, and returns its place in `arcs`.
pub fn Ledger.lay(edit self, wasp: Int) -> Size {
  require @carried.has(wasp)
  claim result == old @arcs.size and @arcs.size == result + 1
  claim (old @carried).get(wasp) == @arcs[result] and not @carried.has(wasp)
  claim @arcs[..result] == old @arcs and @sheets == old @sheets

  @arcs.push(@carried.swap_remove(wasp) else panic("the wasp's jaws are empty"))
  @arcs.size - 1
}

// ## Keeping

// A ledger as it's put away. It makes no promises, since it may have been damaged or edited.
pub data Kept { sheets: List<Sheet>, carried: Map<Int, Mouthful>, arcs: List<Mouthful> }

pub fn Ledger.kept(self) -> Kept { Kept { sheets: @sheets, carried: @carried, arcs: @arcs } }

// It's none unless every bite that has been taken is in exactly one mouthful, of its sheet's color.
pub fn Kept.opened(self) -> Ledger? {
  claim if result is some(ledger) { identical(ledger.kept(), self) }

  if @sheets.sum(sheet => sheet.bitten) != @arcs.size + @carried.size { return none }
  var seen = Set<(Size, Size)>()
  for index, arc in @arcs {
    invariant every earlier in @arcs[..index] {
      came_from(earlier, @sheets) and seen.has((earlier.sheet, earlier.bite))
    }

    invariant every later in 0..index {
      every earlier in 0..later { not is_same_bite(@arcs[earlier], @arcs[later]) }
    }

    if not note_bite(arc, @sheets, edit seen) { return none }
  }

  for _, load in @carried {
    invariant every arc in @arcs { seen.has((arc.sheet, arc.bite)) }
    invariant every one, its in @carried {
      _rest.has(one)
        or (came_from(its, @sheets)
          and seen.has((its.sheet, its.bite))
          and (every arc in @arcs { not is_same_bite(arc, its) })
          and every other, other_load in @carried {
            _rest.has(other) or one == other or not is_same_bite(its, other_load)
          })
    }

    if not note_bite(load, @sheets, edit seen) { return none }
  }

  Ledger { sheets: @sheets, carried: @carried, arcs: @arcs }
}

// Returns false if no such bite was taken, or if it has been seen already.
fn note_bite(mouthful: Mouthful, sheets: [Sheet], edit seen: Set<(Size, Size)>) -> Bool {
  sheet = sheets.get(mouthful.sheet) else return false
  if seen.has((mouthful.sheet, mouthful.bite)) { return false }
  seen.add((mouthful.sheet, mouthful.bite))
  mouthful.bite < sheet.bitten and mouthful.dye == sheet.dye
}
