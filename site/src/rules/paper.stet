// The account of all the paper. A mouthful is in its sheet, in a wasp's jaws or in an arc, and
// other modules can only move one through these methods.

pub const sheet_size = 252

pub table Dye | label: Str | hex: u32 {
  red         | "Red"      | 0xe8413c
  orange      | "Orange"   | 0xf78b32
  yellow      | "Yellow"   | 0xfbd148
  green       | "Green"    | 0x7cc458
  teal        | "Teal"     | 0x1fb5ac
  blue        | "Blue"     | 0x3f7fe0
  violet      | "Violet"   | 0x9163d6
  pink        | "Pink"     | 0xf58bb5
  white       | "White"    | 0xf6eedc
}

pub type Bites = Int where 0 <= it <= sheet_size

// A sheet has one color for good, since its arcs keep that color. So when a child changes it, it's
// replaced by a sheet that's just the paper that was left. That one starts with the same bites out
// of it, and its own are those from `first_bite` on.
pub data Sheet { dye: Dye, bitten: Bites = 0, first_bite: Bites = 0, is_replaced: Bool = false }

// `bite` counts from 0, in the order that the sheet was eaten.
pub data Mouthful { sheet: Size, bite: Size, dye: Dye }

// `carried` has an entry for each wasp whose jaws are full.
pub type Ledger {
  pub readonly sheets: List<Sheet> = [],
  pub readonly carried: Map<Int, Mouthful> = Map(),
  pub readonly arcs: List<Mouthful> = [],
}
  // Every arc was bitten from one sheet, and has that sheet's color.
  claim every arc in @arcs { came_from(arc, @sheets) }
  claim every _, load in @carried { came_from(load, @sheets) }
  // No bite is ever in two places.
  claim every later in 0..@arcs.size {
    every earlier in 0..later { not is_same_bite(@arcs[earlier], @arcs[later]) }
  }
  claim every _, load in @carried {
    every arc in @arcs { not is_same_bite(arc, load) }
  }
  claim every wasp, load in @carried {
    every other, other_load in @carried { wasp == other or not is_same_bite(load, other_load) }
  }
  // No bite is ever lost.
  claim every sheet in @sheets { sheet.first_bite <= sheet.bitten }
  claim @sheets.sum(sheet => sheet.bitten - sheet.first_bite) == @arcs.size + @carried.size
  // No arc is ever changed or removed, and no sheet changes its color.
  claim every method {
    @arcs.starts_with(old @arcs)
      and @sheets.size >= old @sheets.size
      and every index, sheet in old @sheets { @sheets[index].dye == sheet.dye }
  }

spec fn came_from(mouthful: Mouthful, sheets: [Sheet]) -> Bool {
  mouthful.sheet < sheets.size
    and sheets[mouthful.sheet].first_bite <= mouthful.bite < sheets[mouthful.sheet].bitten
    and mouthful.dye == sheets[mouthful.sheet].dye
}

spec fn is_same_bite(a: Mouthful, b: Mouthful) -> Bool { a.sheet == b.sheet and a.bite == b.bite }

pub fn Ledger.new() -> Ledger { Ledger {} }

pub fn Sheet.is_gone(self) -> Bool { @bitten == sheet_size or @is_replaced }

pub fn Ledger.has_paper(self) -> Bool { @sheets.any(sheet => not sheet.is_gone()) }

pub spec fn Ledger.sheets_on_wall(self) -> Int { @sheets.count(sheet => not sheet.is_gone()) }

pub fn Ledger.add_sheet(edit self, dye: Dye) {
  claim @sheets == old @sheets + [Sheet { dye }]
  claim identical(self, Ledger { ..old self, sheets: @sheets })

  @sheets.push(Sheet { dye })
}

// What's left of a sheet becomes the last sheet, in another color.
pub fn Ledger.recolor(edit self, sheet: Size, dye: Dye) {
  require sheet < @sheets.size and not @sheets[sheet].is_gone()
  claim @sheets_on_wall() == (old self).sheets_on_wall()

  bitten = @sheets[sheet].bitten
  @sheets[sheet].is_replaced = true
  @sheets.push(Sheet { dye, bitten, first_bite: bitten })
}

// Returns false if the sheet is gone, or the wasp's jaws are full already.
pub fn Ledger.bite(edit self, wasp: Int, sheet: Size) -> Bool {
  require sheet < @sheets.size
  spec before = (old @sheets)[sheet]
  claim result
    == (before.bitten < sheet_size and not before.is_replaced and not (old @carried).has(wasp))
  claim if result {
    @carried.get(wasp) == Mouthful { sheet, bite: before.bitten, dye: before.dye }
  }

  claim if not result { identical(self, old self) }
  claim @arcs == old @arcs

  if @sheets[sheet].is_gone() or @carried.has(wasp) { return false }
  @carried[wasp] = Mouthful { sheet, bite: @sheets[sheet].bitten, dye: @sheets[sheet].dye }
  @sheets[sheet].bitten += 1
  true
}

// Turns the wasp's mouthful into an arc, and returns its place in `arcs`.
pub fn Ledger.lay(edit self, wasp: Int) -> Size {
  require @carried.has(wasp)
  claim result == old @arcs.size and @arcs.size == result + 1
  claim (old @carried).get(wasp) == @arcs[result] and not @carried.has(wasp)
  claim @arcs[..result] == old @arcs and @sheets == old @sheets

  @arcs.push(@carried.swap_remove(wasp) else panic("the wasp's jaws are empty"))
  @arcs.size - 1
}

// ## Keeping

// A ledger as it's put away. It makes no promises, since it may have been damaged or edited.
pub data Kept { sheets: List<Sheet>, carried: Map<Int, Mouthful>, arcs: List<Mouthful> }

pub fn Ledger.kept(self) -> Kept { Kept { sheets: @sheets, carried: @carried, arcs: @arcs } }

// It's none unless every bite that has been taken is in exactly one mouthful, of its sheet's color.
pub fn Kept.opened(self) -> Ledger? {
  claim if result is some(ledger) { identical(ledger.kept(), self) }

  if @sheets.any(sheet => sheet.first_bite > sheet.bitten) { return none }
  taken = @sheets.sum(sheet => sheet.bitten - sheet.first_bite)
  if taken != @arcs.size + @carried.size { return none }
  var seen = Set<(Size, Size)>()
  for index, arc in @arcs {
    invariant every earlier in @arcs[..index] {
      came_from(earlier, @sheets) and seen.has((earlier.sheet, earlier.bite))
    }

    invariant every later in 0..index {
      every earlier in 0..later { not is_same_bite(@arcs[earlier], @arcs[later]) }
    }

    if not note_bite(arc, @sheets, edit seen) { return none }
  }

  for _, load in @carried {
    invariant every arc in @arcs { seen.has((arc.sheet, arc.bite)) }
    invariant every one, its in @carried {
      _rest.has(one)
        or (came_from(its, @sheets)
          and seen.has((its.sheet, its.bite))
          and (every arc in @arcs { not is_same_bite(arc, its) })
          and every other, other_load in @carried {
            _rest.has(other) or one == other or not is_same_bite(its, other_load)
          })
    }

    if not note_bite(load, @sheets, edit seen) { return none }
  }

  Ledger { sheets: @sheets, carried: @carried, arcs: @arcs }
}

// Returns false if no such bite was taken, or if it has been seen already.
fn note_bite(mouthful: Mouthful, sheets: [Sheet], edit seen: Set<(Size, Size)>) -> Bool {
  sheet = sheets.get(mouthful.sheet) else return false
  if seen.has((mouthful.sheet, mouthful.bite)) { return false }
  seen.add((mouthful.sheet, mouthful.bite))
  sheet.first_bite <= mouthful.bite < sheet.bitten and mouthful.dye == sheet.dye
}
