fn row(name: Str, number: u32, attic: Str = "attic") -> Row {
  Row(place_for(name), labeled(Label { name, number, tally: "no arcs" }, attic))
}

fn ten_rows() -> List<Row> { List.filled_by(10, k => row("Class {k}", u32(k + 1))) }

test "a name has 1 to 30 characters, once the spaces at its ends are dropped" {
  expect name_from("  Class 2B ") == "Class 2B" and name_from("\u{a0}A\u{3000}") == "A"
  expect name_from(each("", "   ", "\u{a0}")) is none

  letter = each("W", "é", "e\u{301}", "🐝", "🇬🇧")
  expect name_from(" {letter.repeat(30)} ") == letter.repeat(30)
  expect name_from(letter.repeat(31)) is none
}

test "names that differ only in case have one place" {
  expect place_for("c") == place_for("C") and place_for("École") == place_for("éCOLE")
  expect place_for("Class 2B") != place_for("Class 2 B")
}

test "a full shelf takes no new name, but an attic there can be replaced by agreement" {
  rows = ten_rows()
  expect may_put(rows[..9], "k", none) == :allowed and may_put(rows, "k", none) == :full
  expect may_put(rows, "class 3", none) == :taken(rows[3])
  expect may_put(rows, "class 3", rows[3]) == :allowed
}

test "agreeing to replace one attic isn't agreeing to replace another of the same name" {
  (seen, newer) = (row("C", 1), row("C", 1, attic: "another"))
  expect may_put([newer], "c", seen) == :taken(newer)
  expect may_put([], "c", seen) == :allowed and may_put(ten_rows(), "c", seen) == :full
}

test "the latest is listed first, and one with no label is listed last by its place" {
  rows = [row("B", 2), Row("broken", "eggs"), row("C", 9), row("A", 1)]
  expect latest_first(rows).map(it => it.name()) == ["C", "B", "A", "broken"]
  expect next_number(rows) == 10 and next_number([]) == 1
  expect next_number([row("A", 4), row("B", u32.max_value())]) == 5
}

test "what's stored gives back its label and its attic" (label: Label, packed: List<u8>) {
  stored = labeled(label, packed)
  expect parts_of(stored).0 == label and parts_of(stored).1 == packed
}
