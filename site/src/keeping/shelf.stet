// The rules of the shelf: what a name is, what's listed, and when an attic may be put there.
import bytes { Bytes }
import crc
import unicode

pub const most_attics = 10
const longest_name = 30

// It's stored in front of its attic, and so outlasts most damage to that. The latest to be put on
// the shelf has the highest `number`.
pub data Label { name: Text, number: u32, tally: Text }
Label is Bytes

// `place` is the name without its case, so one write replaces an attic. `checksum` is of all that's
// stored, and tells this attic from one that another tab has put in its place.
pub data Row { key place: Text, label: Label?, checksum: u32 }

// The name that was typed, or none if it won't do. An accented letter or a flag is one character.
pub fn name_from(typed: Str) -> Text? {
  name = unicode.trim(typed)
  if 1 <= unicode.grapheme_count(name) <= longest_name { name } else { none }
}

pub fn place_for(name: Str) -> Text { unicode.name_key(name) }

// ## What's stored

pub fn labeled(label: Label, packed: [u8]) -> List<u8> { bytes.encode(label) + packed }

// The label, if that can be read, and the packed attic that follows it.
pub fn parts_of(stored: [u8]) -> (Label?, [u8]) {
  var at = 0
  label = bytes.try_decode_at<Label>(stored, edit at) else return (none, stored)
  (label, stored[at..])
}

pub fn Row.new(place: Str, stored: [u8]) -> Row {
  Row { place, label: parts_of(stored).0, checksum: crc.crc32(0, stored) }
}

pub fn Row.name(self) -> Text { @label?.name else @place }

// A row that has lost its label goes last.
pub fn latest_first(rows: [Row]) -> List<Row> {
  claim is_permutation(result, rows)
  claim every k in 1..result.size { result[k - 1].number() >= result[k].number() }

  rows.sorted_by(row => -row.number())
}

fn Row.number(self) -> Int { @label?.number else 0 }

// Only a damaged label could have the highest number that there is.
pub fn next_number(rows: [Row]) -> u32 {
  claim every row in rows { row.number() < result or row.number() == u32.max_value() }

  u32(rows.filter_map(row => u32.of(row.number() + 1)).max() else 1)
}

// ## Changing it

// `taken` has the attic that someone would have to agree to lose.
pub type Verdict = allowed | taken(Row) | full

// Whether an attic may be put in a place, given the one that someone has `agreed` to replace.
pub fn may_put(rows: [Row], place: Str, agreed: Row?) -> Verdict {
  // No attic is lost unless that very one was agreed to, and the shelf never goes past ten.
  claim if result == :allowed {
    every row in rows { row.place != place or row == agreed }
  }

  claim if result is :taken(row) { rows.has(row) and row.place == place and row != agreed }
  claim (result == :full) == (rows.size >= 10 and every row in rows { row.place != place })

  if unagreed(rows, place, agreed) is some(row) { return :taken(row) }
  if rows.size < most_attics or rows.any(row => row.place == place) { :allowed } else { :full }
}

// The attic that's in a place, unless it's the one that someone has agreed to lose.
pub fn unagreed(rows: [Row], place: Str, agreed: Row?) -> Row? {
  rows.first_where(row => row.place == place and row != agreed)
}
