// Where the shelf is stored. Each attic is a file of its own, so that one that's damaged or refused
// harms no other.
import browser
import ./shelf { Label, Row, Verdict }

pub const prefix = "shelf/"

// The latest is first. It's none if the browser won't let the page look.
pub fn rows() -> List<Row>? {
  var found = List<Row>()
  for (key, file) in try await Storage.files(prefix) {
    // An attic that can't be read is listed all the same, so that it can be removed.
    found.push(Row(key[prefix.size..], await Files.read_bytes(file) else []))
  }

  shelf.latest_first(found)
}

// It's none if the attic has gone, or can't be read.
pub fn packed_in(row: Row) -> List<u8>? {
  :found(file) = await Storage.get_file(prefix + row.place) else return none
  shelf.parts_of(try await Files.read_bytes(file)).1
}

// Stores the attic if the verdict is :allowed. It's none if the browser refuses.
pub fn put(name: Str, tally: Str, packed: [u8], agreed: Row?) -> Verdict? {
  await alone(() => await put_now(name, tally, packed, agreed))
}

fn put_now(name: Str, tally: Str, packed: [u8], agreed: Row?) -> Verdict? {
  claim before Storage.set_file(key, _) { loses_only(key, agreed) }

  (there, place) = (try await rows(), shelf.place_for(name))
  verdict = shelf.may_put(there, place, agreed)
  if verdict != :allowed { return verdict }

  stored = shelf.labeled(Label { name, number: shelf.next_number(there), tally }, packed)
  is_stored = await Storage.set_file(prefix + place, Files.from_bytes("attic", "", stored))
  if is_stored { verdict } else { none }
}

// Removes the attic if it's still the one that was agreed to, or else gives the one that's there.
pub fn remove(agreed: Row) -> Verdict? { await alone(() => await remove_now(agreed)) }

fn remove_now(agreed: Row) -> Verdict? {
  claim before Storage.set_file(key, _) { loses_only(key, agreed) }

  there = try await rows()
  if shelf.unagreed(there, agreed.place, agreed) is some(row) { return Verdict.taken(row) }
  if await Storage.set_file(prefix + agreed.place, none) { Verdict.allowed } else { none }
}

// The shelf has just been read, and the only attic under this key is the one that was agreed to.
spec fn loses_only(key: Str, agreed: Row?) -> Bool {
  last rows returned some(there)
    and every row in there { prefix + row.place != key or row == agreed }
}

// What's done under a lock can only hand back its result by a var.
var answer: Verdict? = none

// No other tab changes the shelf between this one's looking at it and changing it.
fn alone(work: fn() -> Verdict?) -> Verdict? {
  _ = await navigator.locks.request("shelf", _ => { @answer = await work() }) catch _ {
    return none
  }

  @answer
}
