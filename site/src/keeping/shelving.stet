// What happens at the shelf: the questions that are asked, and what's done with the answers.
import widgets/dialog
import widgets/toasts
import ../controls
import ../narrator
import ../world { World }
import ./comeback
import ./cupboard
import ./packing
import ./shelf { Row, Verdict }

const file_name = "Paper of Many Colors.attic"

// The attic stands still while the shelf is open, so it's packed just once.
pub data Parcel { packed: List<u8>, tally: Text }

// It's none while the shelf is closed.
pub var in_hand: Parcel? = none

// It's none until the shelf has been read.
pub var rows: List<Row>? = none

// The name that's being typed, and what was wrong with the last one.
pub var typed = ""
pub var problem: Text? = none

pub fn show(attic: World) {
  @in_hand = Parcel { packed: packing.pack(attic.kept()), tally: narrator.report(attic).tally() }
  (@rows, @typed, @problem) = (none, "", none)
  look_again()
}

pub fn close() { @in_hand = none }

pub fn set_name(name: Text) { (@typed, @problem) = (name, none) }

pub action look_again() {
  restart if running

  @rows = await cupboard.rows() else []
}

// If another tab changes that attic while the question is up, it's asked again about the new one.
pub action put() {
  skip if running

  parcel = @in_hand else return
  @problem = none
  name = shelf.name_from(@typed) else {
    @problem = "Give it a name of 1 to 30 characters."
    return
  }

  var verdict = await cupboard.put(name, parcel.tally, parcel.packed, none)
  while verdict is some(:taken(row)) {
    if not await agrees_to_replace(row) { return }
    verdict = await cupboard.put(name, parcel.tally, parcel.packed, row)
  }

  match verdict {
    none => comeback.say_it_cannot_keep()
    some(:full) => @problem = "The shelf is full. Remove one first."
    else => if shelf.name_from(@typed) == name { @typed = "" }
  }

  look_again()
}

pub action remove(row: Row) {
  skip if running

  var verdict: Verdict? = :taken(row)
  while verdict is some(:taken(there)) {
    if not await agrees_to_remove(there) { return }
    verdict = await cupboard.remove(there)
  }

  if verdict is none {
    toasts.show("This browser wouldn't remove it.", kind: :warning)
  }

  look_again()
}

pub action open(row: Row) {
  skip if running

  await offer(row.name(), await cupboard.packed_in(row) else [])
}

pub fn download() {
  parcel = @in_hand else return
  Files.download(Files.from_bytes(file_name, "application/octet-stream", parcel.packed))
}

pub action open_file(file: File) {
  skip if running

  await offer(Files.name(file), await packed_in(file) else [])
}

// A film that's chosen by mistake isn't read beyond its first few bytes.
fn packed_in(file: File) -> List<u8>? {
  start = try await Files.read_bytes(Files.slice(file, 0, packing.first_line.size))
  if start.starts_with(packing.first_line) { await Files.read_bytes(file) } else { none }
}

// What can't be opened is refused before any asking.
fn offer(name: Str, packed: [u8]) {
  attic = packing.unpack(packed) else {
    toasts.show("That isn't an attic that I can open.", kind: :warning)
    return
  }

  if not await agrees_to_open("Open “{name}”?") { return }
  close()
  controls.open(attic)
}

pub action open_first_nest() {
  skip if running

  if not await agrees_to_open("Open the first nest?") { return }
  close()
  controls.open_first_nest()
}

// ## Questions

pub fn tally_of(row: Row) -> Text { row.label?.tally else "Its label can't be read." }

fn agrees_to_replace(row: Row) -> Bool {
  await dialog.confirm(
    "Replace “{row.name()}”?",
    detail: "This attic will take the place of the one on the shelf ({tally_of(row)}).",
    accept: "Replace it",
    is_destructive: true,
  )
}

fn agrees_to_remove(row: Row) -> Bool {
  await dialog.confirm(
    "Remove “{row.name()}”?",
    detail: "It will be gone from the shelf for good ({tally_of(row)}).",
    accept: "Remove it",
    is_destructive: true,
  )
}

fn agrees_to_open(question: Str) -> Bool {
  detail = "It will take the place of the attic that you have now."
  await dialog.confirm(question, detail: detail, accept: "Open it", is_destructive: true)
}
