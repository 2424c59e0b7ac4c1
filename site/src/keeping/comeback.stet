// The attic that's kept for coming back. It's stored as text, since a browser takes that at once,
// even from a page that's closing.
import codec
import worker
import widgets/toasts
import ../world { Kept, World }
import ./packing

pub const attic_key = "attic"

// When that attic was last changed, in milliseconds, which is how two tabs settle whose is newer.
pub const changed_key = "attic changed at"

// A running attic is kept this often, in its own time, so fast forward keeps it more often.
const gap = 3s

// These two are only said once, so they stay for longer than most toasts do.
const time_to_read = 15s

// It's none on a first visit, or if what was kept is damaged.
pub fn last_attic() -> World? {
  text = Storage.get(:local, attic_key) else return none
  if codec.from_base64(text) is some(packed) and packing.unpack(packed) is some(attic) {
    return attic
  }

  toasts.show("The last attic couldn't be opened.", kind: :warning, duration: time_to_read)
  none
}

pub fn say_it_cannot_keep() {
  toasts.show(
    "This browser can't keep the attic. Download it from the shelf.",
    kind: :warning,
    duration: time_to_read,
  )
}

// A tab numbers its own changes, since several may come in one millisecond.
data Change { number: Int, at: Moment }

var latest: Change? = none
var last_kept: Change? = none
var last_refused: Change? = none
var tried_at: MonotonicTime? = none

pub fn note_change() {
  @latest = Change { number: (@latest?.number else 0) + 1, at: Clock.now() }
}

// Keeps the attic if it has changed, and it's time to. `pace` is 0 if it's standing still, or the
// page is going, and then a change is kept at once, unless the browser has just refused it.
pub fn keep_up(attic: World, pace: Size) {
  change = @latest else return
  if change == @last_kept { return }
  now = Clock.monotonic()
  is_early = @tried_at is some(before) and now - before < gap / max(pace, 1)
  if is_early and (pace > 0 or change == @last_refused) { return }

  @tried_at = now
  if pace > 0 { return keep_aside(attic.kept(), change) }
  keep_aside.stop()
  store(text_of(attic.kept()), change)
}

// While the wasps are flying, another core does the packing, so that no frame is late.
action keep_aside(kept: Kept, change: Change) {
  skip if running

  store(await worker.run(() => text_of(kept)) else text_of(kept), change)
}

fn text_of(kept: Kept) -> Text { codec.base64(packing.pack(kept)) }

fn store(text: Str, change: Change) {
  if is_out_of_date(change) {
    @last_kept = change
  } else if Storage.set(:local, attic_key, text) {
    _ = Storage.set(:local, changed_key, "{change.at.ms()}")
    @last_kept = change
  } else {
    if @last_refused is none { say_it_cannot_keep() }
    @last_refused = change
  }
}

// Whether another tab has kept a later change. A time that's still to come is from a clock that was
// wrong, and mustn't stop all keeping.
fn is_out_of_date(change: Change) -> Bool {
  theirs = Storage.get(:local, changed_key)?.to_int() else return false
  change.at.ms() < theirs <= Clock.now().ms()
}
