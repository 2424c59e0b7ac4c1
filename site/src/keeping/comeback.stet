// The attic that's kept for coming back. It's stored as text, since a browser takes that at once,
// even from a page that's closing.
import codec
import worker
import widgets/toasts
import ../world { Kept, World }
import ./packing

pub const attic_key = "attic"

// When a person last touched that attic, in milliseconds, which is how two tabs settle whose is
// kept. It's missing if nobody has.
pub const touched_key = "attic touched at"

// A running attic is kept this often, in its own time, so fast forward keeps it more often.
const gap = 3s

// These two are only said once, so they stay for longer than most toasts do.
const time_to_read = 15s

// It's none on a first visit, or if what was kept is damaged, in which case the page says so.
pub fn open_last_attic() -> World? {
  text = try Storage.get(:local, attic_key)
  if codec.from_base64(text) is some(packed) and packing.unpack(packed) is some(attic) {
    return attic
  }

  toasts.show("The last attic couldn't be opened.", kind: :warning, duration: time_to_read)
  none
}

// The touch of an attic that's lost mustn't stop the next one being kept.
pub fn forget_last_touch() { _ = Storage.set(:local, touched_key, none) }

pub fn say_it_cannot_keep() {
  toasts.show(
    "This browser can't keep the attic. Download it from the shelf.",
    kind: :warning,
    duration: time_to_read,
  )
}

// ## Changes

// A tab numbers its own changes. `touched_at` is when a person last touched its attic, if ever.
data Change { number: Int, touched_at: Moment? }

var latest: Change? = none

// A change is settled once it has been kept, or has lost to another tab's attic. One that the
// browser has refused is tried again.
var last_settled: Change? = none
var last_refused: Change? = none
var tried_at: MonotonicTime? = none

pub fn note_time_passing() { note_change(@latest?.touched_at) }

// A touch counts as later than the one that's kept, even if the clock has been put back since.
pub fn note_touch() {
  now = Clock.now()
  note_change(if kept_touch() is some(kept) and kept >= now { kept + 1ms } else { now })
}

fn note_change(touched_at: Moment?) {
  @latest = Change { number: (@latest?.number else 0) + 1, touched_at }
}

fn unsettled_change() -> Change? {
  if @latest == @last_settled { none } else { @latest }
}

// ## Keeping them

// This is for each frame. It keeps a running attic now and then, and one that's standing still as
// soon as it changes. `pace` is how many times faster than the clock the attic is running.
pub fn keep_up(attic: World, pace: Size) {
  if pace == 0 { return keep_at_once(attic) }
  change = unsettled_change() else return
  if has_tried_within(gap / pace) { return }
  @tried_at = Clock.monotonic()
  keep_aside(attic.kept(), change)
}

// Keeps any change before it returns, as a page that's closing has to. It only holds back one that
// the browser has just refused.
pub fn keep_at_once(attic: World) {
  change = unsettled_change() else return
  if change == @last_refused and has_tried_within(gap) { return }
  @tried_at = Clock.monotonic()
  keep_aside.stop()
  store(text_of(attic.kept()), change)
}

fn has_tried_within(span: Duration) -> Bool {
  @tried_at is some(before) and Clock.monotonic() - before < span
}

// While the wasps are flying, another core does the packing, so that no frame is late.
action keep_aside(kept: Kept, change: Change) {
  skip if running

  store(await worker.run(() => text_of(kept)) else text_of(kept), change)
}

fn text_of(kept: Kept) -> Text { codec.base64(packing.pack(kept)) }

fn store(text: Str, change: Change) {
  if is_out_of_date(change) or write(text, change.touched_at) {
    @last_settled = change
  } else {
    if @last_refused is none { say_it_cannot_keep() }
    @last_refused = change
  }
}

// It returns false if the browser refuses.
fn write(text: Str, touched_at: Moment?) -> Bool {
  stamp: Text? = touched_at.map(at => "{at.ms()}")
  Storage.set(:local, attic_key, text) and Storage.set(:local, touched_key, stamp)
}

// Whether another tab has kept an attic that was touched since this one was.
fn is_out_of_date(change: Change) -> Bool {
  theirs = kept_touch() else return false
  mine = change.touched_at else return true
  mine < theirs
}

fn kept_touch() -> Moment? {
  Moment.checked_from_ms(try Storage.get(:local, touched_key)?.to_int())
}
