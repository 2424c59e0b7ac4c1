// The attic that's kept for coming back. It's stored as text, since a browser takes that at once,
// even from a page that's closing.
import codec
import worker
import widgets/toasts
import ../world { Kept, World }
import ./packing

pub const attic_key = "attic"

// When a person last touched that attic, in milliseconds, which is how two tabs settle whose is
// kept. It's missing if nobody has.
pub const touched_key = "attic touched at"

// A running attic is kept this often, in its own time, so fast forward keeps it more often.
const gap = 3s

// These two are only said once, so they stay for longer than most toasts do.
const time_to_read = 15s

// It's none on a first visit, or if what was kept is damaged.
pub fn last_attic() -> World? {
  if Storage.get(:local, attic_key) is some(text) {
    if codec.from_base64(text) is some(packed) and packing.unpack(packed) is some(attic) {
      return attic
    }

    toasts.show("The last attic couldn't be opened.", kind: :warning, duration: time_to_read)
  }

  // The touch of an attic that's lost mustn't stop the next one being kept.
  _ = Storage.set(:local, touched_key, none)
  none
}

pub fn say_it_cannot_keep() {
  toasts.show(
    "This browser can't keep the attic. Download it from the shelf.",
    kind: :warning,
    duration: time_to_read,
  )
}

// A tab numbers its own changes. `touched_at` is when a person last touched its attic, if ever.
data Change { number: Int, touched_at: Moment? }

var latest: Change? = none
var last_kept: Change? = none
var last_refused: Change? = none
var tried_at: MonotonicTime? = none

pub fn note_time_passing() { note_change(@latest?.touched_at) }

// A touch counts as later than the one that's kept, even if the clock has been put back since.
pub fn note_touch() {
  now = Clock.now()
  note_change(if kept_touch() is some(kept) and kept >= now { kept + 1ms } else { now })
}

fn note_change(touched_at: Moment?) {
  @latest = Change { number: (@latest?.number else 0) + 1, touched_at }
}

// Keeps the attic if it has changed, and it's time to. `pace` is 0 if it's standing still, or the
// page is going, and then a change is kept at once, unless the browser has just refused it.
pub fn keep_up(attic: World, pace: Size) {
  change = @latest else return
  if change == @last_kept { return }
  now = Clock.monotonic()
  is_early = @tried_at is some(before) and now - before < gap / max(pace, 1)
  if is_early and (pace > 0 or change == @last_refused) { return }

  @tried_at = now
  if pace > 0 { return keep_aside(attic.kept(), change) }
  keep_aside.stop()
  store(text_of(attic.kept()), change)
}

// While the wasps are flying, another core does the packing, so that no frame is late.
action keep_aside(kept: Kept, change: Change) {
  skip if running

  store(await worker.run(() => text_of(kept)) else text_of(kept), change)
}

fn text_of(kept: Kept) -> Text { codec.base64(packing.pack(kept)) }

fn store(text: Str, change: Change) {
  touch: Text? = change.touched_at.map(at => "{at.ms()}")
  if is_out_of_date(change) {
    @last_kept = change
  } else if Storage.set(:local, attic_key, text) and Storage.set(:local, touched_key, touch) {
    @last_kept = change
  } else {
    if @last_refused is none { say_it_cannot_keep() }
    @last_refused = change
  }
}

// Whether another tab has kept an attic that was touched since this one was.
fn is_out_of_date(change: Change) -> Bool {
  theirs = kept_touch() else return false
  mine = change.touched_at else return true
  mine < theirs
}

fn kept_touch() -> Moment? {
  Moment.checked_from_ms(try Storage.get(:local, touched_key)?.to_int())
}
