// The attic that's kept for coming back. It's stored as text, since a browser takes that at once,
// even from a page that's closing.
import codec
import widgets/toasts
import ../world { World }
import ./packing

pub const attic_key = "attic"

// When that attic was last changed, in milliseconds, which is how two tabs settle whose is newer.
pub const changed_key = "attic changed at"

// A running attic is kept this often, in its own time, so fast forward keeps it more often.
const gap = 3s

// These two are only said once, so they stay for longer than most toasts do.
const time_to_read = 15s

// It's none on a first visit, or if what was kept is damaged.
pub fn last_attic() -> World? {
  text = Storage.get(:local, attic_key) else return none
  if codec.from_base64(text) is some(packed) and packing.unpack(packed) is some(attic) {
    return attic
  }

  toasts.show("The last attic couldn't be opened.", kind: :warning, duration: time_to_read)
  none
}

pub fn say_it_cannot_keep() {
  toasts.show(
    "This browser can't keep the attic. Download it from the shelf.",
    kind: :warning,
    duration: time_to_read,
  )
}

// `changed_at` is none if this tab has nothing new to keep. `is_tried` is true if it has tried to
// keep that very change, and the browser refused.
pub type Keeper {
  changed_at: Moment? = none,
  is_tried: Bool = false,
  tried_at: MonotonicTime? = none,
  has_warned: Bool = false,
}

pub fn Keeper.new() -> Keeper { Keeper {} }

pub fn Keeper.note_change(edit self) { (@changed_at, @is_tried) = (Clock.now(), false) }

// Keeps the attic if it has changed, and it's time to. `pace` is 0 if it's standing still, or the
// page is going, and then a change is kept at once.
pub fn Keeper.keep_up(edit self, attic: World, pace: Size) {
  changed_at = @changed_at else return
  now = Clock.monotonic()
  is_early = @tried_at is some(tried_at) and now - tried_at < gap / max(pace, 1)
  if is_early and (pace > 0 or @is_tried) { return }

  (@tried_at, @is_tried) = (now, true)
  if has_later_change(changed_at) or store(attic, changed_at) {
    @changed_at = none
  } else if not @has_warned {
    @has_warned = true
    say_it_cannot_keep()
  }
}

// A time that's still to come is from a clock that was wrong, and mustn't stop all keeping.
fn has_later_change(changed_at: Moment) -> Bool {
  theirs = Storage.get(:local, changed_key)?.to_int() else return false
  changed_at.ms() < theirs <= Clock.now().ms()
}

fn store(attic: World, changed_at: Moment) -> Bool {
  if not Storage.set(:local, attic_key, codec.base64(packing.pack(attic))) { return false }
  _ = Storage.set(:local, changed_key, "{changed_at.ms()}")
  true
}
