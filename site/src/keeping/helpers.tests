// Helpers for any test of the page that reads what's kept, or uses the shelf.
import codec
import test_tabs { BrowserTab, css, wait }
import ../visits { Visit, frame_time, is_paused }
import ../world { World }
import ./comeback { attic_key }
import ./packing

pub const cannot_keep = "This browser can't keep the attic. Download it from the shelf."

// ## Coming back

// The attic that's kept at this moment, which may be a few seconds behind the page's.
pub fn kept_in(tab: BrowserTab) -> World {
  text = tab.stored(:local, attic_key) else panic("nothing is kept")
  packing.unpack(codec.from_base64(text) else panic("not base64")) else panic("not an attic")
}

// The attic with all that has been done to it so far. This waits until that has been kept, which
// is at once if it's paused, and within three seconds if it's running.
pub fn latest_attic(tab: BrowserTab) -> World {
  wait(if is_paused(tab) { frame_time } else { 3.5s })
  kept_in(tab)
}

// It leaves the page first, which would otherwise keep a good attic on its way out.
pub fn visit_with_damage(visit: Visit, damaged: Str) {
  visit.tab.click("Pause")
  wait(1s)
  visit.tab.store(:local, attic_key, damaged)
  visit.reload()
}

// ## The shelf

// The tally under the picture catches up within half a second.
pub fn show_shelf(tab: BrowserTab) {
  tab.click("Shelf")
  wait(frame_time * 3)
}

pub fn shelve(tab: BrowserTab, name: Str) {
  tab.type("Name", name)
  tab.click("Put this attic on the shelf")
}

// Presses a button that opens an attic, and agrees.
pub fn open_by(tab: BrowserTab, button: Str) {
  tab.click(button)
  tab.click("Open it")
  wait(frame_time * 3)
}

pub fn choose_file(tab: BrowserTab, name: Str, contents: [u8]) {
  tab.add_file(name, "application/octet-stream", contents)
  tab.type(css("input[type=file]"), name)
}

pub fn names_in(tab: BrowserTab) -> List<Text> { tab.texts(css(".shelf ul strong")) }
