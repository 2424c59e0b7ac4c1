import shading { vec2 }
import test_tabs { BrowserTab, css, wait }
import ../world { first_seed }
import ../visits { Visit, arcs_shown, frame_time, is_paused, is_welcoming, tally_shown }
import ./helpers { cannot_keep, choose_file, kept_in, names_in, open_by, shelve, show_shelf }

with test_tabs

const not_an_attic = "That isn't an attic that I can open."
const bad_name = "Give it a name of 1 to 30 characters."

fn tallies_in(tab: BrowserTab) -> List<Text> { tab.texts(css(".shelf ul small")) }

fn stored_at(tab: BrowserTab, place: Str) -> List<u8>? {
  tab.stored_file(cupboard.prefix + place)?.body
}

test "the picture is the size that it was before there was a shelf" {
  tab = test_tabs.open_tab("/")
  expect tab.bounding_box(css("canvas")).height.round() == 714.0

  // The toolbar takes another row just below 543 and 892 pixels.
  for (width, height) in [(320, 519), (390, 535), (542, 546), (543, 586), (891, 634), (892, 674)] {
    tab.resize(width, 760)
    expect tab.bounding_box(css("canvas")).height.round() == F64(height)
    button = tab.bounding_box("Shelf")
    expect button.width >= 24.0 and button.x + button.width <= F64(width)
  }
}

test "so it is on a touch screen, whose buttons are larger" {
  tab = test_tabs.open_blank_tab()
  tab.add_touch_screen()
  tab.visit("/")
  for (width, height) in [
    (320, 495), (390, 511), (614, 522), (616, 563), (1006, 611), (1008, 663),
  ] {
    tab.resize(width, 760)
    expect tab.bounding_box(css("canvas")).height.round() == F64(height)
    expect tab.bounding_boxes(css(".switches button")).all(button => button.width >= 32.0)
  }
}

test "the wasps wait while the shelf is open" {
  set_time_limit(10m)
  tab = Visit(first_seed).tab
  show_shelf(tab)
  expect tab.is_visible("There's nothing on the shelf yet.")
  arcs = arcs_shown(tab)
  wait(10s)
  expect arcs_shown(tab) == arcs
  tab.press("escape")
  wait(10s)
  expect arcs_shown(tab) > arcs + 20 and not is_paused(tab)
}

test "the shelf lists ten attics, the latest first, and asks before one is replaced" {
  set_time_limit(10m)
  tab = Visit(first_seed).tab
  show_shelf(tab)
  for name in "A B C D E F G H I J".words() { shelve(tab, name) }
  expect names_in(tab).join(" ") == "J I H G F E D C B A"
  (first_tally, stored) = (tally_shown(tab), stored_at(tab, "c"))
  expect tallies_in(tab) == List.filled(10, first_tally)

  tab.click("Close")
  wait(5s)
  show_shelf(tab)
  shelve(tab, "K")
  expect tab.is_visible("The shelf is full. Remove one first.")
  shelve(tab, "c")
  expect tab.is_visible("Replace “C”?")
  tab.click("Cancel")
  expect names_in(tab).join(" ") == "J I H G F E D C B A" and stored_at(tab, "c") == stored

  shelve(tab, "c")
  tab.click("Replace it")
  expect names_in(tab).join(" ") == "c J I H G F E D B A"
  expect tallies_in(tab)[..2] == [tally_shown(tab), first_tally] and tally_shown(tab) != first_tally

  for name in ["   ", "x".repeat(31)] {
    tab.type("Name", name)
    expect not tab.is_visible(bad_name)
    tab.click("Put this attic on the shelf")
    expect tab.is_visible(bad_name) and names_in(tab).size == 10
  }
}

test "what's on the shelf is a copy, which opens paused, and the first nest opens running" {
  set_time_limit(10m)
  var visit = Visit(first_seed)
  tab = visit.tab
  tab.click("Keep the paper coming")
  wait(2s)
  show_shelf(tab)
  shelve(tab, "  Class 2B ")
  (tally, stored) = (tally_shown(tab), stored_at(tab, "class 2b"))
  expect names_in(tab) == ["Class 2B"] and tallies_in(tab) == [tally]

  tab.click("Close")
  wait(1m)
  tab.click("Keep the paper coming")
  visit.start_again()
  visit.reload()
  show_shelf(tab)
  expect names_in(tab) == ["Class 2B"] and stored_at(tab, "class 2b") == stored
  for button in ["Open Class 2B", "Remove Class 2B", "The first nest"] {
    tab.click(button)
    tab.click("Cancel")
    wait(1s)
    expect tally_shown(tab) == "0 arcs · 0 cells · 0 wasps" and tallies_in(tab) == [tally]
  }

  tab.click("Close")
  tab.click("Carry on")
  show_shelf(tab)
  open_by(tab, "Open Class 2B")
  expect is_welcoming(tab) and tally_shown(tab) == tally
  expect tab.attribute("Keep the paper coming", "aria-pressed") == "false"
  expect narrator.report(kept_in(tab)).tally() == tally

  visit.turn(768, 1024)
  show_shelf(tab)
  tab.click("The first nest")
  tab.click("Open it")
  expect not is_paused(tab) and not is_welcoming(tab)
  tab.click("Pause")
  wait(1s)
  first = World.furnished(F32(visit.box.width) / F32(visit.box.height.round()), first_seed)
  expect packing.pack(kept_in(tab).kept()) == packing.pack(first.kept())

  show_shelf(tab)
  expect tallies_in(tab) == [tally]
  tab.click("Remove Class 2B")
  tab.click("Remove it")
  expect names_in(tab).is_empty() and stored_at(tab, "class 2b") is none
}

test "a damaged attic on the shelf is refused, can be removed, and harms no other" {
  set_time_limit(10m)
  visit = Visit(first_seed)
  tab = visit.tab
  show_shelf(tab)
  for name in ["Good", "Cut short", "Wiped"] { shelve(tab, name) }
  whole = stored_at(tab, "cut short") else panic("not stored")
  tab.store_file(cupboard.prefix + "cut short", whole[..whole.size / 2])
  tab.store_file(cupboard.prefix + "wiped", "")
  wait(frame_time)
  expect names_in(tab) == ["Cut short", "Good", "wiped"]

  for name in ["Cut short", "wiped"] {
    tab.click("Open {name}")
    expect tab.is_visible(not_an_attic) and not tab.is_visible("Open it")
    tab.click("Dismiss")
    tab.click("Remove {name}")
    tab.click("Remove it")
  }

  expect names_in(tab) == ["Good"]
  open_by(tab, "Open Good")
  expect is_welcoming(tab)
}

test "an attic that has lost its label is listed in small letters, and its row says so" {
  set_time_limit(10m)
  tab = Visit(first_seed).tab
  show_shelf(tab)
  shelve(tab, "Class 2B")
  tab.store_file(cupboard.prefix + "class 2b", "")
  wait(frame_time)
  expect names_in(tab) == ["class 2b"] and tallies_in(tab) == ["Its label can't be read."]
}

test "a download is named after the program" {
  set_time_limit(10m)
  tab = Visit(first_seed).tab
  show_shelf(tab)
  tab.click("Download this attic")
  expect tab.downloads().map(file => file.name) == ["Paper of Many Colors.attic"]
}

test "a full browser says so each time, and the shelf keeps what it had" {
  set_time_limit(10m)
  visit = Visit(first_seed)
  tab = visit.tab
  show_shelf(tab)
  shelve(tab, "Class 2B")
  tally = tally_shown(tab)
  tab.click("Close")
  tab.set_storage_full(true)
  wait(30s)
  show_shelf(tab)
  for name in ["Class 2B", "class 2b", "Class 3"] {
    expect not tab.is_visible(cannot_keep)
    shelve(tab, name)
    if name != "Class 3" { tab.click("Replace it") }
    expect tab.is_visible(cannot_keep)
    expect names_in(tab) == ["Class 2B"] and tallies_in(tab) == [tally]
    tab.click("Dismiss")
  }

  tab.click("Download this attic")
  downloaded = packing.unpack(tab.downloads()[0].body) else panic("not an attic")
  expect narrator.report(downloaded).tally() == tally_shown(tab) and tally_shown(tab) != tally
  open_by(tab, "Open Class 2B")
  expect tally_shown(tab) == tally

  tab.set_storage_full(false)
  tab.click("Carry on")
  helpers.visit_with_damage(visit, "eggs")
  expect tab.is_visible("The last attic couldn't be opened.") and not is_paused(tab)
  show_shelf(tab)
  open_by(tab, "Open Class 2B")
  expect is_welcoming(tab) and tally_shown(tab) == tally
}

test "a file opens on another device in its own shape, and a bad one changes nothing" {
  set_time_limit(10m)
  var home = Visit(first_seed)
  home.tab.click("Pause")
  home.found_nest(home.place_at(920.0, 215.0), home.place_at(1275.0, 215.0))
  home.skip_ahead(20)
  show_shelf(home.tab)
  home.tab.click("Download this attic")
  (file, tally) = (home.tab.downloads()[0], tally_shown(home.tab))
  expect file.body == packing.pack(home.twin.kept())
  home.tab.close()

  var away = Visit(first_seed, width: 768, height: 1024, browser: "tablet")
  tab = away.tab
  show_shelf(tab)
  before = (tally_shown(tab), tab.stored(:local, comeback.attic_key))
  not_attics: List<List<u8>> = [[], concat(["eggs\nmilk\n"]), file.body[..file.body.size / 2]]
  for k, contents in not_attics + packing.broken_files(home.twin) {
    choose_file(tab, "bad {k}", contents)
    expect tab.is_visible(not_an_attic) and not tab.is_visible("Open it")
    tab.click("Dismiss")
  }

  choose_file(tab, file.name, file.body)
  tab.click("Cancel")
  wait(1s)
  expect (tally_shown(tab), tab.stored(:local, comeback.attic_key)) == before

  choose_file(tab, file.name, file.body)
  tab.click("Open it")
  away.twin = home.twin
  away.turn(768, 1024)
  wait(1s)
  away.draw()
  expect is_welcoming(tab) and tally_shown(tab) == tally and tab.texts(css(".tag")) == ["1", "2"]
  size = home.twin.size
  for corner in [vec2(0.5, 0.5), vec2(size.x - 0.5, 0.5), vec2(0.5, size.y - 0.5), size - 0.5] {
    expect visits.is_wall(away.color_at(corner))
  }

  expect visits.is_surround(away.color_at(away.place_at(100.0, 600.0)))
}

test "on a phone every row and button of a full shelf can be read and reached" {
  set_time_limit(10m)
  tab = Visit(first_seed, width: 390, height: 760).tab
  show_shelf(tab)
  long = "W".repeat(30)
  for name in "A B C D E F G H I {long}".words() { shelve(tab, name) }
  expect not tab.overflows_horizontally(css(".shelf, .shelf li, .shelf .label"))

  buttons: List<Text> = [
    "Close",
    "Put this attic on the shelf",
    "The first nest",
    "Download this attic",
    "Open a file",
  ]
  for button in buttons + names_in(tab).flat_map(it => ["Open {it}", "Remove {it}"]) {
    tab.hover(button)
    box = tab.bounding_box(button)
    expect box.x >= 0.0 and box.x + box.width <= 390.0 and box.width >= 32.0
    expect box.y >= 0.0 and box.y + box.height <= 760.0 and box.height >= 32.0
  }

  tab.click("Remove {long}")
  expect not tab.overflows_horizontally(css("dialog.confirm"))
}

test "the shelf can be used with only a keyboard" {
  set_time_limit(10m)
  tab = Visit(first_seed).tab
  tab.press_in("Shelf", "enter")
  wait(frame_time)
  for key in ["tab", "a", "enter", "b", "enter"] { tab.press(key) }
  expect names_in(tab) == ["b", "a"]

  for key in ["tab", "tab", "tab", "enter"] { tab.press(key) }
  expect tab.is_visible("Remove “b”?")
  tab.press_in("Remove it", "enter")
  tab.press("tab")
  expect names_in(tab) == ["a"] and tab.is_focused("Open a")

  tab.press("enter")
  tab.press("escape")
  expect tab.is_focused("Open a")
  tab.press("enter")
  tab.press_in("Open it", "enter")
  expect tab.is_focused("Shelf")
  tab.press_in("Carry on", "enter")
  expect not is_paused(tab) and tab.is_focused(css("canvas"))
}
