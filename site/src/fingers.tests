// Several people share one touch screen, and none gets in another's way.
import shading { Vec2, vec2 }
import test_tabs { BrowserTab, css, role, wait }
import ./controls { Tool }
import ./keeping/helpers { kept_in, latest_attic }
import ./rules/paper
import ./visits { Visit, brightness, canvas, frame_time, is_paused, is_wall, is_wood, pause_button }
import ./world { World, first_seed }

with test_tabs

fn tablet() -> Visit {
  Visit(first_seed, width: 1024, height: 768, has_touch_screen: true)
}

// Puts a finger on the middle of a button.
fn press(tab: BrowserTab, button: Str, finger: Int) {
  box = tab.bounding_box(button)
  tab.finger_down(button, box.width / 2.0, box.height / 2.0, finger: finger)
}

fn tap(tab: BrowserTab, button: Str, finger: Int = 2) {
  press(tab, button, finger)
  tab.finger_up(finger: finger)
  wait(frame_time)
}

test "while one child holds a draft, others can pause, pin up paper and open the shelf" {
  set_time_limit(10m)
  tab = tablet().tab
  tab.finger_down(canvas, 200.0, 250.0)
  tap(tab, pause_button)
  expect is_paused(tab)
  tap(tab, pause_button)
  expect not is_paused(tab)

  tap(tab, "Blue paper")
  tab.finger_down(canvas, 400.0, 560.0, finger: 2)
  tab.finger_up(finger: 2)
  attic = latest_attic(tab)
  sheet = attic.board.find_where(pinned => pinned.is_treat) else panic("no sheet")
  expect attic.building.ledger.sheets[sheet].dye == :blue and attic.draft.force == 1

  tap(tab, "Rafter")
  tab.finger_move(canvas, 200.0, 550.0)
  tab.finger_up()
  after = latest_attic(tab)
  expect after.rafters == attic.rafters and after.draft.force == 0

  tap(tab, "Draft")
  tab.finger_down(canvas, 200.0, 250.0)
  tap(tab, "Shelf")
  expect tab.is_visible("The shelf")
  tap(tab, "Close")
  expect not tab.is_visible("The shelf")
  tab.finger_up()
  expect latest_attic(tab).draft.force == 0

  tap(tab, pause_button)
  expect is_paused(tab)
}

// ## Any button

test "a tap counts just once, whenever another finger comes and goes, and wherever that is" {
  set_time_limit(10m)
  tab = tablet().tab
  tab.click("Lens")

  // The bits of an order say whose turn it is to go down or up.
  orders = List
    .filled_by(16, bits => List.filled_by(4, k => (bits >> k) & 1))
    .filter(order => order.sum() == 2)
  for place in [canvas, css(".story"), role(:button, "Fast forward")] {
    for order in orders {
      before = (is_paused(tab), is_on(tab, "Fast forward"))
      for turn, who in order {
        if order[..turn].has(who) {
          tab.finger_up(finger: who + 1)
        } else {
          press(tab, if who == 0 { pause_button } else { place }, who + 1)
        }
      }

      wait(frame_time)
      flips_speed = place == role(:button, "Fast forward")
      expect (place, order, is_paused(tab), is_on(tab, "Fast forward"))
        == (place, order, not before.0, before.1 != flips_speed)
    }
  }
}

fn is_on(tab: BrowserTab, label: Str) -> Bool {
  tab.attribute(role(:button, label), "aria-pressed") == "true"
}

test "every button does for a second finger just what it does for a lone one" {
  set_time_limit(10m)
  tabs = ["alone", "crowded"].map(browser => {
    visit = Visit(first_seed, width: 1024, height: 768, browser: browser, has_touch_screen: true)
    visit.start_again()
    visit.reload()
    visit.tab
  })

  tabs[1].finger_down(canvas, 200.0, 250.0)
  toolbar = Tool.all.map(tool => Text(tool.label)) + paper.Dye.all.map(dye => "{dye.label} paper")
  others = [
    "Carry on", "Pause", "Cut the nest open", "Show the way in", "Keep the paper coming",
    "Fast forward", "Start again", "Cancel", "Start again", "Empty the attic", "Shelf",
    "Put this attic on the shelf", "Open 2B", "Open it", "Shelf", "Remove 2B", "Remove it",
    "Download this attic", "The first nest", "Cancel", "Close",
  ]
  for label in toolbar + others.map(label => Text(label)) {
    for tab in tabs {
      if label == "Put this attic on the shelf" { tab.type("Name", "2B") }
      tap(tab, role(:button, label))
    }

    wait(frame_time * 2)
    expect (label, tabs[1].screen()) == (label, tabs[0].screen())
  }

  expect tabs[1].downloads().size == 1
}

test "a finger that slides off a button, or whose button is covered meanwhile, doesn't press it" {
  set_time_limit(10m)
  tab = tablet().tab
  tab.finger_down(canvas, 200.0, 250.0)
  press(tab, pause_button, 2)
  tab.finger_move(canvas, 500.0, 500.0, finger: 2)
  tab.finger_up(finger: 2)
  press(tab, pause_button, 2)
  tap(tab, "Shelf", finger: 3)
  tab.finger_up(finger: 2)
  tap(tab, "Close")
  expect not is_paused(tab)
}

test "the buttons work while a finger rests on something that has since gone" {
  set_time_limit(10m)
  visit = tablet()
  tab = visit.tab
  visit.tap_with("Rafter", 100.0, 600.0)
  wait(frame_time)
  tab.finger_down(css(".toast"), 20.0, 10.0)
  tap(tab, "Dismiss")
  wait(1s)
  expect tab.count(css(".toast")) == 0
  tap(tab, pause_button)
  expect is_paused(tab)
}

// ## Any tool

test "a press does what its own tool does and nothing else, whichever is chosen meanwhile" {
  set_time_limit(10m)
  tab = tablet().tab
  for began in Tool.all {
    for chosen in Tool.all {
      before = latest_attic(tab)
      tab.click(began.label)

      // Each stroke has a place of its own, and the finger rests on the nest on its way.
      x = 60.0 + F64(Int(chosen)) * 70.0
      tab.finger_down(canvas, x, 640.0)
      tab.click(chosen.label)
      tab.finger_move(canvas, 512.0, 100.0)
      is_blowing = latest_attic(tab).draft.force == 1
      has_lens = tab.has_text(css(".hint"), "This arc was bite")
      tab.finger_move(canvas, x, 560.0)
      tab.finger_up()

      after = latest_attic(tab)
      sheets = after.board[before.board.size..].count(pinned => pinned.is_treat)
      rafters = after.rafters.size - before.rafters.size
      expect (began, chosen, [Int(is_blowing), sheets, rafters, Int(has_lens)])
        == (began, chosen, [Tool.draft, :paper, :rafter, :lens].map(tool => Int(tool == began)))
    }
  }
}

test "a draft that's lifted while the shelf is open doesn't go on blowing" {
  set_time_limit(10m)
  tab = tablet().tab
  tab.finger_down(canvas, 200.0, 250.0)
  wait(1s)
  tap(tab, "Shelf")
  wait(frame_time)
  expect tab.is_visible("The shelf") and kept_in(tab).draft.force == 1
  tab.finger_up()
  tap(tab, "Close")
  expect latest_attic(tab).draft.force == 0
}

// ## Several hands on the picture

test "two children can touch the picture at once" {
  set_time_limit(10m)
  visit = Visit(first_seed)
  tab = visit.tab
  tab.click("Rafter")
  visit.finger_down(1, vec2(25, 55))
  visit.finger_move(1, vec2(45, 55))
  visit.finger_down(2, vec2(90, 55))
  visit.finger_move(2, vec2(70, 55))
  tab.finger_up(finger: 1)
  tab.finger_up(finger: 2)
  visit.draw()
  expect is_wood(visit.color_at(vec2(35, 55))) and is_wood(visit.color_at(vec2(80, 55)))
  expect is_wall(visit.color_at(vec2(57, 55)))

  // One child's tap doesn't stop another's draft.
  tab.click("Draft")
  visit.finger_down(1, vec2(80, 17))
  visit.finger_down(2, vec2(20, 50))
  tab.finger_up(finger: 2)
  wait(3s)
  expect tab.has_text(css(".story"), "cells are cold, so the wasps are wrapping the right side.")
}

// A stroke is three events: down, move and up. Hand 0 is the mouse, and the others are fingers.
fn stroke_event(visit: Visit, hand: Int, event: Int, from: Vec2, to: Vec2) {
  match (hand, event) {
    (0, 0) => {
      visit.point_at(from)
      visit.tab.pointer_down()
    }
    (0, 1) => _ = visit.point_at(to)
    (0, _) => visit.tab.pointer_up()
    (_, 0) => visit.finger_down(hand, from)
    (_, 1) => visit.finger_move(hand, to)
    else => visit.tab.finger_up(finger: hand)
  }
}

test "each hand draws its own rafter and no other, in whatever order their events come" {
  set_time_limit(10m)
  visit = Visit(first_seed)
  visit.start_again()

  // The bits of an order say whose turn it is. The rafters are all too low for a nest.
  orders = List
    .filled_by(64, bits => List.filled_by(6, k => (bits >> k) & 1))
    .filter(order => order.sum() == 3)
  var middles = List<Vec2>()
  for index, order in orders {
    middle = vec2(8 + F32(index % 10) * 11, 47 + F32(index / 10) * 10)
    hands = [index % 2, 2]
    for turn, who in order {
      row = middle + vec2(0, F32(who) * 5 - 2.5)
      event = order[..turn].count(earlier => earlier == who)
      stroke_event(visit, hands[who], event, row - vec2(3, 0), row + vec2(3, 0))
    }

    middles.push(middle)
  }

  wait(frame_time)
  visit.draw()
  for middle in middles {
    for aside in [vec2(-2, 0), vec2(2, 0)] {
      expect is_wood(visit.color_at(middle + aside - vec2(0, 2.5)))
      expect is_wood(visit.color_at(middle + aside + vec2(0, 2.5)))
    }

    expect brightness(visit.color_at(middle)) < 90
  }
}
