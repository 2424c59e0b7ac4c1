// A world does the same thing wherever it runs. So a test of the picture runs a twin of the page's
// world, asks it where things are, and looks for them there.
import math
import shading { Vec2 }
import test_tabs { BoundingBox, BrowserTab, TestColor, css, open_blank_tab, role, wait }
import ./attics { Picture, run_for }
import ./nest/geometry { center_of }
import ./rules/grid
import ./rules/paper { Dye }
import ./world { World }

pub const canvas = css("canvas")
pub const frame_time = 250ms

// `box` is the canvas.
pub data Visit { tab: BrowserTab, twin: World, box: BoundingBox }

// Visits that name the same browser share what it has kept.
pub fn Visit.new(
  seed: Int,
  width: Int = 1280,
  height: Int = 800,
  browser: Str = "tab",
  has_touch_screen: Bool = false,
) -> Visit {
  tab = open_blank_tab(browser: browser)
  if has_touch_screen { tab.add_touch_screen() }
  tab.add_gpu()
  tab.resize(width, height)
  tab.set_frame_rate(4)
  tab.visit("/")
  tab.set_gpu_drawing(false)
  box = tab.bounding_box(canvas)
  Visit { tab, twin: World.furnished(picture_in(box).aspect(), seed), box }
}

fn picture_in(box: BoundingBox) -> Picture { Picture { width: box.width, height: box.height } }

// ## The window, and time passing

// Gives the window another size, and lets no time pass.
pub fn Visit.turn(edit self, width: Int, height: Int) {
  @tab.resize(width, height)
  @box = @tab.bounding_box(canvas)
}

// Lets some frames pass, and draws the last.
pub fn Visit.watch(edit self, frames: Size) {
  for frame in 1..=frames {
    @tab.set_gpu_drawing(frame == frames)
    wait(frame_time)
    @twin.step(0.25)
  }
}

// Draws one frame, and leaves the twin as it is.
pub fn Visit.draw(self) {
  @tab.set_gpu_drawing(true)
  wait(frame_time)
  @tab.set_gpu_drawing(false)
}

// Fast-forwards a paused page by some of the world's seconds, and pauses it again. With the draft
// in hand, the pointer can be pressed at a place for all of that time.
pub fn Visit.skip_ahead(edit self, seconds: Size, draft_at: Vec2? = none) {
  @tab.click("Fast forward")
  @tab.click("Pause")
  if draft_at is some(at) {
    @twin.draft.blow(@point_at(at), 1)
    @tab.pointer_down()
  }

  wait(frame_time * seconds)
  if draft_at is not none { @tab.pointer_up() }
  @tab.click("Pause")
  @tab.click("Fast forward")
  run_for(edit @twin, seconds, step: 1)
  @twin.draft.stop()

  // The tally shows that the two have kept in step.
  wait(500ms)
  expect arcs_shown(@tab) == @twin.laid_at.size
}

pub fn Visit.reload(self) {
  @tab.reload()
  @tab.set_gpu_drawing(false)
  wait(frame_time * 2)
}

// ## Pixels and places

// The place in the room that's at a pixel of the picture.
pub fn Visit.place_at(self, x: F64, y: F64) -> Vec2 { picture_in(@box).place_at(x, y, @twin) }

fn Visit.pixel_of(self, at: Vec2) -> (F64, F64) { picture_in(@box).pixel_of(at, @twin) }

// The mouse can only be at a whole pixel.
pub fn Visit.pixel_near(self, at: Vec2) -> (F64, F64) {
  (x, y) = @pixel_of(at)
  (x.round(), y.round())
}

// Where the mouse really goes, when it's sent to a place.
fn Visit.place_near(self, at: Vec2) -> Vec2 {
  (x, y) = @pixel_near(at)
  @place_at(x, y)
}

// ## What a person does

// Points at a place, and returns where the mouse really went.
pub fn Visit.point_at(self, at: Vec2) -> ignorable Vec2 {
  (x, y) = @pixel_near(at)
  @tab.point_at(canvas, x, y)
  @place_at(x, y)
}

// Taps a pixel of the picture, with the tool that's in hand.
pub fn Visit.tap(self, x: F64, y: F64) {
  @tab.point_at(canvas, x, y)
  @tab.pointer_down()
  @tab.pointer_up()
}

// Chooses a tool or a color by its button, and taps a pixel.
pub fn Visit.tap_with(self, button: Str, x: F64, y: F64) {
  @tab.click(button)
  @tap(x, y)
}

// Taps a place with paper of a color, and expects a sheet to go up in the twin too.
pub fn Visit.pin_sheet(edit self, dye: Dye, at: Vec2) {
  (x, y) = @pixel_near(at)
  @tap_with("{dye.label} paper", x, y)
  expect @twin.offer_sheet(dye, @place_near(at))
}

// Drags from one pixel of the picture to another, with the tool that's in hand.
pub fn Visit.drag(self, from: (F64, F64), to: (F64, F64)) {
  @tab.point_at(canvas, from.0, from.1)
  @tab.pointer_down()
  @tab.point_at(canvas, to.0, to.1)
  @tab.pointer_up()
}

// The same, once a rafter has been put in hand.
pub fn Visit.draw_rafter(self, from: (F64, F64), to: (F64, F64)) {
  @tab.click("Rafter")
  @drag(from, to)
}

// Draws a rafter between two places on a paused page, and expects a swarm to come to the twin's.
pub fn Visit.found_nest(edit self, from: Vec2, to: Vec2) {
  @draw_rafter(@pixel_near(from), @pixel_near(to))
  wait(frame_time)
  (start, end) = (@place_near(from), @place_near(to))
  expect attics.draw_rafter(edit @twin, start, end)
}

pub fn Visit.finger_down(self, finger: Int, at: Vec2) {
  (x, y) = @pixel_of(at)
  @tab.finger_down(canvas, x, y, finger: finger)
}

pub fn Visit.finger_move(self, finger: Int, to: Vec2) {
  (x, y) = @pixel_of(to)
  @tab.finger_move(canvas, x, y, finger: finger)
}

// It leaves a rafter in hand.
pub fn Visit.start_again(self) {
  @tab.click("Start again")
  @tab.click("Empty the attic")
}

// ## What the picture shows

pub fn Visit.color_at(self, at: Vec2) -> TestColor {
  (x, y) = @pixel_of(at)
  @tab.color_at(canvas, x, y)
}

pub fn Visit.is_clear_of_wasps(self, at: Vec2) -> Bool {
  @twin.swarm.wasps.all(wasp => (wasp.body.at - wasp.body.facing * 1.2 - at).length() > 2.8)
}

pub fn Visit.is_clear_of_sheets(self, at: Vec2) -> Bool {
  @twin.sheets().all(sheet => (sheet.pinned.at - at).length() > 7.5)
}

pub fn brightness(color: TestColor) -> Int { max(color.r, max(color.g, color.b)) }
pub fn is_wood(color: TestColor) -> Bool { color.b + 30 < color.g + 20 < color.r < 190 }
pub fn is_wall(color: TestColor) -> Bool { color.r < color.b < 90 }

// It's one flat mauve, so a board, a beam or a ray of light would show as another color.
pub fn is_surround(color: TestColor) -> Bool { (color.r, color.g, color.b) == (102, 86, 99) }

// The dye that a color is most like, however brightly it's lit.
pub fn dye_of(color: TestColor) -> Dye? {
  if brightness(color) < 90 { return none }
  Dye.all.min_by(dye => {
    (r, g, b) = (Int(dye.hex >> 16), Int((dye.hex >> 8) & 255), Int(dye.hex & 255))
    (mine, its) = (brightness(color), max(r, max(g, b)))
    (color.r * its - r * mine).abs() * 255 / its
      + (color.g * its - g * mine).abs() * 255 / its
      + (color.b * its - b * mine).abs() * 255 / its
  })
}

fn Visit.dye_at(self, at: Vec2) -> Dye? {
  @twin.building.ledger.arcs[try @twin.building.envelope.arc_at(at)].dye
}

// A shell shades those that it lies over, for about a tile beyond its edge.
pub fn Visit.is_in_shadow(self, at: Vec2) -> Bool {
  shells = @twin.building.envelope.shells
  shown = shells.find_where(shell => shell.arc_at(at) is not none) else panic("no arc")
  shells[..shown].any(shell => any k in 0..16 {
    shell.arc_at(at + shading.direction(F32(k) * math.tau / 16)) is not none
  })
}

// Tiles of one kind that have arcs of one color all round them, so that a pixel isn't a blend.
pub fn Visit.bands(self, kind: grid.Tile = :paper) -> List<(Vec2, Dye)> {
  tiles = @twin.building.cutaway.tiles
  var bands = List<(Vec2, Dye)>()
  for spot, tile in tiles {
    is_by_the_cut =
      kind == :paper and grid.around(spot, 1).any(near => tiles[near] is :hollow | :wood)
    if tile != kind or is_by_the_cut { continue }

    at = center_of(spot)
    dye = @dye_at(at) else continue
    is_band = every k in 0..64 {
      @dye_at(at + shading.direction(F32(k) * 2.4) * (F32(k) * 0.006)) == dye
    }

    if is_band and @is_clear_of_wasps(at) { bands.push((at, dye)) }
  }

  bands
}

// ## What the page says

pub fn arcs_shown(tab: BrowserTab) -> Int {
  tally_shown(tab).cut(' ').0.replace(",", "").to_int() else panic("no count of arcs")
}

pub fn tally_shown(tab: BrowserTab) -> Text { tab.texts(css(".tally"))[0] }

// A mouse that rests on it brings up a tooltip with the same word.
pub const pause_button = role(:button, "Pause")

pub fn is_paused(tab: BrowserTab) -> Bool { tab.attribute(pause_button, "aria-pressed") == "true" }

// Whether it's paused, with the notice. The notice and its button never show apart.
pub fn is_welcoming(tab: BrowserTab) -> Bool {
  has_notice = tab.is_visible("Here is your attic, as you left it.")
  expect tab.is_visible("Carry on") == has_notice and (is_paused(tab) or not has_notice)
  has_notice
}
