import test_tabs { BrowserTab, TestColor, css, open_blank_tab, open_tab, wait }

with test_tabs

const canvas = css("canvas")

fn open_attic() -> BrowserTab {
  tab = open_blank_tab()
  tab.add_gpu()
  tab.resize(1024, 640)
  tab.set_frame_rate(10)
  tab.visit("/")
  wait(300ms)
  tab
}

// The color at a place in the room, which is 64 tiles high.
fn color_at(tab: BrowserTab, x: F64, y: F64) -> TestColor {
  tab.color_at(canvas, x * 10.0, y * 10.0)
}

fn is_wood(color: TestColor) -> Bool {
  color.r > color.g + 20 and color.g > color.b + 10 and color.r < 180
}

fn is_wall(color: TestColor) -> Bool { color.r < color.b < 90 }

// The colors at every other tile of a rectangle.
fn colors_in(tab: BrowserTab, left: Int, top: Int, right: Int, bottom: Int) -> List<TestColor> {
  var colors = List<TestColor>()
  for y in top..bottom by 2 {
    for x in left..right by 2 { colors.push(color_at(tab, F64(x), F64(y))) }
  }

  colors
}

fn is_bright(color: TestColor) -> Bool { max(color.r, max(color.g, color.b)) > 150 }

test "the first screen has an attic with a striped nest in it" {
  set_time_limit(3m)
  tab = open_attic()
  expect is_wall(color_at(tab, 95.0, 8.0)) and is_wood(color_at(tab, 95.0, 3.5))
  expect color_at(tab, 14.0, 15.0).b > 200

  shells = colors_in(tab, 38, 10, 44, 24)
  expect shells.count(is_bright) > 8
}

test "a browser with no GPU is told so" {
  tab = open_tab("/")
  wait(100ms)
  expect tab.is_visible("This page needs a browser that has WebGPU.")
}
