import test_tabs { BrowserTab, TestColor, css, open_blank_tab, open_tab, wait }

with test_tabs

const canvas = css("canvas")

fn open_attic() -> BrowserTab {
  tab = open_blank_tab()
  tab.add_gpu()
  tab.resize(1024, 640)
  tab.set_frame_rate(10)
  tab.visit("/")
  wait(300ms)
  tab
}

// The color at a place in the room, which is 64 tiles high.
fn color_at(tab: BrowserTab, x: F64, y: F64) -> TestColor {
  tab.color_at(canvas, x * 10.0, y * 10.0)
}

fn is_wood(color: TestColor) -> Bool {
  color.r > color.g + 20 and color.g > color.b + 10 and color.r < 180
}

fn is_wall(color: TestColor) -> Bool { color.r < color.b < 90 }

test "the attic has a wall, a window and a beam" {
  tab = open_attic()
  expect is_wall(color_at(tab, 95.0, 10.0)) and is_wood(color_at(tab, 95.0, 3.5))
  expect color_at(tab, 15.0, 16.0).b > 200
}

test "a browser with no GPU is told so" {
  tab = open_tab("/")
  wait(100ms)
  expect tab.is_visible("This page needs a browser that has WebGPU.")
}

test "a sheet hangs on the wall in its own color" {
  color = color_at(open_attic(), 87.0, 32.0)
  expect color.r > 190 and color.g < 90 and color.b < 90
}
