import test_tabs { BrowserTab, TestColor, css, open_blank_tab, open_tab, wait }

with test_tabs

// At this size the canvas shows the world from x = 240 and down from y = 630, a unit to a pixel.
fn open_playground() -> BrowserTab {
  tab = open_blank_tab()
  tab.add_gpu()
  tab.resize(1400, 680)
  tab.set_frame_rate(15)
  tab.visit("/")
  wait(140ms)
  tab
}

// Lets time pass without drawing, which is slow in a test, and then draws.
fn play_for(tab: BrowserTab, time: Duration) {
  tab.set_gpu_drawing(false)
  wait(time)
  tab.set_gpu_drawing(true)
  wait(140ms)
}

fn color_at(tab: BrowserTab, x: Int, y: Int) -> TestColor {
  tab.color_at(css("canvas"), F64(x - 240), F64(630 - y))
}

fn is_wood(color: TestColor) -> Bool { Int(color.r) - 30 > color.g > Int(color.b) + 30 }

test "the plank starts level, and sand of the toddlers' colors gathers under it" {
  set_time_limit(120s)
  tab = open_playground()
  expect is_wood(color_at(tab, 1100, 198)) and is_wood(color_at(tab, 1550, 198))
  play_for(tab, 12s)
  (left, right) = (color_at(tab, 370, 2), color_at(tab, 830, 2))
  expect left.r > left.b and right.b > right.g
}

fn is_near(color: TestColor, hex: Int, slack: Int = 12) -> Bool {
  gaps = [Int(color.r) - (hex >> 16), Int(color.g) - ((hex >> 8) & 255), Int(color.b) - (hex & 255)]
  gaps.all(gap => gap.abs() <= slack)
}

test "nine toddlers sit along the plank, each in a coat of its own color" {
  set_time_limit(120s)
  tab = open_playground()
  coats = [0xf9666d, 0xff9857, 0xffd358, 0x95d85c, 0x52caaa, 0x5ab1ff, 0x717df3, 0xb171f1, 0xff7dc2]
  for k, coat in coats { expect is_near(color_at(tab, 400 + k * 74, 233), coat) }
}

test "the teacher sits at the far end, with an empty bucket and a cup of tea" {
  set_time_limit(120s)
  tab = open_playground()
  expect is_near(color_at(tab, 1430, 250), 0xeeb23c)
  expect is_near(color_at(tab, 1368, 150), 0xe9f8ff)
  expect is_near(color_at(tab, 1504, 282), 0xfffaf0) and is_near(color_at(tab, 1506, 298), 0xa9622c)
}

test "the playground has a sky, a hedge, a lawn and a school" {
  set_time_limit(120s)
  tab = open_playground()
  (sky, hedge, lawn) = (color_at(tab, 520, 625), color_at(tab, 1100, 60), color_at(tab, 1100, -4))
  expect sky.b > 230 and sky.r < 190
  expect is_near(hedge, 0x225353) and lawn.g > 130 > lawn.r > lawn.b
  expect is_near(color_at(tab, 1565, 150), 0xf7e6cc)
}

test "a browser without WebGPU is told so" {
  expect open_tab("/").is_visible("This page needs WebGPU.")
}
