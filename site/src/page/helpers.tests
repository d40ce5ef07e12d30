// The helpers that the page's tests share. Each `x` and `y` is a place in the world.
import shading { Vec2, vec2 }
import test_tabs { BoundingBox, BrowserTab, TestColor, css, open_blank_tab, wait }

// ## Opening the page

// The picture is made 1400 by 680, so it shows the world at a width to a pixel.
pub fn open_playground() -> BrowserTab {
  tab = open_blank_tab()
  tab.add_gpu()
  tab.resize(1400, 680)
  tab.set_frame_rate(15)
  tab.set_gpu_drawing(false)
  tab.visit("/")
  tab.resize(1400, 680 + tab.bounding_box(css(".tray")).height.round().to_int_clamped(0, 400))
  play_for(tab, 0s)
  tab
}

// She sits still at 1440, with the pivot at 855, so the plank stays nearly level for a while.
pub fn open_still_playground() -> BrowserTab {
  tab = open_playground()
  tab.click("Teacher sits still")
  tab.type("Slide the teacher", "1440")
  wait(1s)
  tab
}

// Lets time pass without drawing, which is slow in a test, and then draws two frames.
pub fn play_for(tab: BrowserTab, time: Duration) {
  wait(time)
  tab.set_gpu_drawing(true)
  wait(140ms)
  tab.set_gpu_drawing(false)
}

// ## From places to pixels

// How far a place in the world is from the picture's left and top, in pixels. The picture shows
// from x = 240 to 1640, unless it's wider than 1400 by 680, and y = 120 is three quarters of the
// way down. These tests check camera.stet, so they don't ask it.
pub fn pixel_of(picture: BoundingBox, place: Vec2) -> (F64, F64) {
  // It's drawn at a whole number of pixels.
  (width, height) = (picture.width.round(), picture.height.round())
  expect width * 680.0 <= height * 1400.0
  scale = width / 1400.0
  ((F64(place.x) - 240.0) * scale, height * 0.75 + (120.0 - F64(place.y)) * scale)
}

pub fn pixel_at(tab: BrowserTab, x: Int, y: Int) -> (F64, F64) {
  pixel_of(tab.bounding_box(css("canvas")), vec2(F32(x), F32(y)))
}

// ## Looking at the picture

pub fn color_at(tab: BrowserTab, x: Int, y: Int) -> TestColor {
  (across, down) = pixel_at(tab, x, y)
  tab.color_at(css("canvas"), across, down)
}

// The colors at every eighth width along a level line.
pub fn colors_along(tab: BrowserTab, from: Int, to: Int, y: Int) -> List<TestColor> {
  List.filled_by((to - from) / 8 + 1, k => color_at(tab, from + k * 8, y))
}

pub fn is_near(color: TestColor, hex: Int, slack: Int = 12) -> Bool {
  gaps = [Int(color.r) - (hex >> 16), Int(color.g) - ((hex >> 8) & 255), Int(color.b) - (hex & 255)]
  gaps.all(gap => gap.abs() <= slack)
}

pub fn is_wood(color: TestColor) -> Bool { Int(color.r) - 30 > color.g > Int(color.b) + 30 }

// ## Touching it

pub fn point_at(tab: BrowserTab, x: Int, y: Int) {
  (across, down) = pixel_at(tab, x, y)
  tab.point_at(css("canvas"), across, down)
}

pub fn drag(tab: BrowserTab, from: Int, to: Int, y: Int) {
  point_at(tab, from, y)
  tab.pointer_down()
  point_at(tab, to, y)
  tab.pointer_up()
}

pub fn finger_down(tab: BrowserTab, finger: Int, x: Int, y: Int) {
  (across, down) = pixel_at(tab, x, y)
  tab.finger_down(css("canvas"), across, down, finger: finger)
}

pub fn finger_move(tab: BrowserTab, finger: Int, x: Int, y: Int) {
  (across, down) = pixel_at(tab, x, y)
  tab.finger_move(css("canvas"), across, down, finger: finger)
}

// ## Reading the page

// The grains that are said to be in toddlers, on the move, in the bucket, in the dunes, and in all.
pub fn tally(tab: BrowserTab) -> List<Int> {
  tab.texts(css(".tally b")).filter_map(figure => figure.replace(",", "").to_int())
}

pub fn kilograms(tab: BrowserTab) -> List<F64> {
  tab.texts(css(".weight")).filter_map(weight => weight.replace(" kg", "").to_float())
}

// The tea in the cup, drunk and spilt, and the seconds held level.
pub fn figures(tab: BrowserTab) -> List<Int> {
  tab.texts(css(".figures dd")).filter_map(figure => figure.cut(' ').0.to_int())
}
