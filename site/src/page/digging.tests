// Digging, by a press on a dune or by "Dig", and how it's shown.
import test_tabs { BrowserTab, becomes_true, css, wait }
import ./helpers {
  color_at, colors_along, drag, finger_down, is_near, is_wood, kilograms, open_playground, play_for,
  point_at, tally,
}

with test_tabs

// Whether this many spadefuls have come off the dunes, less the little that lands meanwhile.
fn has_dug(tab: BrowserTab, spadefuls: Int, steps: fn()) -> Bool {
  wait(140ms)
  before = tally(tab)[3]
  steps()
  wait(140ms)
  -100 <= spadefuls * 4000 - (before - tally(tab)[3]) < 2000
}

fn can_press(tab: BrowserTab, x: Int, y: Int) -> Bool {
  point_at(tab, x, y)
  wait(140ms)
  tab.count(css("canvas.can-press")) == 1
}

// The spade's yellow, as it is at dusk, among the tops of the dunes that are left of Mabel.
fn spade_at_dune(tab: BrowserTab) -> Int {
  colors_along(tab, 300, 500, 192).count(color => is_near(color, 0xffbf21))
}

// Between the toddlers' heads and the bunting, there's otherwise only the red evening sky.
fn sand_overhead(tab: BrowserTab) -> Int {
  colors_along(tab, 600, 900, 422).count(color => color.r < 215)
}

test "two minutes in, only a press on a dune digs, by mouse or by finger, and not in the gust" {
  set_time_limit(40m)
  tab = open_playground()
  expect tab.has_text(css("hgroup"), "dig dunes") and not can_press(tab, 600, 50)
  play_for(tab, 120s)

  // There's a dune behind the stand, where the dark hedge was.
  expect color_at(tab, 855, 45).b > 120
  expect has_dug(tab, 0, () => drag(tab, 855, 860, 45)) and tab.value("Shift the pivot") == "860"
  for (x, y) in [(600, 500), (600, -20), (1250, 110)] {
    expect not can_press(tab, x, y) and has_dug(tab, 0, () => drag(tab, x, x, y))
  }

  expect can_press(tab, 600, 50) and has_dug(tab, 1, () => tab.pointer_down())
  for k in 0..10 {
    expect has_dug(tab, 0, () => point_at(tab, 600 + k / 5 * 100, 50))
  }

  expect has_dug(tab, 0, () => tab.pointer_up())
  expect has_dug(tab, 2, () => {
    for _ in 0..2 { drag(tab, 500, 500, 50) }
  })

  expect has_dug(tab, 3, () => {
    for finger in 1..=3 { finger_down(tab, finger, 350 + finger * 100, 50) }
    for finger in 1..=3 { tab.finger_up(finger: finger) }
  })

  otto = kilograms(tab)[5]
  expect has_dug(tab, 0, () => drag(tab, 776, 776, 240))
  wait(1.4s)
  expect otto - kilograms(tab)[5] > 0.9

  tab.click("Start again")
  expect not can_press(tab, 700, 50)
}

test "Dig digs once for each press of a key, but not before there's a dune or during the gust" {
  set_time_limit(20m)
  tab = open_playground()
  tab.type("Dampen the sand", "100")
  tab.press_in("Dig", "enter")
  wait(2s)
  expect tally(tab)[2] == 0
  wait(28s)

  expect has_dug(tab, 1, () => tab.key_down("enter"))
  expect has_dug(tab, 0, () => {
    for _ in 0..5 { tab.key_repeat("enter") }
    tab.key_up("enter")
  })

  expect has_dug(tab, 1, () => tab.press("space")) and tab.is_focused("Dig")
  expect has_dug(tab, 2, () => tab.double_click("Dig"))

  wait(2s)
  expect tally(tab)[2] == 16_000 and tally(tab)[3] > 8000

  // The gust drains the bucket, and nothing more comes.
  for button in ["Start again", "Dig"] { tab.click(button) }
  for _ in 0..14 {
    in_bucket = tally(tab)[2]
    wait(140ms)
    expect 0 < tally(tab)[2] < in_bucket
  }
}

test "a dig during the nap is seen at either size of window, and puts the gust off" {
  set_time_limit(60m)
  tab = open_playground()
  expect is_near(color_at(tab, 1498, 24), 0xffcf26)
  wait(205s)
  expect becomes_true(10s, () => tab.is_visible("Shh. Nobody move."))
  tab.click("Tip the bucket")
  play_for(tab, 20s)
  expect tally(tab)[2] == 0 and spade_at_dune(tab) == 0 and sand_overhead(tab) == 0

  tab.click("Dig")
  wait(600ms)
  for (width, height) in [(1280, 800), (390, 844)] {
    tab.resize(width, height)
    play_for(tab, 0s)
    expect spade_at_dune(tab) >= 3 and sand_overhead(tab) >= 5
    expect colors_along(tab, 1536, 1552, 197).all(is_wood)
    expect tab.count(css(".remark.see-through")) == 1
  }

  wait(1s)
  expect tally(tab)[2] == 4000 and tab.count(css(".remark:not(.see-through)")) == 1
  wait(22s)
  expect not tab.is_visible("Oh no. Not again.")
  wait(2s)
  expect tab.is_visible("Oh no. Not again.")
}

test "when the tallest dune is out of sight, Dig is seen to dig one that's in the window" {
  set_time_limit(20m)
  (width, height) = each((1280, 800), (390, 844))
  tab = open_playground()
  tab.resize(width, height)
  tab.click("Teacher sits still")
  tab.type("Slide the teacher", "1300")
  tab.type("Dampen the sand", "0")
  wait(15s)
  for has_pressed in [false, true] {
    if has_pressed { tab.click("Dig") }
    play_for(tab, if has_pressed { 400ms } else { 0s })

    // The spade is in front of the hedge, left of Poppy, and its sand is in the sky above Mabel.
    blade = colors_along(tab, 272, 344, 56).count(color => is_near(color, 0xffcf26))
    sand = colors_along(tab, 540, 640, 325).count(color => color.b < 200)
    expect if has_pressed { blade >= 2 and sand >= 3 } else { blade == 0 and sand == 0 }
  }
}
