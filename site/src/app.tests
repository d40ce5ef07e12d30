import random
import shading { Vec2, vec2 }
import test_tabs { BoundingBox, BrowserTab, becomes_true, css, open_tab, role, wait }
import ./page/helpers {
  color_at, colors_along, drag, figures, finger_down, is_near, is_wood, kilograms, open_playground,
  open_still_playground, pixel_at, pixel_of, play_for, point_at, tally,
}
import ./seesaw { Seesaw }
import ./teacher { Teacher }

with test_tabs

test "the world carries on from where it was after the GPU is lost" {
  set_time_limit(20m)
  tab = open_playground()
  play_for(tab, 3s)
  in_dunes = tally(tab)[3]
  tab.lose_gpu(missing_for: 1s)
  play_for(tab, 3s)
  expect tally(tab)[3] > in_dunes > 0
  expect is_near(color_at(tab, 855, 103), 0xe4483f)
}

test "the teacher doesn't stick to a mouse that let go of her while the GPU was lost" {
  set_time_limit(20m)
  tab = open_still_playground()
  point_at(tab, 1440, 250)
  tab.pointer_down()
  tab.lose_gpu(missing_for: 1s)
  tab.pointer_up()
  wait(2.5s)
  point_at(tab, 1240, 550)
  wait(140ms)
  expect tab.value("Slide the teacher") == "1440"
}

type Ending = mouse_up | finger_up | touch_canceled

test "however a drag ends while the GPU is lost, the tray is obeyed afterward" {
  set_time_limit(20m)
  tab = open_still_playground()
  var pivot = 855
  for ending in Ending.all {
    point_at(tab, pivot, 60)
    if ending == :mouse_up { tab.pointer_down() } else { finger_down(tab, 1, pivot, 60) }
    wait(140ms)
    tab.lose_gpu(missing_for: 1s)
    match ending {
      :mouse_up => tab.pointer_up()
      :finger_up => tab.finger_up()
      :touch_canceled => tab.cancel_touch()
    }

    wait(2.5s)
    pivot += 5
    tab.type("Shift the pivot", "{pivot}")
    wait(140ms)
    expect tab.value("Shift the pivot") == "{pivot}"
  }
}

// Whether the card is all in the picture, and above this height in the world.
fn is_card_above(tab: BrowserTab, height: Int) -> Bool {
  (card, canvas) = (tab.bounding_box(css(".report-card")), tab.bounding_box(css("canvas")))
  (_, line) = pixel_at(tab, 0, height)
  card.x >= 0.0
    and card.x + card.width <= canvas.width
    and 0.0 <= card.y
    and card.y + card.height <= line
}

test "left alone, the card comes with her last sip, clear of the seesaw, and stays until it's closed" {
  set_time_limit(60m)
  tab = open_playground()
  wait(151s)
  expect tab.count(css(".report-card")) == 0
  wait(7s)
  [in_cup, drunk, spilt, seconds] = figures(tab) else panic("there are four figures")
  expect in_cup == 0 and 143 <= drunk <= 148 and spilt == 250 - drunk and 47 <= seconds <= 52

  shown = tab.texts(css("[role=status] .report-card dd"))
  expect shown == ["{drunk} ml", "{seconds} s", "{drunk + seconds}"]
  expect tab.is_visible("A new calm best!") and bests(tab) == ["{drunk + seconds}", "none"]
  expect tab.name_of(css(".stars")) == "1 star" and tab.count(css(".earned")) == 1

  // With the toddlers' end grounded, she can sit as high as 580. In a wide picture the card is over
  // the toddlers, who stay below 530.
  for (width, height) in [(390, 844), (390, 664), (1280, 800)] {
    tab.resize(width, height)
    expect is_card_above(tab, if width == 390 { 580 } else { 530 })
    expect not tab.overflows_horizontally(css("html"))
  }

  tab.click("Start again")
  wait(5s)
  expect tab.is_visible("Oh no. Not again.") and tab.texts(css(".report-card dd")) == shown
  tab.press_in("Close the report card", "enter")
  wait(1s)
  expect tab.count(css(".report-card")) == 0 and tab.is_focused(role(:status))

  tab.reload()
  expect bests(tab) == ["{drunk + seconds}", "none"]
}

fn bests(tab: BrowserTab) -> List<Text> { tab.texts(css(".bests dd")) }

test "a score that doesn't beat another tab's isn't a new best, and its card goes with the gust" {
  set_time_limit(60m)
  tab = open_playground()
  tab.click("Teacher sits still")
  tab.type("Slide the teacher", "1150")
  tab.store(:local, "bests", `{"calm":196,"wriggly":120}`, is_heard: false)
  expect becomes_true(200s, () => tab.count(css(".report-card")) == 1)
  expect tab.texts(css(".report-card dd")) == ["50 ml", "0 s", "50"]
  expect tab.texts(css(".verdict")) == ["Next star at 270."] and bests(tab) == ["196", "120"]
  expect tab.stored(:local, "bests") == `{"calm":196,"wriggly":120}`

  tab.type("Slide the teacher", "1450")
  tab.click("Start again")
  expect becomes_true(45s, () => tab.count(css(".report-card")) == 0)
  expect figures(tab) == [250, 0, 0, 0] and bests(tab) == ["196", "120"]
}

test "a wriggly afternoon sets only the wriggly best, even if it can't be saved" {
  set_time_limit(60m)
  tab = open_playground()
  tab.set_storage_full(true)
  tab.click("Teacher sits still")
  tab.type("Slide the teacher", "1150")
  wait(5s)
  tab.click("Wriggly toddlers")
  expect becomes_true(200s, () => tab.count(css(".report-card")) == 1)
  expect tab.is_visible("A new wriggly best!") and bests(tab) == ["none", "50"]
  expect tab.is_visible("This browser won't save them.") and tally(tab)[4] == 864_000

  in_toddlers = tally(tab)[0]
  wait(1s)
  expect tally(tab)[0] < in_toddlers

  // That warning makes the figures taller.
  tab.click("Close the report card")
  for (width, height) in [(320, 550), (375, 553), (540, 560), (390, 844)] {
    tab.resize(width, height)
    expect_figures_clear_of_riders(tab)
  }
}

test "the page opens with the bests that were saved, or with none if they're rubbish, and plays" {
  set_time_limit(20m)
  tab = open_playground()
  for saved in [`{"calm":196}`, "rubbish", "196", `{"calm":-5}`, `{"calm":"x","wriggly":1.5}`] {
    tab.store(:local, "bests", saved)
    tab.reload()
    wait(0.5s)
    expect bests(tab) == [if saved == `{"calm":196}` { "196" } else { "none" }, "none"]
    expect tally(tab)[0] < 864_000
  }
}

test "an open page follows another tab's bests up, and never down" {
  set_time_limit(20m)
  tab = open_playground()
  tab.store(:local, "bests", `{"calm":196}`)
  tab.reload()
  for (saved, shown) in [
    ("rubbish", ["196", "none"]),
    (`{"calm":50,"wriggly":120}`, ["196", "120"]),
    (`{"calm":197}`, ["197", "120"]),
  ] {
    tab.store(:local, "bests", saved)
    wait(0.2s)
    expect bests(tab) == [shown[0], shown[1]]
  }
}

// Whether this many spadefuls have come off the dunes, less the little that lands meanwhile.
fn has_dug(tab: BrowserTab, spadefuls: Int, steps: fn()) -> Bool {
  wait(140ms)
  before = tally(tab)[3]
  steps()
  wait(140ms)
  -100 <= spadefuls * 4000 - (before - tally(tab)[3]) < 2000
}

fn can_press(tab: BrowserTab, x: Int, y: Int) -> Bool {
  point_at(tab, x, y)
  wait(140ms)
  tab.count(css("canvas.can-press")) == 1
}

test "two minutes in, only a press on a dune digs, by mouse or by finger, and not in the gust" {
  set_time_limit(40m)
  tab = open_playground()
  expect tab.has_text(css("hgroup"), "dig dunes") and not can_press(tab, 600, 50)
  play_for(tab, 120s)

  // There's a dune behind the stand, where the dark hedge was.
  expect color_at(tab, 855, 45).b > 120
  expect has_dug(tab, 0, () => drag(tab, 855, 860, 45)) and tab.value("Shift the pivot") == "860"
  for (x, y) in [(600, 500), (600, -20), (1250, 110)] {
    expect not can_press(tab, x, y) and has_dug(tab, 0, () => drag(tab, x, x, y))
  }

  expect can_press(tab, 600, 50) and has_dug(tab, 1, () => tab.pointer_down())
  for k in 0..10 {
    expect has_dug(tab, 0, () => point_at(tab, 600 + k / 5 * 100, 50))
  }

  expect has_dug(tab, 0, () => tab.pointer_up())
  expect has_dug(tab, 2, () => {
    for _ in 0..2 { drag(tab, 500, 500, 50) }
  })

  expect has_dug(tab, 3, () => {
    for finger in 1..=3 { finger_down(tab, finger, 350 + finger * 100, 50) }
    for finger in 1..=3 { tab.finger_up(finger: finger) }
  })

  otto = kilograms(tab)[5]
  expect has_dug(tab, 0, () => drag(tab, 776, 776, 240))
  wait(1.4s)
  expect otto - kilograms(tab)[5] > 0.9

  tab.click("Start again")
  expect not can_press(tab, 700, 50)
}

test "Dig digs once for each press of a key, but not before there's a dune or during the gust" {
  set_time_limit(20m)
  tab = open_playground()
  tab.type("Dampen the sand", "100")
  tab.press_in("Dig", "enter")
  wait(2s)
  expect tally(tab)[2] == 0
  wait(28s)

  expect has_dug(tab, 1, () => tab.key_down("enter"))
  expect has_dug(tab, 0, () => {
    for _ in 0..5 { tab.key_repeat("enter") }
    tab.key_up("enter")
  })

  expect has_dug(tab, 1, () => tab.press("space")) and tab.is_focused("Dig")
  expect has_dug(tab, 2, () => tab.double_click("Dig"))

  wait(2s)
  expect tally(tab)[2] == 16_000 and tally(tab)[3] > 8000

  // The gust drains the bucket, and nothing more comes.
  for button in ["Start again", "Dig"] { tab.click(button) }
  for _ in 0..14 {
    in_bucket = tally(tab)[2]
    wait(140ms)
    expect 0 < tally(tab)[2] < in_bucket
  }
}

// The spade's yellow, as it is at dusk, among the tops of the dunes that are left of Mabel.
fn spade_at_dune(tab: BrowserTab) -> Int {
  colors_along(tab, 300, 500, 192).count(color => is_near(color, 0xffbf21))
}

// Between the toddlers' heads and the bunting, there's otherwise only the red evening sky.
fn sand_overhead(tab: BrowserTab) -> Int {
  colors_along(tab, 600, 900, 422).count(color => color.r < 215)
}

test "a dig during the nap is seen at either size of window, and puts the gust off" {
  set_time_limit(60m)
  tab = open_playground()
  expect is_near(color_at(tab, 1498, 24), 0xffcf26)
  wait(205s)
  expect becomes_true(10s, () => tab.is_visible("Shh. Nobody move."))
  tab.click("Tip the bucket")
  play_for(tab, 20s)
  expect tally(tab)[2] == 0 and spade_at_dune(tab) == 0 and sand_overhead(tab) == 0

  tab.click("Dig")
  wait(600ms)
  for (width, height) in [(1280, 800), (390, 844)] {
    tab.resize(width, height)
    play_for(tab, 0s)
    expect spade_at_dune(tab) >= 3 and sand_overhead(tab) >= 5
    expect colors_along(tab, 1536, 1552, 197).all(is_wood)
    expect tab.count(css(".remark.see-through")) == 1
  }

  wait(1s)
  expect tally(tab)[2] == 4000 and tab.count(css(".remark:not(.see-through)")) == 1
  wait(22s)
  expect not tab.is_visible("Oh no. Not again.")
  wait(2s)
  expect tab.is_visible("Oh no. Not again.")
}

test "when the tallest dune is out of sight, Dig is seen to dig one that's in the window" {
  set_time_limit(20m)
  (width, height) = each((1280, 800), (390, 844))
  tab = open_playground()
  tab.resize(width, height)
  tab.click("Teacher sits still")
  tab.type("Slide the teacher", "1300")
  tab.type("Dampen the sand", "0")
  wait(15s)
  for has_pressed in [false, true] {
    if has_pressed { tab.click("Dig") }
    play_for(tab, if has_pressed { 400ms } else { 0s })

    // The spade is in front of the hedge, left of Poppy, and its sand is in the sky above Mabel.
    blade = colors_along(tab, 272, 344, 56).count(color => is_near(color, 0xffcf26))
    sand = colors_along(tab, 540, 640, 325).count(color => color.b < 200)
    expect if has_pressed { blade >= 2 and sand >= 3 } else { blade == 0 and sand == 0 }
  }
}

test "the tray shows Dig, fits across the window and keeps to its height, at ten sizes" {
  set_time_limit(20m)
  tab = open_playground()
  for (width, height, tallest) in [
    (320, 568, 394.4),
    (390, 844, 327.9),
    (480, 700, 334.5),
    (576, 520, 184.5),
    (728, 520, 155.7),
    (844, 520, 137.8),
    (1084, 600, 115.2),
    (1120, 600, 104.1),
    (1280, 800, 104.1),
    (1920, 950, 104.1),
  ] {
    tab.resize(width, height)
    expect tab.bounding_box(css(".tray")).height <= tallest and tab.is_visible("Dig")
    expect not tab.overflows_horizontally(css("html"))
  }
}

// Where a square of the world is in the window.
fn box_around(canvas: BoundingBox, middle: Vec2, reach: F32) -> BoundingBox {
  (left, top) = pixel_of(canvas, middle + vec2(-reach, reach))
  (right, bottom) = pixel_of(canvas, middle + vec2(reach, -reach))
  BoundingBox { x: canvas.x + left, y: canvas.y + top, width: right - left, height: bottom - top }
}

fn is_inside(inner: BoundingBox, outer: BoundingBox) -> Bool {
  outer.x <= inner.x <= outer.x + outer.width - inner.width
    and outer.y <= inner.y <= outer.y + outer.height - inner.height
}

fn expect_words_clear_of_figures(tab: BrowserTab) {
  if tab.count(css(".remark")) == 0 { return }
  words = tab.bounding_box(css(".remark"))
  expect not words.overlaps(tab.bounding_box(css(".scores")))
  expect is_inside(words, tab.bounding_box(css("canvas")))
}

// She's sitting at `x`, and the plank has come to rest at this tilt.
fn expect_face_and_cup_to_show(tab: BrowserTab, x: F32, tilt: Int) {
  canvas = tab.bounding_box(css("canvas"))
  pose = Teacher { x }.pose(Seesaw { pivot: 855, tilt })
  for part in [box_around(canvas, pose.head.origin, 26), box_around(canvas, pose.cup.origin, 20)] {
    expect is_inside(part, canvas) and not part.overlaps(tab.bounding_box(css(".scores")))
    expect not part.overlaps(tab.bounding_box(css(".remark")))
  }
}

const small_phones = [(375, 553), (360, 560), (320, 568)]

test "on a small phone, her face, her cup, her words and the figures all show, aloft or grounded" {
  set_time_limit(20m)
  (width, height) = each(small_phones)
  tab = open_playground()
  tab.resize(width, height)

  // The plank still runs from 360 to 1560, in a picture that shows 1400 across.
  play_for(tab, 0s)
  expect colors_along(tab, 368, 368, 197).all(is_wood)
    and colors_along(tab, 1536, 1552, 198).all(is_wood)

  tab.click("Teacher sits still")
  for (perch, tilt) in [(1330, -380_000), (1520, 265_000)] {
    tab.type("Slide the teacher", "{perch}")
    for _ in 0..25 {
      wait(200ms)
      expect_words_clear_of_figures(tab)
    }

    expect_face_and_cup_to_show(tab, F32(perch), tilt)
  }
}

test "on a small phone, her words cover no figure in the first 100 seconds" {
  set_time_limit(40m)
  tab = open_playground()
  for _ in 0..100 {
    for (width, height) in small_phones {
      tab.resize(width, height)
      wait(334ms)
      expect_words_clear_of_figures(tab)
    }
  }
}

// Wherever they sit, and however far the plank can tilt. The squares take in her bun, her cup and
// the toddlers' ears.
fn expect_figures_clear_of_riders(tab: BrowserTab) {
  (canvas, scores) = (tab.bounding_box(css("canvas")), tab.bounding_box(css(".scores")))
  expect is_inside(scores, canvas) and not tab.overflows_horizontally(css(".scores"))
  for pivot in 780..=980 by 50 {
    for tilt in [-190_000_000 / (pivot - 360), 0, 190_000_000 / (1560 - pivot)] {
      seesaw = Seesaw { pivot, tilt }
      for x in 1150..=1520 by 74 {
        pose = Teacher { x: F32(x) }.pose(seesaw)
        expect not scores.overlaps(box_around(canvas, pose.head.origin, 56))
        expect not scores.overlaps(box_around(canvas, pose.cup.origin, 20))
      }

      for x in 386..=1018 by 79 {
        expect not scores.overlaps(box_around(canvas, seesaw.top(F32(x)) + vec2(0, 72), 76))
      }
    }
  }
}

test "in any upright window, the figures cover no rider, and her words cover no figure" {
  set_time_limit(40m)
  tab = open_playground()

  // This is about as high as she can stay.
  tab.click("Teacher sits still")
  tab.type("Shift the pivot", "900")
  tab.type("Slide the teacher", "1520")
  tab.type("Dampen the sand", "100")
  wait(3s)
  var luck = random.new(1)
  for width in [320, 344, 375, 390, 430, 480, 511, 512, 549, 575, 576, 640, 728, 850, 1120] {
    for spare in 0..10 {
      tab.resize(width, max(width, 550) + max(spare * 40 - luck.below(40), 0))
      wait(70ms)
      expect tab.count(css(".remark")) == 1
      expect_figures_clear_of_riders(tab)
      expect_words_clear_of_figures(tab)
    }
  }
}

test "when she's flung as high as she'll go, her words stop short of the figures" {
  set_time_limit(20m)
  tab = open_playground()
  width = each(375, 540)
  tab.resize(width, 553)
  tab.click("Teacher sits still")
  var least_gap = 100.0
  for (pivot, perch, frames) in [
    (780, 1150, 5), (812, 1450, 23), (780, 1150, 14), (928, 1434, 11), (780, 1520, 22),
  ] {
    tab.type("Shift the pivot", "{pivot}")
    tab.type("Slide the teacher", "{perch}")
    for _ in 0..frames {
      wait(67ms)
      expect_words_clear_of_figures(tab)
      if tab.count(css(".remark")) == 0 { continue }
      scores = tab.bounding_box(css(".scores"))
      least_gap = min(least_gap, tab.bounding_box(css(".remark")).y - scores.y - scores.height)
    }
  }

  // On the phone she gets high enough for them to be stopped.
  if width == 375 { expect least_gap < 5.0 }
}

test "a browser without WebGPU is told so" {
  expect open_tab("/").is_visible("This page needs WebGPU.")
}
