// How the page is laid out in windows of many sizes, and that nothing covers what has to be seen.
import random
import shading { Vec2, vec2 }
import test_tabs { BoundingBox, BrowserTab, css, wait }
import ../seesaw { Seesaw }
import ../teacher { Teacher }
import ./helpers { colors_along, is_wood, open_playground, pixel_at, pixel_of, play_for }

with test_tabs

const small_phones = [(375, 553), (360, 560), (320, 568)]

// Where a square of the world is in the window.
fn box_around(canvas: BoundingBox, middle: Vec2, reach: F32) -> BoundingBox {
  (left, top) = pixel_of(canvas, middle + vec2(-reach, reach))
  (right, bottom) = pixel_of(canvas, middle + vec2(reach, -reach))
  BoundingBox { x: canvas.x + left, y: canvas.y + top, width: right - left, height: bottom - top }
}

fn is_inside(inner: BoundingBox, outer: BoundingBox) -> Bool {
  outer.x <= inner.x <= outer.x + outer.width - inner.width
    and outer.y <= inner.y <= outer.y + outer.height - inner.height
}

// Whether the card is all in the picture, and above this height in the world.
pub fn is_card_above(tab: BrowserTab, height: Int) -> Bool {
  (card, canvas) = (tab.bounding_box(css(".report-card")), tab.bounding_box(css("canvas")))
  (_, line) = pixel_at(tab, 0, height)
  card.x >= 0.0
    and card.x + card.width <= canvas.width
    and 0.0 <= card.y
    and card.y + card.height <= line
}

// Wherever they sit, and however far the plank can tilt. The squares take in her bun, her cup and
// the toddlers' ears.
pub fn expect_figures_clear_of_riders(tab: BrowserTab) {
  (canvas, scores) = (tab.bounding_box(css("canvas")), tab.bounding_box(css(".scores")))
  expect is_inside(scores, canvas) and not tab.overflows_horizontally(css(".scores"))
  for pivot in 780..=980 by 50 {
    for tilt in [-190_000_000 / (pivot - 360), 0, 190_000_000 / (1560 - pivot)] {
      seesaw = Seesaw { pivot, tilt }
      for x in 1150..=1520 by 74 {
        pose = Teacher { x: F32(x) }.pose(seesaw)
        expect not scores.overlaps(box_around(canvas, pose.head.origin, 56))
        expect not scores.overlaps(box_around(canvas, pose.cup.origin, 20))
      }

      for x in 386..=1018 by 79 {
        expect not scores.overlaps(box_around(canvas, seesaw.top(F32(x)) + vec2(0, 72), 76))
      }
    }
  }
}

fn expect_words_clear_of_figures(tab: BrowserTab) {
  if tab.count(css(".remark")) == 0 { return }
  words = tab.bounding_box(css(".remark"))
  expect not words.overlaps(tab.bounding_box(css(".scores")))
  expect is_inside(words, tab.bounding_box(css("canvas")))
}

// She's sitting at `x`, and the plank has come to rest at this tilt.
fn expect_face_and_cup_to_show(tab: BrowserTab, x: F32, tilt: Int) {
  canvas = tab.bounding_box(css("canvas"))
  pose = Teacher { x }.pose(Seesaw { pivot: 855, tilt })
  for part in [box_around(canvas, pose.head.origin, 26), box_around(canvas, pose.cup.origin, 20)] {
    expect is_inside(part, canvas) and not part.overlaps(tab.bounding_box(css(".scores")))
    expect not part.overlaps(tab.bounding_box(css(".remark")))
  }
}

test "the tray shows Dig, fits across the window and keeps to its height, at ten sizes" {
  set_time_limit(20m)
  tab = open_playground()
  for (width, height, tallest) in [
    (320, 568, 394.4),
    (390, 844, 327.9),
    (480, 700, 334.5),
    (576, 520, 184.5),
    (728, 520, 155.7),
    (844, 520, 137.8),
    (1084, 600, 115.2),
    (1120, 600, 104.1),
    (1280, 800, 104.1),
    (1920, 950, 104.1),
  ] {
    tab.resize(width, height)
    expect tab.bounding_box(css(".tray")).height <= tallest and tab.is_visible("Dig")
    expect not tab.overflows_horizontally(css("html"))
  }
}

test "on a small phone, her face, her cup, her words and the figures all show, aloft or grounded" {
  set_time_limit(20m)
  (width, height) = each(small_phones)
  tab = open_playground()
  tab.resize(width, height)

  // The plank still runs from 360 to 1560, in a picture that shows 1400 across.
  play_for(tab, 0s)
  expect colors_along(tab, 368, 368, 197).all(is_wood)
    and colors_along(tab, 1536, 1552, 198).all(is_wood)

  tab.click("Teacher sits still")
  for (perch, tilt) in [(1330, -380_000), (1520, 265_000)] {
    tab.type("Slide the teacher", "{perch}")
    for _ in 0..25 {
      wait(200ms)
      expect_words_clear_of_figures(tab)
    }

    expect_face_and_cup_to_show(tab, F32(perch), tilt)
  }
}

test "on a small phone, her words cover no figure in the first 100 seconds" {
  set_time_limit(40m)
  tab = open_playground()
  for _ in 0..100 {
    for (width, height) in small_phones {
      tab.resize(width, height)
      wait(334ms)
      expect_words_clear_of_figures(tab)
    }
  }
}

test "in any upright window, the figures cover no rider, and her words cover no figure" {
  set_time_limit(40m)
  tab = open_playground()

  // This is about as high as she can stay.
  tab.click("Teacher sits still")
  tab.type("Shift the pivot", "900")
  tab.type("Slide the teacher", "1520")
  tab.type("Dampen the sand", "100")
  wait(3s)
  var luck = random.new(1)
  for width in [320, 344, 375, 390, 430, 480, 511, 512, 549, 575, 576, 640, 728, 850, 1120] {
    for spare in 0..10 {
      tab.resize(width, max(width, 550) + max(spare * 40 - luck.below(40), 0))
      wait(70ms)
      expect tab.count(css(".remark")) == 1
      expect_figures_clear_of_riders(tab)
      expect_words_clear_of_figures(tab)
    }
  }
}

test "when she's flung as high as she'll go, her words stop short of the figures" {
  set_time_limit(20m)
  tab = open_playground()
  width = each(375, 540)
  tab.resize(width, 553)
  tab.click("Teacher sits still")
  var least_gap = 100.0
  for (pivot, perch, frames) in [
    (780, 1150, 5), (812, 1450, 23), (780, 1150, 14), (928, 1434, 11), (780, 1520, 22),
  ] {
    tab.type("Shift the pivot", "{pivot}")
    tab.type("Slide the teacher", "{perch}")
    for _ in 0..frames {
      wait(67ms)
      expect_words_clear_of_figures(tab)
      if tab.count(css(".remark")) == 0 { continue }
      scores = tab.bounding_box(css(".scores"))
      least_gap = min(least_gap, tab.bounding_box(css(".remark")).y - scores.y - scores.height)
    }
  }

  // On the phone she gets high enough for them to be stopped.
  if width == 375 { expect least_gap < 5.0 }
}
