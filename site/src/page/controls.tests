// The mouse, fingers and the tray. Digging has its own file.
import random
import test_tabs { css, wait }
import ./helpers {
  color_at, drag, finger_down, finger_move, is_near, kilograms, open_playground,
  open_still_playground, play_for, tally,
}

with test_tabs

test "a tickle, by button or by touch, takes a kilogram off that toddler, and the tally adds up" {
  set_time_limit(20m)
  tab = open_playground()
  expect kilograms(tab) == [26.0; 9]
  tab.click("Tickle Mabel")
  drag(tab, 776, 776, 240)
  play_for(tab, 1.4s)
  expect tab.is_visible("Who is tickling them?")
  for k in 1..9 {
    expect kilograms(tab)[k].round() == (if k == 2 or k == 5 { 25.0 } else { 26.0 })
  }

  [pocketed, loose, in_bucket, in_dunes, total] =
    tally(tab) else panic("the tally has five figures")
  expect pocketed + loose + in_bucket + in_dunes == total == 864_000
  expect pocketed > 800_000 and loose > 16_000 and in_dunes > 0 == in_bucket
}

test "a left click in the middle of the picture tickles a toddler, and a right click doesn't" {
  set_time_limit(20m)
  is_left = each(true, false)
  tab = open_playground()
  if is_left { tab.click(css("canvas")) } else { tab.right_click(css("canvas")) }
  wait(1.4s)
  expect tab.is_visible("Who is tickling them?") == is_left
  expect kilograms(tab).count(weight => weight.round() == 25.0) == Int(is_left)
}

test "the teacher and the stand move when they're dragged, or slid from the tray" {
  set_time_limit(20m)
  tab = open_playground()
  tab.click("Teacher sits still")
  play_for(tab, 0.3s)
  start = tab.value("Slide the teacher").to_int() else panic("a slider holds a number")
  drag(tab, 1440, 1300, 250)
  drag(tab, 855, 825, 60)
  play_for(tab, 1s)
  expect tab.is_checked("Teacher sits still")
  expect tab.value("Slide the teacher") == "{start - 140}" and tab.value("Shift the pivot") == "825"
  expect is_near(color_at(tab, 1288, 245), 0xeeb23c) and is_near(color_at(tab, 825, 103), 0xe4483f)

  tab.type("Slide the teacher", "1500")
  tab.type("Shift the pivot", "900")
  play_for(tab, 1s)
  expect tab.value("Slide the teacher") == "1500" and is_near(color_at(tab, 920, 103), 0xe4483f)
}

test "a thumb that rests on the sky doesn't pull the teacher out of another finger" {
  set_time_limit(20m)
  tab = open_still_playground()
  finger_down(tab, 2, 300, 550)
  finger_down(tab, 1, 1440, 250)
  finger_move(tab, 2, 330, 550)
  wait(140ms)
  expect tab.value("Slide the teacher") == "1440"
}

test "the teacher and the stand each follow their own finger, whatever the others do" {
  set_time_limit(20m)
  tab = open_still_playground()
  var luck = random.new(1), perch = 1440, pivot = 855, is_third_down = false
  finger_down(tab, 1, perch, 250)
  finger_down(tab, 2, pivot, 60)
  for _ in 0..24 {
    // The third finger keeps to the sky, the hedge and the first five toddlers.
    (x, y) = (250 + luck.below(450), luck.below(500))
    match luck.below(5) {
      0 => {
        perch = 1150 + luck.below(371)
        finger_move(tab, 1, perch, y)
      }
      1 => {
        pivot = 780 + luck.below(201)
        finger_move(tab, 2, pivot, y)
      }
      2 if is_third_down => finger_move(tab, 3, x, y)
      else => {
        if is_third_down { tab.finger_up(finger: 3) } else { finger_down(tab, 3, x, y) }
        is_third_down = not is_third_down
      }
    }

    wait(140ms)
    expect tab.value("Slide the teacher") == "{perch}" and tab.value("Shift the pivot") == "{pivot}"
  }
}

test "starting again blows the sand back into the toddlers" {
  set_time_limit(20m)
  tab = open_playground()
  play_for(tab, 3s)
  before = tally(tab)[0]
  tab.click("Start again")
  play_for(tab, 1s)
  expect tab.is_visible("Oh no. Not again.")
  play_for(tab, 2s)
  expect tally(tab)[0] > before + 5000
}
