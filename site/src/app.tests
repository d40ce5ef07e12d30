// How the page copes when it has no GPU, or loses it. The page's other tests are in page/.
import test_tabs { open_tab, wait }
import ./page/helpers {
  color_at, finger_down, is_near, open_playground, open_still_playground, play_for, point_at, tally,
}

with test_tabs

type Ending = mouse_up | finger_up | touch_canceled

test "a browser without WebGPU is told so" {
  expect open_tab("/").is_visible("This page needs WebGPU.")
}

test "the world carries on from where it was after the GPU is lost" {
  set_time_limit(20m)
  tab = open_playground()
  play_for(tab, 3s)
  in_dunes = tally(tab)[3]
  tab.lose_gpu(missing_for: 1s)
  play_for(tab, 3s)
  expect tally(tab)[3] > in_dunes > 0
  expect is_near(color_at(tab, 855, 103), 0xe4483f)
}

test "the teacher doesn't stick to a mouse that let go of her while the GPU was lost" {
  set_time_limit(20m)
  tab = open_still_playground()
  point_at(tab, 1440, 250)
  tab.pointer_down()
  tab.lose_gpu(missing_for: 1s)
  tab.pointer_up()
  wait(2.5s)
  point_at(tab, 1240, 550)
  wait(140ms)
  expect tab.value("Slide the teacher") == "1440"
}

test "however a drag ends while the GPU is lost, the tray is obeyed afterward" {
  set_time_limit(20m)
  tab = open_still_playground()
  var pivot = 855
  for ending in Ending.all {
    point_at(tab, pivot, 60)
    if ending == :mouse_up { tab.pointer_down() } else { finger_down(tab, 1, pivot, 60) }
    wait(140ms)
    tab.lose_gpu(missing_for: 1s)
    match ending {
      :mouse_up => tab.pointer_up()
      :finger_up => tab.finger_up()
      :touch_canceled => tab.cancel_touch()
    }

    wait(2.5s)
    pivot += 5
    tab.type("Shift the pivot", "{pivot}")
    wait(140ms)
    expect tab.value("Shift the pivot") == "{pivot}"
  }
}
