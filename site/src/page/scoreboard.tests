// The report card and the best scores.
import test_tabs { BrowserTab, becomes_true, css, role, wait }
import ./helpers { figures, open_playground, tally }
import ./windows { expect_figures_clear_of_riders, is_card_above }

with test_tabs

fn bests(tab: BrowserTab) -> List<Text> { tab.texts(css(".bests dd")) }

test "left alone, the card comes with her last sip, clear of the seesaw, and stays until it's closed" {
  set_time_limit(60m)
  tab = open_playground()
  wait(151s)
  expect tab.count(css(".report-card")) == 0
  wait(7s)
  [in_cup, drunk, spilt, seconds] = figures(tab) else panic("there are four figures")
  expect in_cup == 0 and 143 <= drunk <= 148 and spilt == 250 - drunk and 47 <= seconds <= 52

  shown = tab.texts(css("[role=status] .report-card dd"))
  expect shown == ["{drunk} ml", "{seconds} s", "{drunk + seconds}"]
  expect tab.is_visible("A new calm best!") and bests(tab) == ["{drunk + seconds}", "none"]
  expect tab.name_of(css(".stars")) == "1 star" and tab.count(css(".earned")) == 1

  // With the toddlers' end grounded, she can sit as high as 580. In a wide picture the card is over
  // the toddlers, who stay below 530.
  for (width, height) in [(390, 844), (390, 664), (1280, 800)] {
    tab.resize(width, height)
    expect is_card_above(tab, if width == 390 { 580 } else { 530 })
    expect not tab.overflows_horizontally(css("html"))
  }

  tab.click("Start again")
  wait(5s)
  expect tab.is_visible("Oh no. Not again.") and tab.texts(css(".report-card dd")) == shown
  tab.press_in("Close the report card", "enter")
  wait(1s)
  expect tab.count(css(".report-card")) == 0 and tab.is_focused(role(:status))

  tab.reload()
  expect bests(tab) == ["{drunk + seconds}", "none"]
}

test "a score that doesn't beat another tab's isn't a new best, and its card goes with the gust" {
  set_time_limit(60m)
  tab = open_playground()
  tab.click("Teacher sits still")
  tab.type("Slide the teacher", "1150")
  tab.store(:local, "bests", `{"calm":196,"wriggly":120}`, is_heard: false)
  expect becomes_true(200s, () => tab.count(css(".report-card")) == 1)
  expect tab.texts(css(".report-card dd")) == ["50 ml", "0 s", "50"]
  expect tab.texts(css(".verdict")) == ["Next star at 270."] and bests(tab) == ["196", "120"]
  expect tab.stored(:local, "bests") == `{"calm":196,"wriggly":120}`

  tab.type("Slide the teacher", "1450")
  tab.click("Start again")
  expect becomes_true(45s, () => tab.count(css(".report-card")) == 0)
  expect figures(tab) == [250, 0, 0, 0] and bests(tab) == ["196", "120"]
}

test "a wriggly afternoon sets only the wriggly best, even if it can't be saved" {
  set_time_limit(60m)
  tab = open_playground()
  tab.set_storage_full(true)
  tab.click("Teacher sits still")
  tab.type("Slide the teacher", "1150")
  wait(5s)
  tab.click("Wriggly toddlers")
  expect becomes_true(200s, () => tab.count(css(".report-card")) == 1)
  expect tab.is_visible("A new wriggly best!") and bests(tab) == ["none", "50"]
  expect tab.is_visible("This browser won't save them.") and tally(tab)[4] == 864_000

  in_toddlers = tally(tab)[0]
  wait(1s)
  expect tally(tab)[0] < in_toddlers

  // That warning makes the figures taller.
  tab.click("Close the report card")
  for (width, height) in [(320, 550), (375, 553), (540, 560), (390, 844)] {
    tab.resize(width, height)
    expect_figures_clear_of_riders(tab)
  }
}

test "the page opens with the bests that were saved, or with none if they're rubbish, and plays" {
  set_time_limit(20m)
  tab = open_playground()
  for saved in [`{"calm":196}`, "rubbish", "196", `{"calm":-5}`, `{"calm":"x","wriggly":1.5}`] {
    tab.store(:local, "bests", saved)
    tab.reload()
    wait(0.5s)
    expect bests(tab) == [if saved == `{"calm":196}` { "196" } else { "none" }, "none"]
    expect tally(tab)[0] < 864_000
  }
}

test "an open page follows another tab's bests up, and never down" {
  set_time_limit(20m)
  tab = open_playground()
  tab.store(:local, "bests", `{"calm":196}`)
  tab.reload()
  for (saved, shown) in [
    ("rubbish", ["196", "none"]),
    (`{"calm":50,"wriggly":120}`, ["196", "120"]),
    (`{"calm":197}`, ["197", "120"]),
  ] {
    tab.store(:local, "bests", saved)
    wait(0.2s)
    expect bests(tab) == [shown[0], shown[1]]
  }
}
