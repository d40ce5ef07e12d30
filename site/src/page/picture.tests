// What the picture shows as an afternoon goes by.
import test_tabs { BrowserTab, css, wait }
import ../cast { character }
import ./helpers {
  color_at, colors_along, drag, figures, is_near, is_wood, kilograms, open_playground, play_for,
  tally,
}

with test_tabs

// How many of 31 places along a line in front of the hedge have sand in them.
fn sand_in_the_air(tab: BrowserTab) -> Int {
  List.filled_by(31, k => color_at(tab, 1040 + k * 3, 120)).count(color => color.r > 130)
}

// How many places below and to the left of her cup have tea in them, when she's aloft at 1150.
fn tea_in_the_air(tab: BrowserTab) -> Int {
  List
    .filled_by(48, k => color_at(tab, 1165 + k % 4 * 9, 40 + k / 4 * 9))
    .count(color => is_near(color, 0xa9622c))
}

// The plank's top, when her end is on the ground and the pivot is at 800.
fn grounded_top(x: Int) -> Int { 204 - (x - 800) / 4 }

// The middle of Poppy's legs, which are the first trousers along the plank.
fn poppys_seat(tab: BrowserTab) -> Int {
  legs = List
    .filled_by(90, k => 362 + k)
    .filter(x => is_near(color_at(tab, x, grounded_top(406) - 12), 0x4a4a78, slack: 20))
  ((legs.first() else panic("she has legs")) + (legs.last() else 0)) / 2
}

// How thick the first arrow is at this x.
fn arrow_at(tab: BrowserTab, x: Int) -> Int {
  List
    .filled_by(20, k => color_at(tab, x, grounded_top(x) + 142 + k * 4))
    .count(color => is_near(color, 0xe02f7a))
}

// ## The playground

test "the plank starts level, and sand of the toddlers' colors gathers under it" {
  set_time_limit(20m)
  tab = open_playground()
  expect is_wood(color_at(tab, 1100, 198)) and is_wood(color_at(tab, 1550, 198))
  play_for(tab, 12s)
  (left, right) = (color_at(tab, 370, 2), color_at(tab, 950, 2))
  expect left.r > left.b and right.b > right.g
}

test "nine toddlers sit along the plank, each in a coat of its own color" {
  set_time_limit(20m)
  tab = open_playground()
  coats = [0xf9666d, 0xff9857, 0xffd358, 0x95d85c, 0x52caaa, 0x5ab1ff, 0x717df3, 0xb171f1, 0xff7dc2]
  for k, coat in coats { expect is_near(color_at(tab, 400 + k * 74, 233), coat) }
}

test "the teacher sits at the far end, with an empty bucket and a cup of tea" {
  set_time_limit(20m)
  tab = open_playground()
  expect tab.is_visible("Did everyone empty their pockets?")
  expect is_near(color_at(tab, 1430, 250), 0xeeb23c)
  expect is_near(color_at(tab, 1368, 150), 0xe9f8ff)
  expect is_near(color_at(tab, 1504, 282), 0xfffaf0) and is_near(color_at(tab, 1506, 298), 0xa9622c)
}

test "the playground has a sky, a hedge, a lawn and a school" {
  set_time_limit(20m)
  tab = open_playground()
  (sky, hedge, lawn) = (color_at(tab, 520, 625), color_at(tab, 1100, 60), color_at(tab, 1100, -4))
  expect sky.b > 230 and sky.r < 190
  expect is_near(hedge, 0x225353) and lawn.g > 130 > lawn.r > lawn.b
  expect is_near(color_at(tab, 1565, 150), 0xf7e6cc)
}

test "dampening the sand brings on gray weather" {
  set_time_limit(20m)
  tab = open_playground()
  tab.type("Dampen the sand", "100")
  play_for(tab, 2s)
  expect color_at(tab, 520, 625).b < 215
}

// ## The sand

test "when the teacher's end dips, sand shows in the bucket until it's tipped out" {
  set_time_limit(20m)
  tab = open_playground()
  tab.click("Teacher sits still")
  tab.type("Slide the teacher", "1520")
  tab.type("Shift the pivot", "800")
  tab.click("Tickle Winnie")
  play_for(tab, 6s)

  // The plank's end is on the ground, so the bucket's bottom is about 20 below that. Its lower half
  // has sand in it, which is mostly Winnie's, and its upper half is still clear.
  expect tab.is_visible("Not in the bucket!") and tally(tab)[2] > 3000
  sand = [-4, -10, -16].flat_map(y => colors_along(tab, 1436, 1468, y))
  expect sand.count(color => color.r > 200 and color.g < 150) >= 12
  expect colors_along(tab, 1436, 1468, 14).all(color => is_near(color, 0xe9f8ff))

  // The plank drops one in four from the pivot, and Winnie's pink is running down it among the
  // other colors.
  expect is_wood(color_at(tab, 1200, 97)) and is_wood(color_at(tab, 1340, 62))
  stream = List.filled_by(31, k => color_at(tab, 1240 + k * 4, 95 - k))
  expect stream.count(color => color.r > 180 and color.b > 150 > color.g) >= 3

  tab.click("Tip the bucket")
  play_for(tab, 1.4s)
  expect tab.is_visible("Look out below!") and tally(tab)[2] == 0
}

test "striped dunes grow until they prop the plank level, and then the tea is drunk" {
  set_time_limit(40m)
  tab = open_playground()
  tab.type("Dampen the sand", "100")
  for _ in 0..40 {
    if not tab.is_visible("Ahh. Still warm.") { wait(4s) }
  }

  play_for(tab, 2s)
  expect tab.is_visible("Ahh. Still warm.")
  expect is_wood(color_at(tab, 1480, 198)) and is_wood(color_at(tab, 1550, 198))

  // Her cup hides her chin.
  teacher = tab.value("Slide the teacher").to_int() else panic("a slider holds a number")
  expect color_at(tab, teacher + 23, 304).b > 180

  // The dunes hide the hedge, and Poppy's has both pale and deep stripes of her red.
  expect color_at(tab, 910, 115).b > 120
  reds = List
    .filled_by(8, k => color_at(tab, 372, 8 + k * 7))
    .filter(color => color.r > 170 and color.g < 125)
  expect reds.any(color => color.b > 85) and reds.any(color => color.b < 55)
}

test "wobbles that never near level are seen as stripes" {
  set_time_limit(20m)
  tab = open_playground()
  tab.click("Teacher sits still")
  for swing in 0..8 {
    tab.type("Slide the teacher", if swing % 2 == 0 { "1340" } else { "1385" })
    wait(4s)
  }

  // Winnie's dune has both pale and deep stripes of her pink.
  play_for(tab, 0s)
  pinks =
    List.filled_by(16, k => color_at(tab, 1035, 1 + k)).filter(color => color.r > 200 > color.b)
  expect pinks.any(color => color.g > 105) and pinks.any(color => color.g < 70)
}

test "when the sand runs out too soon, a breeze is seen to carry it under her end" {
  set_time_limit(40m)
  tab = open_playground()
  tab.click("Teacher sits still")
  tab.type("Shift the pivot", "910")
  tab.type("Slide the teacher", "1420")
  for k in 0..9 * 12 { tab.click("Tickle {character(k % 9).called}") }
  play_for(tab, 23s)
  expect tab.is_visible("What a helpful breeze!") and sand_in_the_air(tab) >= 5
  expect kilograms(tab) == [14.0; 9] and tally(tab)[1] > 5000 and tally(tab)[4] == 864_000

  play_for(tab, 20s)
  expect tab.is_visible("Ahh. Still warm.") and sand_in_the_air(tab) == 0
  expect is_wood(color_at(tab, 1100, 198)) and is_wood(color_at(tab, 1550, 198))
}

// ## The tea and the toddlers

test "while the tea slops, the figures, the drops, the spirit level and the teacher all show it" {
  set_time_limit(20m)
  tab = open_playground()
  expect tab.texts(css(".figures div"))
    == ["In the cup 250 ml", "Drunk 0 ml", "Spilt 0 ml", "Held level 0 s"]
  expect tea_in_the_air(tab) == 0 and not is_near(color_at(tab, 855, 110), 0xffc400)
  tab.click("Teacher sits still")
  tab.type("Slide the teacher", "1150")
  play_for(tab, 2.5s)
  expect tab.is_visible("My tea! It's spilling!") and is_near(color_at(tab, 855, 110), 0xffc400)
  play_for(tab, 1.4s)
  expect tea_in_the_air(tab) >= 2
  [in_cup, drunk, spilt, seconds] = figures(tab) else panic("there are four figures")
  expect 18 <= spilt <= 24 and drunk == 0 and in_cup == 250 - spilt and seconds == 0
}

test "wriggly toddlers are seen to show which way, and then to scoot that way" {
  set_time_limit(20m)
  tab = open_playground()
  tab.click("Teacher sits still")
  tab.type("Slide the teacher", "1520")
  tab.type("Shift the pivot", "800")
  tab.type("Dampen the sand", "100")
  expect not tab.is_checked("Wriggly toddlers")
  tab.press_in("Wriggly toddlers", "space")
  play_for(tab, 6s)
  expect tab.is_checked("Wriggly toddlers") and arrow_at(tab, 480) == 0
  home = poppys_seat(tab)

  for _ in 0..7 {
    if arrow_at(tab, 480) == 0 { play_for(tab, 1s) }
  }

  // Its head is thicker than its tail.
  way = if arrow_at(tab, 496) > arrow_at(tab, 464) { 1 } else { -1 }
  expect arrow_at(tab, 480) > 0 and (poppys_seat(tab) - home).abs() <= 2
  play_for(tab, 4.2s)
  seat = poppys_seat(tab)
  expect 9 <= (seat - home) * way <= 21 and arrow_at(tab, 480) == 0

  // From her usual seat, that would be out of reach.
  before = kilograms(tab)[0]
  x = 406 + seat - home + way * 33
  drag(tab, x, x, grounded_top(x) + 35)
  wait(1.4s)
  expect 0.9 < before - kilograms(tab)[0] < 1.4
}
