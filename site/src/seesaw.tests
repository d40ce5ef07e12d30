fn bare_ground() -> List<Height> { List.filled(column_count, 0) }

fn settled(moment: Int, heights: [Height]) -> Seesaw {
  var seesaw = Seesaw { pivot: 860 }
  for _ in 0..1200 { seesaw.step(moment, heights, 1.0 / 60.0) }
  seesaw
}

test "the heavier end goes down as far as the ground" {
  expect settled(90_000_000, bare_ground()).underside(1560).abs() < 0.01
  expect settled(-90_000_000, bare_ground()).underside(360).abs() < 0.01
}

test "a small excess leans the plank without grounding it" {
  seesaw = settled(14_000_000, bare_ground())
  expect (seesaw.slope() - 0.1).abs() < 0.001 and not seesaw.is_resting
}

test "a plank that's balanced in the air is level, but isn't propped" {
  seesaw = settled(0, bare_ground())
  expect seesaw.tilt == 0 and not seesaw.is_propped_level()
}

test "a dune props the plank level once it's as tall as the axle, and only from underneath" {
  var heights = bare_ground()
  heights[500] = level_height - 1
  expect not settled(-9_000_000, heights).is_propped_level()

  heights[500] = level_height + each(0, 50)
  expect settled(-9_000_000, heights).is_propped_level()
  expect not settled(9_000_000, heights).is_propped_level()
}

test "a dune under the lighter end props nothing, however slight the difference" {
  (column, moment) = each((500, 1000), (1200, -1000))
  var heights = bare_ground()
  heights[column] = level_height
  expect not settled(moment, heights).is_propped_level()
  expect settled(-moment, heights).is_propped_level()
}

test "a dune has to be under the plank, and at least 90 from the pivot, to prop it" {
  column = each(359, 360, 770, 771, 860, 949, 950, 1560, 1561)
  var heights = bare_ground()
  heights[column] = 760
  seesaw = settled(if column < 860 { -9_000_000 } else { 9_000_000 }, heights)
  expect seesaw.is_propped_level() == (column is 360 | 770 | 950 | 1560)
}

// The plank swings from `tilt` until it stops, and then a dune grows under its heavier end.
fn is_propped_after_stopping(tilt: Int, moment: Int) -> Bool {
  var seesaw = Seesaw { pivot: 860, tilt }, heights = bare_ground()
  for _ in 0..30 * 60 { seesaw.step(moment, heights, 1.0 / 60.0) }
  heights[if moment < 0 { 500 } else { 1200 }] = level_height
  for _ in 0..10 * 60 { seesaw.step(moment, heights, 1.0 / 60.0) }
  seesaw.is_propped_level()
}

test "a plank that has stopped with its ends in balance can still be propped" {
  expect is_propped_after_stopping(each(-100_000, 100_000), 0)
}

type Tilt = Int where -250_000 <= it <= 250_000

test "however slightly an end is the heavier, the plank comes to rest on a dune under it" (
  tilt: Tilt,
  moment: i16,
) {
  set_time_limit(5m)
  expect is_propped_after_stopping(tilt, moment)
}
