fn bare_ground() -> List<Height> { List.filled(column_count, 0) }

fn settled(moment: Int, heights: [Height]) -> Seesaw {
  var seesaw = Seesaw { pivot: 860 }
  for _ in 0..1200 { seesaw.step(moment, heights, 1.0 / 60.0) }
  seesaw
}

test "the heavier end goes down as far as the ground" {
  expect settled(90_000_000, bare_ground()).underside(1560).abs() < 0.01
  expect settled(-90_000_000, bare_ground()).underside(360).abs() < 0.01
}

test "a small excess leans the plank without grounding it" {
  seesaw = settled(14_000_000, bare_ground())
  expect (seesaw.slope() - 0.1).abs() < 0.001 and not seesaw.is_resting
}

test "a plank that's balanced in the air is level, but isn't propped" {
  seesaw = settled(0, bare_ground())
  expect seesaw.tilt == 0 and not seesaw.is_propped_level()
}

test "a dune props the plank level once it's as tall as the axle, and only from underneath" {
  var heights = bare_ground()
  heights[500] = level_height - 1
  expect not settled(-9_000_000, heights).is_propped_level()

  heights[500] = level_height + each(0, 50)
  expect settled(-9_000_000, heights).is_propped_level()
  expect not settled(9_000_000, heights).is_propped_level()
}
