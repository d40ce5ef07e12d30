test "grains come off a column in the opposite order to how they landed" {
  var dunes = Dunes()
  expect dunes.add(7, 2, 0) and dunes.add(7, 8, 15) and dunes.add(8, 0, 3)
  expect dunes.surface(7) == 0.5 and dunes.surface(8) == 0.25
  expect dunes.remove(7) == 8
  expect dunes.remove(7) == 2
  expect dunes.remove(7) is none
  expect dunes.count(0) == 1
}

test "a full column takes no more, and doesn't spill into the next one's cells" {
  var dunes = Dunes()
  for _ in 0..row_count { expect dunes.add(0, 4, 9) }
  expect not dunes.add(0, 4, 9)
  expect dunes.count(4) == row_count and dunes.heights[1] == 0
}
