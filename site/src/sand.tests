const still = Motion { at: Vec2.zero(), velocity: Vec2.zero() }

test "a grain keeps its color from pocket to bucket to dune and home again" {
  var sand = Sand()
  sand.leak(3, still)
  expect sand.pockets[3] == 95_999
  sand.advance(0, (_, edit _, _) => :lands_in_bucket)
  expect sand.bucket == [3] and sand.loose.is_empty()

  sand.pour(still)
  sand.advance(5, (_, edit _, _) => :settles(100))
  expect sand.bucket.is_empty() and sand.dunes.count(3) == 1

  sand.loosen(100, still)
  sand.advance(0, (_, edit _, _) => :is_pocketed)
  expect sand.pockets[3] == 96_000 and sand.dunes.heights[100] == 0
}

test "nothing comes out of an empty child, an empty bucket or bare ground" {
  var sand = Sand()
  for _ in 0..96_010 { sand.leak(0, still) }
  sand.pour(still)
  sand.loosen(9, still)
  expect sand.pockets[0] == 0 and sand.loose.size == 96_000
}

test "grains that don't fit in the bucket or on a column stay loose" {
  var sand = Sand()
  for _ in 0..17_000 { sand.leak(1, still) }
  sand.advance(0, (_, edit _, _) => :lands_in_bucket)
  expect sand.bucket.size == 16_000 and sand.loose.size == 1000
  sand.advance(0, (_, edit _, _) => :settles(4))
  expect sand.loose.size == 1000 - 960
}
