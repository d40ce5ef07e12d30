import ./dunes { owner }
import ./helpers { lay }

// What each column would give, if a grain were always taken from the one that has given least.
fn fair_shares(heights: [Height], middle: Int) -> List<Int> {
  var shares = List.filled(1920, 0)
  strip = List.filled_by(50, k => middle - 25 + k).filter(column => 0 <= column < 1920)
  for _ in 0..4000 {
    left = strip.filter(column => shares[column] < heights[column])
    shares[left.min_by(column => shares[column]) else break] += 1
  }

  shares
}

test "a dig shares a spadeful out over its strip, and tosses the top grains" (
  depths: [u8; 7],
  anywhere: Column,
) {
  set_time_limit(5m)
  middle = each(0, anywhere, 1919)
  var sand = Sand(), dice = Dice { seed: 1 }
  for column in max(middle - 30, 0)..min(middle + 30, 1920) {
    lay(edit sand, column, 1, Int(depths[column % 7]) / 2)
    lay(edit sand, column, 2, Int(depths[column % 5]) / 2)
  }

  before = sand.dunes
  dig(edit sand, edit dice, middle)
  var tops = List<Int>()
  for column, share in fair_shares(before.heights, middle) {
    expect before.heights[column] - sand.dunes.heights[column] == share
    top = column * row_count + before.heights[column]
    tops.extend(before.cells[top - share..top].map(owner))
  }

  expect sand.loose.map(grain => Int(grain.child)).sorted() == tops.sorted()
}

test "a strip with a few tall columns gives all of them" {
  var sand = Sand(), dice = Dice { seed: 1 }
  for column in [574, 575, 600, 624, 625] { lay(edit sand, column, 0, 960) }
  dig(edit sand, edit dice, 600)
  expect sand.loose.size == 3 * 960 and sand.dunes.heights[575..625].sum() == 0
}

test "the spade is shown at the top of the dune for a moment, but only if it finds sand" {
  var sand = Sand(), dice = Dice { seed: 1 }, spade = Spade()
  lay(edit sand, 600, 0, 40)
  for spot in [Spot.column(900), :tallest, :tallest] { spade.ask(spot) }
  for _ in 0..60 { spade.step(edit sand, edit dice) }
  expect spade.strokes == [Stroke { at: vec2(600, 10), age: 59 }]
  for _ in 0..60 { spade.step(edit sand, edit dice) }
  expect spade.strokes.is_empty()
}
