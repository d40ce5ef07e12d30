import shading { Vec2, vec2 }
import ./sand { Motion }

// The first toddler sits at 406, and with the teacher at 1400 her bucket is at 1328.
test "one grain weighs by its distance from the pivot, wherever it goes" {
  var sand = Sand()
  sand.leak(0, Motion { at: vec2(900.5, 300), velocity: Vec2.zero() })
  without = moment(sand, 850, 1400)
  expect moment(Sand(), 850, 1400) == without - 444

  sand.advance(0, (_, edit motion, _) => {
    motion.travel = :sliding
    :stays_loose
  })

  expect moment(sand, 850, 1400) == without + 50

  sand.advance(0, (_, edit _, _) => :lands_in_bucket)
  expect moment(sand, 850, 1400) == without + 478

  sand.pour(Motion { at: vec2(1328, 100), velocity: Vec2.zero() })
  sand.advance(0, (_, edit _, _) => :settles(1328))
  expect moment(sand, 850, 1400) == without
}

test "the riders' moment is what it comes to by hand" {
  // Nine toddlers of 208,000 grains sit 148 to the left on average.
  expect moment(Sand(), 850, 1400) == 480_000 * 550 - 9 * 208_000 * 148
}

test "a child gets lighter by exactly what falls out" (count: u8) {
  var sand = Sand()
  for _ in 0..Int(count) {
    sand.leak(5, Motion { at: Vec2.zero(), velocity: Vec2.zero() })
  }

  expect child_weight(sand, 5) == 208_000 - Int(count) and child_weight(sand, 4) == 208_000
}
