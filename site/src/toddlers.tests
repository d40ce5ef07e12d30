// What's left in the child's pockets after two seconds.
fn left_after_play(take toddler: Toddler, dampness: F32 = 0) -> Int {
  var sand = Sand()
  for step in 0..120 {
    // Each step has its own dice, so that a burst doesn't change the trickle's luck.
    var dice = Dice { seed: u32(step * 10_000) }
    toddler.step(
      edit sand,
      edit dice,
      Row(1),
      Seesaw { pivot: 860 },
      F32(step) * step_seconds,
      dampness,
    )
  }

  sand.pockets[toddler.child]
}

test "every toddler leaks, and more slowly when the sand is damp" {
  toddler = Toddler { child: each(0..9) }
  expect left_after_play(toddler) < left_after_play(toddler, dampness: 1) < 96_000
}

test "a tickle releases exactly one pocketful" {
  var tickled = Toddler { child: 3 }
  tickled.tickle()
  expect left_after_play(Toddler { child: 3 }) - left_after_play(tickled) == 8000
}

test "an empty toddler soon stops giggling, however much it was tickled" {
  var toddler = Toddler { child: 3 }, sand = Sand(), dice = Dice { seed: 1 }
  for _ in 0..100 { toddler.tickle() }

  // Twelve pocketfuls take 16 seconds to fly out.
  for _ in 0..17 * 60 {
    toddler.step(edit sand, edit dice, Row(1), Seesaw { pivot: 860 }, 0, 0)
  }

  expect sand.pockets[3] == 0 and toddler.giggle == 0
}

test "everyone gets a turn to gush" {
  turns = List.filled_by(9, k => whose_turn((F32(k) + 0.5) * turn_seconds))
  expect turns.sorted() == [0, 1, 2, 3, 4, 5, 6, 7, 8]
}
