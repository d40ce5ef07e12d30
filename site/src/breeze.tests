import ./dunes { row_count }
import ./flow { Flow, Surroundings }
import ./helpers { dunes_shaped }
import ./seesaw { Seesaw }

const level = Seesaw { pivot: 780 }

// A dune that stands at any dampness.
fn cone(middle: Column, height: Int, column: Column) -> Int {
  max(height - (column - middle).abs() * 7 / 4, 0)
}

data Effort { seconds: Int, lifted: Int }

// Blows until the heavier end has its prop. `moment_at` says which that is in each second.
fn heap_up(edit sand: Sand, dampness: F32, moment_at: fn(Int) -> Int) -> Effort {
  // The breeze only comes once the toddlers are empty, so it has nearly all the sand to work with.
  expect sand.dunes.heights.sum() > 800_000

  var flow = Flow(1), dice = Dice { seed: 2 }, lifted = 0
  for step in 0..120 * 60 {
    breeze = Breeze(sand.dunes.heights, 780, moment_at(step / 60))
    if sand.dunes.heights[breeze.crest] >= 760 { return Effort { seconds: step / 60, lifted } }
    flow.step(edit sand, Surroundings { seesaw: level, dampness, breeze })
    loose = sand.loose.size
    breeze.blow(edit sand, edit dice, dampness)
    lifted += sand.loose.size - loose
  }

  panic("the heap never reached the plank")
}

// She needs 19 seconds to drink, and the breeze waits for 4, which leaves it 97.
test "it builds a prop far from the sand in good time, and lifts little more than that takes" {
  set_time_limit(20m)

  // A whole heap holds 314,000 dry grains or 83,000 damp ones.
  (dampness, heap) = each((F32(0), 314_000), (F32(1), 83_000))
  var sand = dunes_shaped(column => min(cone(1919, 2300, column), 760))
  effort = heap_up(edit sand, dampness, _ => -1)
  expect effort.seconds < 80 and effort.lifted < heap
}

test "a dune that's nearly tall enough is topped up, and the others only lose their tops" {
  set_time_limit(20m)
  var sand = dunes_shaped(column => max(cone(1200, 750, column), 380))
  before = sand.dunes

  // Ten more grains on each of its 420 columns would do it.
  expect heap_up(edit sand, 0, _ => 1).lifted < 6000
  for column, height in before.heights {
    (bottom, top) = (column * row_count, column * row_count + height - 25)
    expect sand.dunes.cells[bottom..top] == before.cells[bottom..top]
  }
}

test "it gets there though the ends take turns to be the heavier" {
  set_time_limit(20m)
  var sand = dunes_shaped(column => 430 + 10 * Int(column == 400 or column == 1500))
  expect heap_up(edit sand, 0, second => if second / 6 % 2 == 0 { 1 } else { -1 }).seconds < 80
}

test "its grains hop toward the crest, and land where they are when it drops" {
  var sand = dunes_shaped(column => cone(200, 200, column)), flow = Flow(1), dice = Dice { seed: 2 }
  breeze = Breeze { crest: 1500, other_crest: 690 }
  breeze.blow(edit sand, edit dice, 0)
  lifted = sand.loose.size
  for _ in 0..60 { flow.step(edit sand, Surroundings { seesaw: level, breeze }) }
  expect lifted > 50 and sand.loose.size == lifted
  expect sand.loose.all(grain => 380 < grain.motion.at.x < 660)
  expect sand.loose.count(grain => grain.motion.at.y > 5) > lifted / 2

  for _ in 0..300 { flow.step(edit sand, Surroundings { seesaw: level }) }
  expect sand.loose.is_empty() and sand.dunes.heights[380..1200].sum() == lifted
}
