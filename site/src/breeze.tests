import ./dunes { row_count }
import ./flow { Flow, Surroundings }
import ./helpers { afternoon_with, dunes_shaped, is_out_of_sand, run_for, run_until }
import ./report { Report }
import ./seesaw { Seesaw }
import ./tea { Tea }
import ./world { World }

const level = Seesaw { pivot: 780 }

// A dune that stands at any dampness.
fn cone(middle: Column, height: Int, column: Column) -> Int {
  max(height - (column - middle).abs() * 7 / 4, 0)
}

data Effort { seconds: Int, lifted: Int }

// Blows until the heavier end has its prop. `moment_at` says which that is in each second.
fn heap_up(edit sand: Sand, dampness: F32, moment_at: fn(Int) -> Int) -> Effort {
  // The breeze only comes once the toddlers are empty, so it has nearly all the sand to work with.
  expect sand.dunes.heights.sum() > 800_000

  var flow = Flow(1), dice = Dice { seed: 2 }, lifted = 0
  for step in 0..120 * 60 {
    breeze = Breeze(sand.dunes.heights, 780, moment_at(step / 60))
    if sand.dunes.heights[breeze.crest] >= 760 { return Effort { seconds: step / 60, lifted } }
    flow.step(edit sand, Surroundings { seesaw: level, dampness, breeze })
    loose = sand.loose.size
    breeze.blow(edit sand, edit dice, dampness)
    lifted += sand.loose.size - loose
  }

  panic("the heap never reached the plank")
}

fn blown_grains(world: World) -> Int {
  world.sand.loose.count(grain => grain.motion.travel == :blown)
}

// She sits still at 1300, and the breeze has been blowing toward her for a second.
fn breezy_afternoon() -> World {
  var world = afternoon_with([:sit_still(true), :slide_teacher(1300)])
  run_until(edit world, 210, is_out_of_sand)
  run_until(edit world, 5, now => now.breeze is not none)
  run_for(edit world, 1)
  expect blown_grains(world) > 1000 and (world.breeze?.crest else 0) > 855
  world
}

// ## Building a heap

// She needs 19 seconds to drink, and the breeze waits for 4, which leaves it 97.
test "it builds a prop far from the sand in good time, and lifts little more than that takes" {
  set_time_limit(20m)

  // A whole heap holds 314,000 dry grains or 83,000 damp ones.
  (dampness, heap) = each((F32(0), 314_000), (F32(1), 83_000))
  var sand = dunes_shaped(column => min(cone(1919, 2300, column), 760))
  effort = heap_up(edit sand, dampness, _ => -1)
  expect effort.seconds < 80 and effort.lifted < heap
}

test "a dune that's nearly tall enough is topped up, and the others only lose their tops" {
  set_time_limit(20m)
  var sand = dunes_shaped(column => max(cone(1200, 750, column), 380))
  before = sand.dunes

  // Ten more grains on each of its 420 columns would do it.
  expect heap_up(edit sand, 0, _ => 1).lifted < 6000
  for column, height in before.heights {
    (bottom, top) = (column * row_count, column * row_count + height - 25)
    expect sand.dunes.cells[bottom..top] == before.cells[bottom..top]
  }
}

test "it gets there though the ends take turns to be the heavier" {
  set_time_limit(20m)
  var sand = dunes_shaped(column => 430 + 10 * Int(column == 400 or column == 1500))
  expect heap_up(edit sand, 0, second => if second / 6 % 2 == 0 { 1 } else { -1 }).seconds < 80
}

test "its grains hop toward the crest, and land where they are when it drops" {
  var sand = dunes_shaped(column => cone(200, 200, column)), flow = Flow(1), dice = Dice { seed: 2 }
  breeze = Breeze { crest: 1500, other_crest: 690 }
  breeze.blow(edit sand, edit dice, 0)
  lifted = sand.loose.size
  for _ in 0..60 { flow.step(edit sand, Surroundings { seesaw: level, breeze }) }
  expect lifted > 50 and sand.loose.size == lifted
  expect sand.loose.all(grain => 380 < grain.motion.at.x < 660)
  expect sand.loose.count(grain => grain.motion.at.y > 5) > lifted / 2

  for _ in 0..300 { flow.step(edit sand, Surroundings { seesaw: level }) }
  expect sand.loose.is_empty() and sand.dunes.heights[380..1200].sum() == lifted
}

// ## In an afternoon

test "the breeze follows when the toddlers' end becomes the heavier, and gives them no sand" {
  set_time_limit(20m)
  var world = breezy_afternoon(), has_turned = false
  world.obey(:slide_teacher(1150))
  for _ in 0..120 * 60 {
    if world.teacher.tea.is_finished() { break }
    world.step()
    has_turned = has_turned or (world.breeze?.crest else 855) < 855
    report = Report(world)
    expect report.tally.total() == 864_000
      and report.children.all(child => child.kilograms == "14.0")
  }

  expect has_turned and world.teacher.tea.is_finished() and world.breeze is none
}

test "starting again stops the breeze, and the next afternoon begins without it" {
  set_time_limit(20m)
  var world = breezy_afternoon()
  world.obey(:start_again)
  world.step()
  expect world.breeze is none and blown_grains(world) == 0

  run_until(edit world, 40, now => now.gust is none or now.breeze is not none)
  expect world.sand.pockets == [96_000; 9] and world.teacher.tea == Tea()
  run_for(edit world, 6)
  expect world.breeze is none and blown_grains(world) == 0
}
