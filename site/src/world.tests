// The controls, and how whole afternoons turn out. Each other subject has a file of its own, such
// as gust.tests, spade.tests or teatime.tests.
import ./dunes { owner, tone_of }
import ./helpers {
  afternoon_with, card_after, expect_gust_to_end, heights_of, is_out_of_sand, run_for, run_until,
}

// ## Reaching inside a world
// These helpers are here because no other module's tests may use its fields in these ways.

pub fn steps_taken(world: World) -> Int { world.steps }

pub fn swap_sand(edit world: World, take sand: Sand) { world.sand = sand }

// The toddlers still weigh, but have no turn to leak. She sits still at 1440.
pub fn quiet_afternoon(sand: Sand) -> World {
  var world = afternoon_with([:sit_still(true)])
  (world.sand, world.toddlers) = (sand, [])
  run_for(edit world, 1)
  expect world.sand.loose.is_empty() and world.sand.dunes.heights == sand.dunes.heights
  world
}

// It has just begun, but the toddlers have already scooted as far as they go.
pub fn scooted_afternoon() -> World {
  var world = World(1)
  while world.row.shift.abs() < 20 { world.row.step(true, true) }
  world.wishes.is_wriggly = true
  world
}

// ## The controls

test "sliding the teacher out, or the pivot away from her, dips her end" {
  (command, dips) = each(
    (Command.slide_teacher(1520), true),
    (Command.slide_teacher(1350), false),
    (Command.shift_pivot(820), true),
    (Command.shift_pivot(890), false),
  )
  var world = World(1)
  world.obey(:sit_still(true))
  world.obey(command)
  run_for(edit world, 4)
  expect if dips { world.seesaw.slope() > 0.15 } else { world.seesaw.slope() < -0.15 }
}

test "the sand that runs into the bucket makes a dip worse" {
  var filling = World(1)
  filling.obey(:sit_still(true))
  filling.obey(:slide_teacher(1470))
  run_for(edit filling, 16)
  expect filling.sand.bucket.size > 6000

  var emptied = copy filling
  emptied.obey(:empty_bucket)
  run_for(edit filling, 3)
  run_for(edit emptied, 3)
  expect filling.seesaw.slope() > emptied.seesaw.slope() + 0.02
}

test "sliding sand rides on top of a plank that's swinging fast" {
  var world = World(1)
  run_for(edit world, 3)
  world.obey(:shift_pivot(980))
  for _ in 0..40 { world.step() }
  sliding = world.sand.loose.map(grain => grain.motion).filter(motion => motion.travel == :sliding)
  lowest = sliding.map(motion => motion.at.y - world.seesaw.top(motion.at.x).y).min()
  expect -0.01 <= (lowest else panic("some sand is sliding")) <= 1.01
}

test "dampening the world slows the leaks, and keeps the first dip from filling the bucket" {
  var dry = World(1), damp = World(1)
  dry.obey(:dampen(0))
  damp.obey(:dampen(100))
  run_for(edit dry, 12)
  run_for(edit damp, 12)
  expect damp.share_fallen() < dry.share_fallen() * 0.7
  expect dry.sand.bucket.size > 2000 and damp.sand.bucket.size < 200
}

test "the stand takes 32 steps to roll to 980, and the sand 70 to soak" {
  var world = afternoon_with([:shift_pivot(980), :dampen(100)])
  for (step, pivot, dampness) in [(31, 979, 61), (32, 980, 62), (69, 980, 99), (70, 980, 100)] {
    while world.steps < step { world.step() }
    expect world.seesaw.pivot == pivot and (world.dampness * 100).round() == F32(dampness)
  }
}

test "whatever is done to the world, the sand adds up and stays in the playground" (
  commands: [Command; 6],
) {
  set_time_limit(20m)
  var world = World(4)
  for command in commands {
    world.obey(command)
    for _ in 0..20 { world.step() }
  }

  sand = world.sand
  expect sand.pockets.sum() + sand.loose.size + sand.bucket.size + sand.dunes.heights.sum()
    == 864_000
  expect sand.loose.all(
    grain => -200 < grain.motion.at.x < 2100 and -100 < grain.motion.at.y < 1000
  )
}

// ## Whole afternoons

// At 200 seconds, `outline` is the dunes' mean height in each 120 widths, and `bold_percent` is how
// much of them has one of the two palest or two deepest tones.
data Outcome { outline: [Int; 16], bold_percent: Int, drunk: Int, seconds: Int, gust_seconds: F32 }

// Gives the commands, and then leaves the afternoon alone until its gust has ended.
fn expect_outcome(commands: [Command], expected: Outcome) {
  var world = afternoon_with(commands)
  run_for(edit world, 200)
  heights = heights_of(world)
  for k, height in expected.outline {
    expect (heights[k * 120..(k + 1) * 120].sum() / (120 * 4) - height).abs() <= 6
  }

  bold = world.sand.dunes.cells.count(cell => owner(cell) >= 0 and not (1 < tone_of(cell) < 14))
  expect (bold * 100 / heights.sum() - expected.bold_percent).abs() <= 1

  card = card_after(edit world)
  expect (card.drunk - expected.drunk).abs() <= 1 and (card.seconds - expected.seconds).abs() <= 1

  run_until(edit world, 30, now => now.gust is not none)
  called_at = world.time()
  expect_gust_to_end(edit world)
  expect (world.time() - called_at - expected.gust_seconds).abs() <= 1
}

test "left alone, the plank wobbles until the dunes prop it level and the tea is drunk" {
  set_time_limit(20m)
  var world = World(1), wobbles = 0, fullest_bucket = 0
  while not world.teacher.tea.is_finished() and world.time() < 300 {
    was_down = world.seesaw.slope() > 0.03
    world.step()
    wobbles += Int(not was_down and world.seesaw.slope() > 0.03)
    fullest_bucket = max(fullest_bucket, world.sand.bucket.size)
  }

  expect world.teacher.tea.is_finished() and world.seesaw.tilt == 0
  expect wobbles >= 5 and fullest_bucket == 16_000
}

test "left alone, she has her tea with no breeze, and the gust comes at 226 seconds" {
  set_time_limit(20m)
  var world = World(1)
  run_until(edit world, 210, now => now.teacher.tea.is_finished() or now.breeze is not none)
  expect world.teacher.tea.is_finished() and not is_out_of_sand(world)
  run_until(edit world, 120, now => now.gust is not none or now.breeze is not none)
  expect world.breeze is none and world.time().round() == 226
}

test "left alone, an afternoon builds one broad dune, and she drinks 145 ml" {
  set_time_limit(20m)
  outline = [21, 88, 158, 184, 189, 190, 190, 189, 188, 174, 117, 48, 1, 0, 0, 0]
  expect_outcome([], Outcome {
    outline,
    bold_percent: 62,
    drunk: 145,
    seconds: 48,
    gust_seconds: 26.7,
  })
}

test "an afternoon that needs the breeze has its tallest dune at the toddlers' end" {
  set_time_limit(20m)
  outline = [45, 110, 177, 205, 209, 215, 202, 178, 131, 106, 104, 40, 3, 2, 16, 5]
  expect_outcome([:sit_still(true), :slide_teacher(1300)], Outcome {
    outline,
    bold_percent: 77,
    drunk: 50,
    seconds: 13,
    gust_seconds: 27.6,
  })
}

test "a dry and wriggly afternoon spreads its sand wide, and is held level for 26 seconds" {
  set_time_limit(20m)
  outline = [67, 109, 159, 181, 189, 189, 189, 185, 162, 135, 107, 57, 14, 5, 15, 12]
  expect_outcome(
    [:sit_still(true), :slide_teacher(1300), :wriggle(true), :dampen(0), :tickle(4)],
    Outcome { outline, bold_percent: 62, drunk: 50, seconds: 26, gust_seconds: 27.5 },
  )
}
