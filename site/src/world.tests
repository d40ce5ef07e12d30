import ./afternoon { Card }
import ./dunes { Tone, owner, tone_of }
import ./helpers {
  afternoon_with, expect_gust_to_end, heights_of, is_out_of_sand, run_for, run_until,
  tickle_everyone_empty, tone_range, tones_landed,
}
import ./remarks { Remark, remark_on }
import ./report { Report }

// ## Staged worlds
// These are here because no other module's tests may write a world's fields.

pub fn swap_sand(edit world: World, take sand: Sand) { world.sand = sand }

// The toddlers still weigh, but have no turn to leak. She sits still at 1440.
pub fn quiet_afternoon(sand: Sand) -> World {
  var world = afternoon_with([:sit_still(true)])
  (world.sand, world.toddlers) = (sand, [])
  run_for(edit world, 1)
  expect world.sand.loose.is_empty() and world.sand.dunes.heights == sand.dunes.heights
  world
}

test "left alone, the plank wobbles until the dunes prop it level and the tea is drunk" {
  set_time_limit(20m)
  var world = World(1), wobbles = 0, fullest_bucket = 0
  while not world.teacher.tea.is_finished() and world.time() < 300 {
    was_down = world.seesaw.slope() > 0.03
    world.step()
    wobbles += Int(not was_down and world.seesaw.slope() > 0.03)
    fullest_bucket = max(fullest_bucket, world.sand.bucket.size)
  }

  expect world.teacher.tea.is_finished() and world.seesaw.tilt == 0
  expect wobbles >= 5 and fullest_bucket == 16_000
}

test "sliding the teacher out, or the pivot away from her, dips her end" {
  (command, dips) = each(
    (Command.slide_teacher(1520), true),
    (Command.slide_teacher(1350), false),
    (Command.shift_pivot(820), true),
    (Command.shift_pivot(890), false),
  )
  var world = World(1)
  world.obey(:sit_still(true))
  world.obey(command)
  run_for(edit world, 4)
  expect if dips { world.seesaw.slope() > 0.15 } else { world.seesaw.slope() < -0.15 }
}

test "the sand that runs into the bucket makes a dip worse" {
  var filling = World(1)
  filling.obey(:sit_still(true))
  filling.obey(:slide_teacher(1470))
  run_for(edit filling, 16)
  expect filling.sand.bucket.size > 6000

  var emptied = copy filling
  emptied.obey(:empty_bucket)
  run_for(edit filling, 3)
  run_for(edit emptied, 3)
  expect filling.seesaw.slope() > emptied.seesaw.slope() + 0.02
}

test "sliding sand rides on top of a plank that's swinging fast" {
  var world = World(1)
  run_for(edit world, 3)
  world.obey(:shift_pivot(980))
  for _ in 0..40 { world.step() }
  sliding = world.sand.loose.map(grain => grain.motion).filter(motion => motion.travel == :sliding)
  lowest = sliding.map(motion => motion.at.y - world.seesaw.top(motion.at.x).y).min()
  expect -0.01 <= (lowest else panic("some sand is sliding")) <= 1.01
}

test "dampening the world slows the leaks, and keeps the first dip from filling the bucket" {
  var dry = World(1), damp = World(1)
  dry.obey(:dampen(0))
  damp.obey(:dampen(100))
  run_for(edit dry, 12)
  run_for(edit damp, 12)
  expect damp.share_fallen() < dry.share_fallen() * 0.7
  expect dry.sand.bucket.size > 2000 and damp.sand.bucket.size < 200
}

test "whatever is done to the world, the sand adds up and stays in the playground" (
  commands: [Command; 6],
) {
  set_time_limit(20m)
  var world = World(4)
  for command in commands {
    world.obey(command)
    for _ in 0..20 { world.step() }
  }

  sand = world.sand
  expect sand.pockets.sum() + sand.loose.size + sand.bucket.size + sand.dunes.heights.sum()
    == 864_000
  expect sand.loose.all(
    grain => -200 < grain.motion.at.x < 2100 and -100 < grain.motion.at.y < 1000
  )
}

test "left alone, she has her tea with no breeze, and the gust comes at 226 seconds" {
  set_time_limit(20m)
  var world = World(1)
  run_until(edit world, 210, now => now.teacher.tea.is_finished() or now.breeze is not none)
  expect world.teacher.tea.is_finished() and not is_out_of_sand(world)
  run_until(edit world, 120, now => now.gust is not none or now.breeze is not none)
  expect world.breeze is none and world.time().round() == 226
}

// The plank's tilt at each step, and the tones that landed in it.
data Record { tilts: List<Int> = [], tones: List<Set<Tone>> = [] }

fn Record.step(edit self, edit world: World) {
  heights = world.sand.dunes.heights.map(height => Int(height))
  world.step()
  @tilts.push(world.seesaw.tilt)
  @tones.push(tones_landed(world.sand.dunes, heights))
}

// The tones' range in the shortest wobble that turns back at this step, if any does.
fn Record.wobble_at(self, turn: Int) -> Int? {
  way = try [1, -1].first_where(
    way => @leg(turn, -1, way) is not none and @leg(turn, 1, way) is not none
  )
  tone_range(@tones[try @leg(turn, -1, way)..=try @leg(turn, 1, way)])
}

// The nearest step, one to five seconds earlier or later, whose slope differs by 0.05 this way.
fn Record.leg(self, turn: Int, later: Int, way: Int) -> Int? {
  for gap in 60..=300 {
    step = turn + gap * later
    if (try @tilts.get(step) - @tilts[turn]) * way >= 50_000 { return step }
  }

  none
}

test "sliding her to and fro leaves stripes, though the plank never nears level" {
  set_time_limit(20m)
  (near, far, wobbles_until) = each((1340, 1385, 32), (1475, 1520, 12))
  var world = afternoon_with([:sit_still(true)]), record = Record {}
  for swing in 0..8 {
    world.obey(:slide_teacher(if swing % 2 == 0 { near } else { far }))
    for _ in 0..4 * 60 { record.step(edit world) }
  }

  for start in 4 * 60..=(wobbles_until - 8) * 60 {
    expect tone_range(record.tones[start..start + 8 * 60]) >= 5
  }

  wobbles =
    List.filled_by(28 * 60, step => record.wobble_at(4 * 60 + step)).filter_map(range => range)
  expect wobbles.size > 100 and wobbles.all(range => range >= 5)
}

test "a plank that the dunes have propped level lays one even tone" {
  set_time_limit(20m)
  var world = afternoon_with([:sit_still(true), :slide_teacher(1150)]), record = Record {}
  run_until(edit world, 180, now => now.seesaw.is_propped_level())
  run_for(edit world, 10)
  while not is_out_of_sand(world) { record.step(edit world) }
  expect record.tones.size > 60 * 60 and tone_range(record.tones) == 0
}

test "left alone, the stripes run from palest to deepest, a pair to each swing, with little blur" {
  set_time_limit(20m)
  var world = World(1), record = Record {}
  for _ in 0..120 * 60 { record.step(edit world) }

  // The plank swings eight and a half times in those two minutes.
  bold = record.tones.filter(tones => tones.any(tone => tone <= 1 or tone >= 14))
  are_deep = bold.map(tones => tones.any(tone => tone >= 14))
  expect 16
    <= List.filled_by(bold.size - 1, k => are_deep[k] != are_deep[k + 1]).count(it => it)
    <= 18
  expect bold.size > record.tones.size * 2 / 3
}

fn card_after(edit world: World) -> Card {
  run_until(edit world, 320, now => now.afternoon.card is not none)
  world.afternoon.card else panic("she has finished")
}

test "with the plank grounded, the cup is down to 50 ml at 33 seconds, and she scores 50" {
  set_time_limit(20m)
  var world = afternoon_with([:sit_still(true), :slide_teacher(1150)])
  run_until(edit world, 40, now => now.teacher.tea.in_cup == 50 * units_per_ml)
  expect (world.time() - 33).abs() <= 1
  run_for(edit world, 2)
  while world.teacher.tea.in_cup == 50 * units_per_ml and world.time() < 210 {
    expect world.drops.falling.is_empty() and remark_on(world) != Remark.slopping
    world.step()
  }

  expect world.teacher.tea.drunk > 0 and world.teacher.tea.spilt == 200 * units_per_ml
  card = card_after(edit world)
  expect card.score() == 50 and card.seconds == 0 and card.stars() == 1
}

test "nothing is spilt once the gust is called" {
  var world = afternoon_with([:sit_still(true), :slide_teacher(1150)])
  run_for(edit world, 5)
  tea = world.teacher.tea
  world.obey(:start_again)
  run_for(edit world, 1)
  expect tea.spilt > 0 and world.teacher.tea == tea and world.seesaw.slope() < -0.2
}

test "while the tea slops, drops fall, and she says so in turns with her other remark" {
  (perch, other) = each(
    (Command.slide_teacher(1150), Remark.stranded),
    (Command.slide_teacher(1520), Remark.dipping),
  )
  var world = afternoon_with([:sit_still(true), perch])
  run_until(edit world, 2, now => now.teacher.tea.spilt > 0)
  expect world.drops.falling.size == 1
  run_for(edit world, 1)
  for remark in [Remark.slopping, other, Remark.slopping] {
    expect remark_on(world) == remark
    run_for(edit world, 3)
    expect 10 <= world.drops.falling.size <= 70
  }
}

test "left alone, she scores about 196 at 155 seconds, and the card lasts until the gust ends" {
  set_time_limit(20m)
  var world = World(u32(each(1, 2)))
  card = card_after(edit world)
  expect (card.drunk - 146).abs() <= 3 and (card.seconds - 50).abs() <= 3 and card.stars() == 1
  expect (world.time() - 155).abs() <= 3 and Report(world).tea.spilt == 250 - card.drunk

  run_until(edit world, 80, now => now.gust is not none)
  while world.gust is not none and world.time() < 280 {
    expect world.afternoon.card == card and Report(world).seconds_level == card.seconds
    world.step()
  }

  expect world.afternoon.card is none and world.afternoon.level_steps == 0
  expect world.teacher.tea == Tea()
}

test "a steady hand spills nothing, and earns three stars" {
  set_time_limit(20m)
  var world = afternoon_with([:sit_still(true)]), place: F32 = 1440
  while world.afternoon.card is none and world.time() < 320 {
    for _ in 0..36 { world.step() }
    slope = world.seesaw.slope()
    for _ in 0..24 { world.step() }
    if not world.seesaw.is_propped_level() { place -= 60 * slope }
    world.obey(:slide_teacher(place.round().to_int_clamped(1150, 1520)))
  }

  card = card_after(edit world)
  expect world.teacher.tea.spilt == 0 and (card.seconds - 152).abs() <= 3 and card.stars() == 3
}

test "tickling them all empty scores about 220, and one star" {
  set_time_limit(20m)
  var world = World(1)
  tickle_everyone_empty(edit world)
  card = card_after(edit world)
  expect (card.score() - 220).abs() <= 5 and card.stars() == 1
}

test "there's no card if the gust is called during her last sip, though she drains her cup" {
  set_time_limit(20m)
  var world = World(1), has_drained_it = false
  run_until(edit world, 180, now => now.teacher.tea.in_cup < 2 * units_per_ml)
  world.obey(:start_again)
  while world.gust is not none and world.time() < 240 {
    has_drained_it = has_drained_it or world.teacher.tea.is_finished()
    world.step()
    expect world.afternoon.card is none
  }

  expect has_drained_it and world.teacher.tea == Tea()
}

fn wriggly_afternoon(seed: u32) -> World {
  var world = World(seed)
  run_for(edit world, 5)
  world.obey(:wriggle(true))
  world
}

test "wriggly toddlers scoot until the plank is propped, and she still finishes her tea" {
  set_time_limit(20m)
  var world = wriggly_afternoon(u32(each(1, 2))), scoots = 0, empty_steps = 0
  while not world.teacher.tea.is_finished() or not is_out_of_sand(world) {
    (goal, may_scoot) =
      (world.row.goal, not world.seesaw.is_propped_level() and not is_out_of_sand(world))
    world.step()
    scoots += Int(world.row.goal != goal)
    empty_steps += Int(is_out_of_sand(world))
    expect (may_scoot or world.row.goal == goal) and empty_steps <= 120 * 60
  }

  expect scoots >= 8 and Report(world).tally.total() == 864_000
  expect card_after(edit world).is_wriggly
}

test "starting again in mid-scoot brings them home and full, however soon it is" {
  set_time_limit(20m)
  var world = World(u32(each(1..=6)))
  for command in [Command.wriggle(true), :dampen(100)] { world.obey(command) }
  run_until(edit world, 17, now => now.row.shift.abs() == now.row.goal.abs() - 1 > 0)
  world.obey(:start_again)
  expect_gust_to_end(edit world)
  expect world.row.shift == 0 and world.afternoon.is_wriggly
}

test "a toddler's sand comes from where it has scooted to" {
  var home = World(1), away = World(1)
  while away.row.shift.abs() < 20 { away.row.step(true, true) }
  home.step()
  away.wishes.is_wriggly = true
  away.step()
  expect home.sand.loose.size == away.sand.loose.size > 20
  for k, grain in away.sand.loose {
    expect (grain.motion.at.x - home.sand.loose[k].motion.at.x - F32(away.row.shift)).abs() < 3
  }
}

test "an afternoon is calm if the switch goes on late, or is off for a moment" {
  set_time_limit(20m)
  (on_at, is_interrupted) = each((15, false), (5, true))
  var world = World(1)
  run_for(edit world, on_at)
  world.obey(:wriggle(true))
  run_for(edit world, 60 - on_at)
  for is_on in [not is_interrupted, true] { world.obey(:wriggle(is_on)) }
  expect not card_after(edit world).is_wriggly
}

test "digging out the dune that props the plank sets the seconds going, and she's still scored" {
  set_time_limit(20m)
  var world = World(1)
  run_until(edit world, 160, now => now.teacher.tea.drunk > 0)
  (steps, drunk) = (world.afternoon.level_steps, world.teacher.tea.drunk)
  for _ in 0..6 { world.obey(:dig(:tallest)) }
  run_for(edit world, 1)
  expect world.afternoon.level_steps > steps + 50 and world.teacher.tea.drunk == drunk

  card = card_after(edit world)
  expect card.drunk == Report(world).tea.drunk and card.seconds == world.afternoon.level_steps / 60
}

// At 200 seconds, `outline` is the dunes' mean height in each 120 widths, and `bold_percent` is how
// much of them has one of the two palest or two deepest tones.
data Likeness { outline: [Int; 16], bold_percent: Int, drunk: Int, seconds: Int, gust_seconds: F32 }

// The figures are from the program as it was while an afternoon with no digging still went grain
// for grain as it had before there was a spade.
fn expect_as_before(commands: [Command], before: Likeness) {
  var world = afternoon_with(commands)
  run_for(edit world, 200)
  heights = heights_of(world)
  for k, height in before.outline {
    expect (heights[k * 120..(k + 1) * 120].sum() / (120 * 4) - height).abs() <= 6
  }

  bold = world.sand.dunes.cells.count(cell => owner(cell) >= 0 and not (1 < tone_of(cell) < 14))
  expect (bold * 100 / heights.sum() - before.bold_percent).abs() <= 1

  card = card_after(edit world)
  expect (card.drunk - before.drunk).abs() <= 1 and (card.seconds - before.seconds).abs() <= 1

  run_until(edit world, 30, now => now.gust is not none)
  called_at = world.time()
  expect_gust_to_end(edit world)
  expect (world.time() - called_at - before.gust_seconds).abs() <= 1
}

test "left alone, an afternoon looks and scores as it did before there was a spade" {
  set_time_limit(20m)
  outline = [21, 88, 158, 184, 189, 190, 190, 189, 188, 174, 117, 48, 1, 0, 0, 0]
  expect_as_before([], Likeness {
    outline,
    bold_percent: 62,
    drunk: 145,
    seconds: 48,
    gust_seconds: 26.7,
  })
}

test "an afternoon that needs the breeze looks and scores as it did" {
  set_time_limit(20m)
  outline = [45, 110, 177, 205, 209, 215, 202, 178, 131, 106, 104, 40, 3, 2, 16, 5]
  expect_as_before([:sit_still(true), :slide_teacher(1300)], Likeness {
    outline,
    bold_percent: 77,
    drunk: 50,
    seconds: 13,
    gust_seconds: 27.6,
  })
}

test "a dry and wriggly afternoon looks and scores as it did" {
  set_time_limit(20m)
  outline = [67, 109, 159, 181, 189, 189, 189, 185, 162, 135, 107, 57, 14, 5, 15, 12]
  expect_as_before(
    [:sit_still(true), :slide_teacher(1300), :wriggle(true), :dampen(0), :tickle(4)],
    Likeness { outline, bold_percent: 62, drunk: 50, seconds: 26, gust_seconds: 27.5 },
  )
}
