// The nap, and the gust that ends an afternoon.
import random
import ./helpers {
  afternoon_with, drawn_sand, expect_gust_to_end, run_for, run_until, start_again, tossed_grains,
}
import ./play { Occasion, Play, is_going_on }
import ./remarks { Remark, remark_on }
import ./world { Command, World, steps_taken, swap_sand }

// Ten presses at 600, two a second, each of which digs a whole spadeful.
fn dig_ten_times(edit world: World) {
  for _ in 0..10 {
    var undug = copy world
    undug.step()
    world.obey(:dig(:column(600)))
    world.step()
    expect tossed_grains(world) - tossed_grains(undug) == 4000
    for _ in 1..30 { world.step() }
  }
}

// "Start again" was pressed after a minute left alone, and the gust has blown for three seconds.
fn gusty_afternoon() -> World {
  var world = World(1)
  run_for(edit world, 60)
  world.obey(:start_again)
  run_for(edit world, 3)
  world
}

// ## When it comes

test "after the nap, a gust puts every grain back, and there's fresh tea" {
  set_time_limit(20m)
  var world = World(3)
  world.obey(:dampen(each(0, 60, 100)))
  while world.gust is none and world.time() < 500 { world.step() }
  expect world.sand.pockets == [0; 9] and world.teacher.tea.is_finished()
  expect world.toddlers.all(toddler => toddler.drowsiness == 1)

  expect_gust_to_end(edit world)
}

test "a dig restarts the nap's 25 seconds" {
  set_time_limit(20m)
  var world = World(1)
  run_until(edit world, 210, now => remark_on(now) == Remark.nap)
  world.obey(:empty_bucket)
  run_for(edit world, 20)
  expect world.sand.bucket.is_empty() and world.teacher.tip == 0
  world.obey(:dig(:tallest))
  run_for(edit world, 2)
  expect world.sand.bucket.size == 4000
  run_for(edit world, 22)
  expect world.gust is none
  run_for(edit world, 2)
  expect world.gust is not none
}

test "left alone, the gust comes at step 13,563, and any command restarts the nap" {
  set_time_limit(20m)
  var napping = World(1)
  run_for(edit napping, 220)
  for (commands, step) in [
    (List<Command>(), 13_563),
    ([:dampen(40)], 14_701),
    ([:tickle(0)], 14_701),
  ] {
    var world = copy napping
    for command in commands { world.obey(command) }
    run_until(edit world, 26, now => now.gust is not none)
    expect steps_taken(world) == step
  }
}

// ## What it gathers up, and how soon

test "starting again gathers up the sand in a full bucket, or one that's being tipped" {
  set_time_limit(20m)
  occasion = each(Occasion.full_bucket, Occasion.tipped_bucket)
  var play = Play(4)
  run_until(edit play, 420, world => is_going_on(world, occasion) and world.sand.bucket.size > 1000)
  start_again(edit play)
}

test "the gust gathers up sand that was in mid-toss" {
  set_time_limit(20m)
  var world = World(1)
  run_for(edit world, 20)
  world.obey(:dig(:tallest))
  for _ in 0..30 { world.step() }
  expect tossed_grains(world) == 4000
  start_again(edit world)
}

test "after ten digs in dry sand, starting again takes at most 40 seconds" {
  set_time_limit(20m)
  var world = afternoon_with([:dampen(0)])
  for seconds in [120, 50] {
    run_for(edit world, seconds)
    var dug = copy world
    dig_ten_times(edit dug)
    start_again(edit dug)
  }
}

test "after ten digs in the nap, the gust takes at most 40 seconds, called or not" {
  set_time_limit(20m)
  var world = World(1)
  run_for(edit world, 200)
  dig_ten_times(edit world)
  var impatient = copy world
  start_again(edit impatient)
  run_until(edit world, 26, now => now.gust is not none)
  expect_gust_to_end(edit world)
}

test "a gust takes at most 40 seconds, whatever the dunes are like and however much is tumbling" {
  set_time_limit(20m)
  seed = each(0..6)
  var luck = random.new(seed)
  var world = afternoon_with([:dampen(luck.below(101)), :shift_pivot(780 + luck.below(201))])
  swap_sand(edit world, drawn_sand(seed, seed * seed * 18_000))
  start_again(edit world)
}

// ## Commands that meet it

test "a gust that's called after a minute ends at step 4,186, even if it's called again" {
  set_time_limit(20m)
  var world = gusty_afternoon()
  if each(false, true) { world.obey(:start_again) }
  expect_gust_to_end(edit world)
  expect steps_taken(world) == 4186
}

test "a tickle in a gust doesn't hold it up, and that pocketful is never shed" {
  set_time_limit(20m)
  var tickled = gusty_afternoon()
  var untickled = copy tickled
  tickled.obey(:tickle(2))
  expect_gust_to_end(edit tickled)
  expect steps_taken(tickled) == 4186

  run_until(edit tickled, 40, now => steps_taken(now) == 6000)
  run_until(edit untickled, 40, now => steps_taken(now) == 6000)
  expect tickled.sand.pockets == untickled.sand.pockets
}

test "the pivot, the dampness and her seat are kept for the next afternoon" {
  set_time_limit(20m)
  var world =
    afternoon_with([:shift_pivot(900), :dampen(80), :sit_still(true), :slide_teacher(1300)])
  run_for(edit world, 10)
  start_again(edit world)
  expect world.seesaw.pivot == 900 and (world.dampness * 100).round() == 80
  expect world.teacher.perch() == 1300
}
