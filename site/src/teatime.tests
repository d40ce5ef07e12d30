// Whatever has been done to the world, the teacher gets her tea in good time.
import ./helpers {
  afternoon_with, is_out_of_sand, run_for, run_until, start_again, tickle_everyone_empty,
  tossed_grains,
}
import ./play { Play }
import ./report { Report }
import ./world { Command, World }

// She drinks it within two minutes, and the gust comes after the nap. If she had already finished,
// the nap's first step was the one that emptied the toddlers.
fn expect_tea_and_then_gust(edit world: World) {
  run_until(edit world, 120, now => now.teacher.tea.is_finished() or now.gust is not none)
  expect world.teacher.tea.is_finished()
  for _ in Int(world.teacher.sip == 0)..25 * 60 { world.step() }
  expect world.gust is none
  run_for(edit world, 1)
  expect world.gust is not none
}

// ## Wherever the controls are left

test "the tea is drunk in the end, even with the controls left at their extremes" {
  set_time_limit(20m)
  (pivot, perch) = each(
    (Command.shift_pivot(780), Command.slide_teacher(1520)),
    (Command.shift_pivot(980), Command.slide_teacher(1150)),
  )
  var world = World(2)
  for command in [pivot, perch, :sit_still(true), :dampen(each(0, 100))] { world.obey(command) }
  while not world.teacher.tea.is_finished() and world.time() < 420 { world.step() }
  expect world.teacher.tea.is_finished()
}

test "she gets her tea though she sits still where the dunes don't reach her" {
  set_time_limit(20m)
  var world = afternoon_with([:sit_still(true), :slide_teacher(each(1275, 1300, 1325))])
  run_until(edit world, 210, is_out_of_sand)
  expect_tea_and_then_gust(edit world)
}

test "she gets her tea though she sits still with the pivot shifted" {
  set_time_limit(20m)
  var world =
    afternoon_with([:sit_still(true), :shift_pivot(each(880, 890, 900)), :dampen(each(0, 30))])
  run_until(edit world, 210, is_out_of_sand)
  expect_tea_and_then_gust(edit world)
}

test "she gets her tea though all nine are tickled empty at once" {
  set_time_limit(20m)
  var world = afternoon_with([:shift_pivot(910)])
  tickle_everyone_empty(edit world)
  run_until(edit world, 16, is_out_of_sand)
  expect_tea_and_then_gust(edit world)
}

test "wherever the controls are left, she has her tea within two minutes of the sand running out" {
  set_time_limit(20m)
  seed = each(1..=15)
  var play = Play(u32(seed))
  play.draw_settings()
  play.world.obey(:wriggle(seed > 10))

  // Tickling empties them quickly, and scatters the sand too widely to prop anything.
  tickle_everyone_empty(edit play.world)
  run_until(edit play, 16, is_out_of_sand)
  for _ in 0..play.luck.below(10 * 60) { play.step() }

  play.is_left_alone = true
  run_until(edit play, 120, world => world.teacher.tea.is_finished() or world.gust is not none)
  expect play.world.teacher.tea.is_finished() and play.world.gust is none
}

// ## However the dunes are dug

test "however the dunes are dug away, she has her tea within two minutes of the last dig" {
  set_time_limit(20m)
  var play = Play(u32(each(1..=4)))
  play.draw_settings()
  play.is_left_alone = true
  tickle_everyone_empty(edit play.world)
  run_until(edit play, 120, world => world.teacher.sip == 1)

  // Ten presses a second, for ten seconds.
  for step in 0..10 * 60 {
    if step % 6 == 0 { play.world.obey(:dig(:tallest)) }
    play.step()
  }

  expect not play.world.teacher.tea.is_finished()
  run_until(edit play, 120, world => world.teacher.tea.is_finished() or world.gust is not none)
  expect play.world.teacher.tea.is_finished() and play.world.gust is none
}

test "fifty digs in one step take fifty spadefuls, and she still gets her tea" {
  set_time_limit(20m)
  var play = Play(1)
  play.is_left_alone = true
  tickle_everyone_empty(edit play.world)
  run_until(edit play, 120, world => world.teacher.sip == 1)
  for _ in 0..50 { play.world.obey(:dig(:tallest)) }
  play.step()
  expect tossed_grains(play.world) == 50 * 4000
  run_until(edit play, 2, world => tossed_grains(world) == 0)
  run_until(edit play, 120, world => world.teacher.tea.is_finished())
  start_again(edit play)
}

test "after deep holes are dug anywhere, at any pace, she has her tea or the gust comes in time" {
  set_time_limit(20m)
  gap = each(1, 4, 9, 16)
  var play = Play(u32(gap))
  play.is_left_alone = true
  tickle_everyone_empty(edit play.world)
  run_until(edit play, 16, is_out_of_sand)

  // The drier the sand, the more of it slumps into a hole.
  play.draw_settings(most_dampness: 30)
  holes = List.filled_by(1 + play.luck.below(3), _ => 300 + play.luck.below(900))
  for _ in 0..50 {
    play.world.obey(:dig(:column(holes[play.luck.below(holes.size)])))
    for _ in 0..gap { play.step() }
  }

  var impatient = copy play
  start_again(edit impatient)

  expect not play.world.teacher.tea.is_finished()
  run_until(edit play, 120, world => world.teacher.tea.is_finished())
  expect play.world.sand.loose.size < 20_000 and play.world.gust is none
}

test "after 90 digs in dry sand, it settles and she has her tea, or the gust takes 40 seconds" {
  set_time_limit(20m)
  var world = afternoon_with([:sit_still(true), :slide_teacher(1300), :dampen(0)])
  run_for(edit world, 165)
  for step in 0..=89 * 20 {
    if step % 20 == 0 {
      world.obey(:dig(:column(if step / 100 % 2 == 0 { 1100 } else { 600 })))
    }

    world.step()
    expect Report(world).tally.total() == 864_000
  }

  var impatient = copy world
  start_again(edit impatient)
  run_until(edit world, 120, now => now.teacher.tea.is_finished() and now.sand.loose.size < 20_000)
  expect world.gust is none and Report(world).tally.total() == 864_000
}
