import ./helpers { card_after, expect_gust_to_end, is_out_of_sand, run_for, run_until }
import ./report { Report }
import ./world { Command, World, scooted_afternoon }

// A scoot that has begun, and how long it was shown for.
data Scoot { step: Int, from: Int, to: Int, warning: Int }

// Watches only where the row is and which way it's showing.
fn watch(edit row: Row, seconds: Int, may_begin: fn(Int) -> Bool) -> List<Scoot> {
  var scoots = List<Scoot>(), warning = 0
  for step in 1..=seconds * 60 {
    before = row
    row.step(true, may_begin(step))
    if before.shift == before.goal and row.shift != before.shift {
      expect row.shift - before.shift == before.heading() and may_begin(step)
      scoots.push(Scoot { step, from: before.shift, to: row.goal, warning })
    }

    warning = if row.shift == row.goal and row.heading() != 0 { warning + 1 } else { 0 }
  }

  scoots
}

test "they scoot every 8 to 14 seconds, by at least 10 widths, after a warning of 1.5" (seed: u32) {
  var row = Row(seed), last = Scoot { step: 0, from: 0, to: 0, warning: 0 }
  scoots = watch(edit row, 140, _ => true)
  expect scoots.size >= 10
  for scoot in scoots {
    expect 8 * 60 <= scoot.step - last.step <= 14 * 60 and scoot.warning == 90
    expect scoot.from == last.to and (scoot.to - scoot.from).abs() >= 10 and scoot.to.abs() <= 20
    last = scoot
  }
}

test "in time they try every place, and both short rests and long ones" {
  var row = Row(1)
  scoots = watch(edit row, 6000, _ => true)
  rests = List.filled_by(scoots.size - 1, k => scoots[k + 1].step - scoots[k].step)
  expect Set.of(scoots.map(scoot => scoot.to)).size == 41
  expect rests.any(rest => rest < 490) and rests.any(rest => rest > 830)
}

test "a scoot that's put off, however briefly, gets a whole warning" (seed: u32, gap: u8) {
  var row = Row(seed)
  scoots = watch(edit row, 100, step => step % (Int(gap) + 100) != 0)
  expect scoots.size >= 5 and scoots.all(scoot => scoot.warning == 90)
}

test "while no scoot may begin, they neither move nor show a way" {
  var row = Row(1)
  for _ in 0..60 * 60 {
    row.step(true, false)
    expect row.shift == 0 and row.heading() == 0
  }
}

test "with the switch off they go home at 8 widths a second, even on a propped plank" {
  var row = Row { ..Row(1), shift: -20, goal: -20 }
  may_begin = each(true, false)
  for shift in [-12, -4, 0, 0] {
    for _ in 0..60 { row.step(false, may_begin) }
    expect row.shift == shift
  }
}

// ## In an afternoon

test "wriggly toddlers scoot until the plank is propped, and she still finishes her tea" {
  set_time_limit(20m)
  var world = World(u32(each(1, 2))), scoots = 0, empty_steps = 0
  run_for(edit world, 5)
  world.obey(:wriggle(true))
  while not world.teacher.tea.is_finished() or not is_out_of_sand(world) {
    (goal, may_scoot) =
      (world.row.goal, not world.seesaw.is_propped_level() and not is_out_of_sand(world))
    world.step()
    scoots += Int(world.row.goal != goal)
    empty_steps += Int(is_out_of_sand(world))
    expect (may_scoot or world.row.goal == goal) and empty_steps <= 120 * 60
  }

  expect scoots >= 8 and Report(world).tally.total() == 864_000
  expect card_after(edit world).is_wriggly
}

test "starting again in mid-scoot brings them home and full, however soon it is" {
  set_time_limit(20m)
  var world = World(u32(each(1..=6)))
  for command in [Command.wriggle(true), :dampen(100)] { world.obey(command) }
  run_until(edit world, 17, now => now.row.shift.abs() == now.row.goal.abs() - 1 > 0)
  world.obey(:start_again)
  expect_gust_to_end(edit world)
  expect world.row.shift == 0 and world.afternoon.is_wriggly
}

test "a toddler's sand comes from where it has scooted to" {
  var home = World(1), away = scooted_afternoon()
  home.step()
  away.step()
  expect home.sand.loose.size == away.sand.loose.size > 20
  for k, grain in away.sand.loose {
    expect (grain.motion.at.x - home.sand.loose[k].motion.at.x - F32(away.row.shift)).abs() < 3
  }
}
