import ./helpers { afternoon_with, card_after, run_for, run_until }
import ./remarks { Remark, remark_on }
import ./world { Command }

fn after_ten_seconds(take tea: Tea, tilt: Int) -> Tea {
  for _ in 0..600 { tea.slop(Seesaw { pivot: 860, tilt }) }
  tea
}

fn drunk_down_to(millilitres: Size) -> Tea {
  Tea { in_cup: millilitres * units_per_ml, drunk: (250 - millilitres) * units_per_ml }
}

test "ten seconds spill 2 ml a second for each 0.1 of slope beyond 0.05" {
  (tilt, spilt) = each((250_000, 40), (-150_000, 20), (50_000, 0), (-50_000, 0), (0, 0))
  tea = after_ten_seconds(Tea(), tilt)
  expect tea.spilt == spilt * units_per_ml
  expect tea.millilitres() == Millilitres { in_cup: 250 - spilt, drunk: 0, spilt }
}

test "it never slops below 50 ml" {
  expect after_ten_seconds(drunk_down_to(52), 250_000).in_cup == 50 * units_per_ml
  expect after_ten_seconds(drunk_down_to(30), 250_000) == drunk_down_to(30)
}

test "a full cup takes 16 seconds to drink" {
  var tea = Tea()
  for _ in 0..16 * 60 - 1 { tea.drink() }
  expect not tea.is_finished()
  tea.drink()
  expect tea.is_finished() and tea.millilitres().drunk == 250
}

test "the figures add up when both are on a half" {
  tea = Tea { in_cup: 0, drunk: 291 * units_per_ml / 2, spilt: 209 * units_per_ml / 2 }
  expect tea.millilitres() == Millilitres { in_cup: 0, drunk: 146, spilt: 104 }
}

test "the cup doesn't read 0 until it's empty" {
  tea = Tea { in_cup: 1, drunk: 145 * units_per_ml - 1, spilt: 105 * units_per_ml }
  expect tea.millilitres() == Millilitres { in_cup: 1, drunk: 144, spilt: 105 }
}

// ## In an afternoon

test "with the plank grounded, the cup is down to 50 ml at 33 seconds, and she scores 50" {
  set_time_limit(20m)
  var world = afternoon_with([:sit_still(true), :slide_teacher(1150)])
  run_until(edit world, 40, now => now.teacher.tea.in_cup == 50 * units_per_ml)
  expect (world.time() - 33).abs() <= 1
  run_for(edit world, 2)
  while world.teacher.tea.in_cup == 50 * units_per_ml and world.time() < 210 {
    expect world.drops.falling.is_empty() and remark_on(world) != Remark.slopping
    world.step()
  }

  expect world.teacher.tea.drunk > 0 and world.teacher.tea.spilt == 200 * units_per_ml
  card = card_after(edit world)
  expect card.score() == 50 and card.seconds == 0 and card.stars() == 1
}

test "nothing is spilt once the gust is called" {
  var world = afternoon_with([:sit_still(true), :slide_teacher(1150)])
  run_for(edit world, 5)
  tea = world.teacher.tea
  world.obey(:start_again)
  run_for(edit world, 1)
  expect tea.spilt > 0 and world.teacher.tea == tea and world.seesaw.slope() < -0.2
}

test "while the tea slops, drops fall, and she says so in turns with her other remark" {
  (perch, other) = each(
    (Command.slide_teacher(1150), Remark.stranded),
    (Command.slide_teacher(1520), Remark.dipping),
  )
  var world = afternoon_with([:sit_still(true), perch])
  run_until(edit world, 2, now => now.teacher.tea.spilt > 0)
  expect world.drops.falling.size == 1
  run_for(edit world, 1)
  for remark in [Remark.slopping, other, Remark.slopping] {
    expect remark_on(world) == remark
    run_for(edit world, 3)
    expect 10 <= world.drops.falling.size <= 70
  }
}
