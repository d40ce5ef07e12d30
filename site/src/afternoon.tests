import shading { Vec2 }
import ./helpers { afternoon_with, card_after, run_for, run_until, tickle_everyone_empty }
import ./report { Report }
import ./sand { Motion }
import ./tea { units_per_ml }
import ./world { World }

const level = Seesaw { pivot: 860 }

fn finished_tea() -> Tea {
  var tea = Tea()
  for _ in 0..16 * 60 { tea.drink() }
  tea
}

fn seconds_counted(seesaw: Seesaw, sand: Sand, tea: Tea) -> Int {
  var afternoon = Afternoon(false)
  for _ in 0..3 * 60 - 1 { afternoon.step(seesaw, sand, tea) }
  afternoon.seconds_level()
}

// `flips` has the steps at which the switch is flipped, starting from off.
fn is_scored_as_wriggly(flips: [Int]) -> Bool {
  var afternoon = Afternoon(false)
  (sand, tea) = (Sand(), Tea())
  for step in 0..70 * 60 {
    for k, flip in flips {
      if flip == step { afternoon.follow_switch(k % 2 == 0) }
    }

    afternoon.step(level, sand, tea)
  }

  afternoon.step(level, sand, finished_tea())
  afternoon.card?.is_wriggly else panic("she has finished")
}

// ## The rules

test "whole seconds are counted while the slope is within 0.05" {
  (tilt, seconds) = each((0, 2), (50_000, 2), (-50_000, 2), (50_001, 0), (-50_001, 0))
  expect seconds_counted(Seesaw { ..level, tilt }, Sand(), Tea()) == seconds
}

test "none are counted on a resting plank, with no tea left, or once the toddlers are empty" {
  expect seconds_counted(Seesaw { ..level, is_resting: true }, Sand(), Tea()) == 0
  expect seconds_counted(level, Sand(), finished_tea()) == 0

  var sand = Sand()
  still = Motion { at: Vec2.zero(), velocity: Vec2.zero() }
  for k in 0..864_000 - 1 { sand.leak(k % 9, still) }
  expect seconds_counted(level, sand, Tea()) == 2
  sand.leak(8, still)
  expect seconds_counted(level, sand, Tea()) == 0
}

test "a score earns two stars from 270, and three from 360" {
  (score, stars) = each((50, 1), (269, 1), (270, 2), (359, 2), (360, 3))
  expect Card { drunk: 50, seconds: score - 50, is_wriggly: false }.stars() == stars
}

test "an afternoon is wriggly only if the switch was on from its tenth second to the last sip" {
  expect is_scored_as_wriggly([5 * 60]) and is_scored_as_wriggly([0, 300, 600])
  expect not is_scored_as_wriggly([]) and not is_scored_as_wriggly([601])
  expect not is_scored_as_wriggly([15 * 60]) and not is_scored_as_wriggly([5 * 60, 69 * 60])
  expect not is_scored_as_wriggly([5 * 60, 60 * 60, 60 * 60])
}

// ## Whole afternoons

test "left alone, she scores about 196 at 155 seconds, and the card lasts until the gust ends" {
  set_time_limit(20m)
  var world = World(u32(each(1, 2)))
  card = card_after(edit world)
  expect (card.drunk - 146).abs() <= 3 and (card.seconds - 50).abs() <= 3 and card.stars() == 1
  expect (world.time() - 155).abs() <= 3 and Report(world).tea.spilt == 250 - card.drunk

  run_until(edit world, 80, now => now.gust is not none)
  while world.gust is not none and world.time() < 280 {
    expect world.afternoon.card == card and Report(world).seconds_level == card.seconds
    world.step()
  }

  expect world.afternoon.card is none and world.afternoon.level_steps == 0
  expect world.teacher.tea == Tea()
}

test "a steady hand spills nothing, and earns three stars" {
  set_time_limit(20m)
  var world = afternoon_with([:sit_still(true)]), place: F32 = 1440
  while world.afternoon.card is none and world.time() < 320 {
    for _ in 0..36 { world.step() }
    slope = world.seesaw.slope()
    for _ in 0..24 { world.step() }
    if not world.seesaw.is_propped_level() { place -= 60 * slope }
    world.obey(:slide_teacher(place.round().to_int_clamped(1150, 1520)))
  }

  card = card_after(edit world)
  expect world.teacher.tea.spilt == 0 and (card.seconds - 152).abs() <= 3 and card.stars() == 3
}

test "tickling them all empty scores about 220, and one star" {
  set_time_limit(20m)
  var world = World(1)
  tickle_everyone_empty(edit world)
  card = card_after(edit world)
  expect (card.score() - 220).abs() <= 5 and card.stars() == 1
}

test "there's no card if the gust is called during her last sip, though she drains her cup" {
  set_time_limit(20m)
  var world = World(1), has_drained_it = false
  run_until(edit world, 180, now => now.teacher.tea.in_cup < 2 * units_per_ml)
  world.obey(:start_again)
  while world.gust is not none and world.time() < 240 {
    has_drained_it = has_drained_it or world.teacher.tea.is_finished()
    world.step()
    expect world.afternoon.card is none
  }

  expect has_drained_it and world.teacher.tea == Tea()
}

test "an afternoon is calm if the switch goes on late, or is off for a moment" {
  set_time_limit(20m)
  (on_at, is_interrupted) = each((15, false), (5, true))
  var world = World(1)
  run_for(edit world, on_at)
  world.obey(:wriggle(true))
  run_for(edit world, 60 - on_at)
  for is_on in [not is_interrupted, true] { world.obey(:wriggle(is_on)) }
  expect not card_after(edit world).is_wriggly
}

test "digging out the dune that props the plank sets the seconds going, and she's still scored" {
  set_time_limit(20m)
  var world = World(1)
  run_until(edit world, 160, now => now.teacher.tea.drunk > 0)
  (steps, drunk) = (world.afternoon.level_steps, world.teacher.tea.drunk)
  for _ in 0..6 { world.obey(:dig(:tallest)) }
  run_for(edit world, 1)
  expect world.afternoon.level_steps > steps + 50 and world.teacher.tea.drunk == drunk

  card = card_after(edit world)
  expect card.drunk == Report(world).tea.drunk and card.seconds == world.afternoon.level_steps / 60
}
