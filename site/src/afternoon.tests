import shading { Vec2 }
import ./sand { Motion }

const level = Seesaw { pivot: 860 }

fn finished_tea() -> Tea {
  var tea = Tea()
  for _ in 0..16 * 60 { tea.drink() }
  tea
}

fn seconds_counted(seesaw: Seesaw, sand: Sand, tea: Tea) -> Int {
  var afternoon = Afternoon()
  for _ in 0..3 * 60 - 1 { afternoon.step(seesaw, sand, tea) }
  afternoon.seconds_level()
}

test "whole seconds are counted while the slope is within 0.05" {
  (tilt, seconds) = each((0, 2), (50_000, 2), (-50_000, 2), (50_001, 0), (-50_001, 0))
  expect seconds_counted(Seesaw { ..level, tilt }, Sand(), Tea()) == seconds
}

test "none are counted on a resting plank, with no tea left, or once the toddlers are empty" {
  expect seconds_counted(Seesaw { ..level, is_resting: true }, Sand(), Tea()) == 0
  expect seconds_counted(level, Sand(), finished_tea()) == 0

  var sand = Sand()
  still = Motion { at: Vec2.zero(), velocity: Vec2.zero() }
  for k in 0..864_000 - 1 { sand.leak(k % 9, still) }
  expect seconds_counted(level, sand, Tea()) == 2
  sand.leak(8, still)
  expect seconds_counted(level, sand, Tea()) == 0
}

test "a score earns two stars from 270, and three from 360" {
  (score, stars) = each((50, 1), (269, 1), (270, 2), (359, 2), (360, 3))
  expect Card { drunk: 50, seconds: score - 50 }.stars() == stars
}
