import shading { Vec2 }
import ./sand { Motion }

const level = Seesaw { pivot: 860 }

fn finished_tea() -> Tea {
  var tea = Tea()
  for _ in 0..16 * 60 { tea.drink() }
  tea
}

fn seconds_counted(seesaw: Seesaw, sand: Sand, tea: Tea) -> Int {
  var afternoon = Afternoon(false)
  for _ in 0..3 * 60 - 1 { afternoon.step(seesaw, sand, tea) }
  afternoon.seconds_level()
}

test "whole seconds are counted while the slope is within 0.05" {
  (tilt, seconds) = each((0, 2), (50_000, 2), (-50_000, 2), (50_001, 0), (-50_001, 0))
  expect seconds_counted(Seesaw { ..level, tilt }, Sand(), Tea()) == seconds
}

test "none are counted on a resting plank, with no tea left, or once the toddlers are empty" {
  expect seconds_counted(Seesaw { ..level, is_resting: true }, Sand(), Tea()) == 0
  expect seconds_counted(level, Sand(), finished_tea()) == 0

  var sand = Sand()
  still = Motion { at: Vec2.zero(), velocity: Vec2.zero() }
  for k in 0..864_000 - 1 { sand.leak(k % 9, still) }
  expect seconds_counted(level, sand, Tea()) == 2
  sand.leak(8, still)
  expect seconds_counted(level, sand, Tea()) == 0
}

test "a score earns two stars from 270, and three from 360" {
  (score, stars) = each((50, 1), (269, 1), (270, 2), (359, 2), (360, 3))
  expect Card { drunk: 50, seconds: score - 50, is_wriggly: false }.stars() == stars
}

// `flips` has the steps at which the switch is flipped, starting from off.
fn is_scored_as_wriggly(flips: [Int]) -> Bool {
  var afternoon = Afternoon(false)
  (sand, tea) = (Sand(), Tea())
  for step in 0..70 * 60 {
    for k, flip in flips {
      if flip == step { afternoon.follow_switch(k % 2 == 0) }
    }

    afternoon.step(level, sand, tea)
  }

  afternoon.step(level, sand, finished_tea())
  afternoon.card?.is_wriggly else panic("she has finished")
}

test "an afternoon is wriggly only if the switch was on from its tenth second to the last sip" {
  expect is_scored_as_wriggly([5 * 60]) and is_scored_as_wriggly([0, 300, 600])
  expect not is_scored_as_wriggly([]) and not is_scored_as_wriggly([601])
  expect not is_scored_as_wriggly([15 * 60]) and not is_scored_as_wriggly([5 * 60, 69 * 60])
  expect not is_scored_as_wriggly([5 * 60, 60 * 60, 60 * 60])
}
