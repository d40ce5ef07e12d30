import shading { Vec2 }

const swinging = Seesaw { pivot: 860 }
const propped = Seesaw { pivot: 860, is_resting: true }

test "she shuffles in when her end is heavy, and out when it's light" {
  var heavy = Teacher {}, light = Teacher {}
  for _ in 0..240 {
    heavy.shuffle(0.2, swinging, false)
    light.shuffle(-0.2, swinging, false)
  }

  expect heavy.x < 1420 and light.x > 1460
}

test "she stays where she's slid for a while, or for good if she's told to sit still" {
  sits_still = each(true, false)
  var teacher = Teacher {}
  teacher.slide_to(1200)
  for _ in 0..300 { teacher.shuffle(-0.2, swinging, sits_still) }
  expect teacher.perch() == 1200
  for _ in 0..300 { teacher.shuffle(-0.2, swinging, sits_still) }
  expect (teacher.perch() == 1200) == sits_still
}

test "she tips out a full bucket, but not one that's a grain short" {
  grains = each(15_999, 16_000)
  var teacher = Teacher {}, sand = Sand(), dice = Dice { seed: 1 }
  for _ in 0..grains {
    sand.leak(0, Motion { at: Vec2.zero(), velocity: Vec2.zero() })
  }

  sand.advance(0, (_, edit _, _) => :lands_in_bucket)
  for _ in 0..400 { teacher.mind_bucket(edit sand, edit dice, swinging) }
  expect sand.loose.size == (if grains == 16_000 { 16_000 } else { 0 })
  expect teacher.tip == 0
}

test "she finishes her tea on a propped plank, and doesn't start it on a free one" {
  var lucky = Teacher {}, unlucky = Teacher {}
  for _ in 0..1200 {
    lucky.mind_tea(propped, false)
    unlucky.mind_tea(swinging, false)
  }

  expect lucky.tea.is_finished() and unlucky.tea == Tea()
}
