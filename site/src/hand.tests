test "a finger run along the row tickles each toddler once" {
  world = World(1)
  var hand = Hand()
  expect hand.follow(:move, vec2(406, 240), world) is none
  expect hand.follow(:press, vec2(406, 240), world) is some(:tickle(0))
  expect hand.follow(:move, vec2(420, 240), world) is none
  expect hand.follow(:move, vec2(480, 240), world) is some(:tickle(1))
}

test "the teacher and the stand are dragged from where they're held, up to their limits" {
  world = World(1)
  var hand = Hand()
  expect hand.follow(:press, vec2(1450, 260), world) is some(:slide_teacher(1440))
  expect hand.follow(:move, vec2(1300, 0), world) is some(:slide_teacher(1290))
  expect hand.follow(:move, vec2(480, 240), world) is some(:slide_teacher(1150))
  expect hand.follow(:release, vec2(480, 240), world) is none and hand.pull() is none

  expect hand.follow(:press, vec2(850, 60), world) is some(:shift_pivot(855))
  expect hand.follow(:move, vec2(9000, 60), world) is some(:shift_pivot(980))
}

test "pressing the bucket empties it, and pressing the sky does nothing" {
  var hand = Hand()
  expect hand.follow(:press, vec2(1368, 170), World(1)) is some(:empty_bucket)
  expect hand.follow(:press, vec2(1100, 500), World(1)) is none
}

test "a toddler is tickled where it has scooted to" {
  set_time_limit(20m)
  var world = World(1), hand = Hand()
  world.obey(:wriggle(true))
  while world.row.shift.abs() < 20 and world.time() < 120 { world.step() }
  expect world.row.shift.abs() == 20
  for child in 0..9 {
    x = 406 + child * 74 + world.row.shift + world.row.shift / 20 * 25
    expect hand.follow(:press, world.seesaw.top(F32(x)) + vec2(0, 35), world)
      == Command.tickle(child)
  }
}
