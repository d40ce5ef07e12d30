test "a finger run along the row tickles each toddler once" {
  world = World(1)
  var hand = Hand()
  expect hand.follow(:move, vec2(406, 240), world) is none
  expect hand.follow(:press, vec2(406, 240), world) is some(:tickle(0))
  expect hand.follow(:move, vec2(420, 240), world) is none
  expect hand.follow(:move, vec2(480, 240), world) is some(:tickle(1))
}

test "the teacher and the stand are dragged from where they're held, up to their limits" {
  world = World(1)
  var hand = Hand()
  expect hand.follow(:press, vec2(1450, 260), world) is some(:slide_teacher(1440))
  expect hand.follow(:move, vec2(1300, 0), world) is some(:slide_teacher(1290))
  expect hand.follow(:move, vec2(480, 240), world) is some(:slide_teacher(1150))
  expect hand.follow(:release, vec2(480, 240), world) is none and hand.pull() is none

  expect hand.follow(:press, vec2(850, 60), world) is some(:shift_pivot(855))
  expect hand.follow(:move, vec2(9000, 60), world) is some(:shift_pivot(980))
}

test "pressing the bucket empties it, and pressing the sky does nothing" {
  var hand = Hand()
  expect hand.follow(:press, vec2(1368, 170), World(1)) is some(:empty_bucket)
  expect hand.follow(:press, vec2(1100, 500), World(1)) is none
}
