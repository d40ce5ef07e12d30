import ./art/seesaw_art
import ./art/sketch { Sketch }
import ./helpers { lay, run_for }
import ./sand { Sand }

test "a finger run along the row tickles each toddler once" {
  world = World(1)
  var hand = Hand()
  expect hand.follow(:move, vec2(406, 240), world) is none
  expect hand.follow(:press, vec2(406, 240), world) is some(:tickle(0))
  expect hand.follow(:move, vec2(420, 240), world) is none
  expect hand.follow(:move, vec2(480, 240), world) is some(:tickle(1))
}

test "the teacher and the stand are dragged from where they're held, up to their limits" {
  world = World(1)
  var hand = Hand()
  expect hand.follow(:press, vec2(1450, 260), world) is some(:slide_teacher(1440))
  expect hand.follow(:move, vec2(1300, 0), world) is some(:slide_teacher(1290))
  expect hand.follow(:move, vec2(480, 240), world) is some(:slide_teacher(1150))
  expect hand.follow(:release, vec2(480, 240), world) is none and hand.pull() is none

  expect hand.follow(:press, vec2(850, 60), world) is some(:shift_pivot(855))
  expect hand.follow(:move, vec2(9000, 60), world) is some(:shift_pivot(980))
}

test "pressing the bucket empties it, and pressing the sky does nothing" {
  var hand = Hand()
  expect hand.follow(:press, vec2(1368, 170), World(1)) is some(:empty_bucket)
  expect hand.follow(:press, vec2(1100, 500), World(1)) is none
}

test "a toddler is tickled where it has scooted to" {
  set_time_limit(20m)
  var world = World(1), hand = Hand()
  world.obey(:wriggle(true))
  while world.row.shift.abs() < 20 and world.time() < 120 { world.step() }
  expect world.row.shift.abs() == 20
  for child in 0..9 {
    x = 406 + child * 74 + world.row.shift + world.row.shift / 20 * 25
    expect hand.follow(:press, world.seesaw.top(F32(x)) + vec2(0, 35), world)
      == Command.tickle(child)
  }
}

fn dig_at(column: layout.Column) -> Command { :dig(:column(column)) }

test "each press on a dune digs once, and holding or dragging digs no more" {
  set_time_limit(20m)
  var world = World(1), hand = Hand()
  run_for(edit world, 40)
  expect hand.follow(:move, vec2(600, 5), world) is none and hand.target(world) == Target.dune
  expect hand.follow(:press, vec2(599.7, 5), world) == dig_at(600) and hand.pull() is none
  for to in [vec2(700, 5), vec2(480, 240), vec2(600, 5)] {
    expect hand.follow(:move, to, world) is none and hand.pull() is none
  }

  expect hand.follow(:release, vec2(600, 5), world) is none
  expect hand.follow(:press, vec2(600.3, 5), world) == dig_at(600)

  // Nor does a finger that slips off a toddler, or out of the sky.
  for from in [world.seesaw.top(480), vec2(600, 550)] {
    _ = hand.follow(:press, from, world)
    expect hand.follow(:move, vec2(600, 5), world) is none and hand.pull() is none
  }
}

test "a dune is only pressed where it's seen, and not once the gust is called" {
  set_time_limit(20m)
  var world = World(1), hand = Hand()
  run_for(edit world, 40)
  top = world.sand.dunes.surface(600)
  expect hand.follow(:press, vec2(600, top - 0.1), world) == dig_at(600)
  for at in [vec2(600, top + 0.1), vec2(600, -0.1), vec2(1900, 0), vec2(600, 550)] {
    expect hand.follow(:press, at, world) is none and hand.target(world) is none
  }

  world.obey(:start_again)
  expect hand.follow(:press, vec2(600, 5), world) is none and hand.target(world) is none
}

test "there's no dune to press beyond the edges of the ground" {
  var sand = Sand()
  for column in [0, 1919] { lay(edit sand, column, 0, 40) }
  expect is_on_dune(sand.dunes, vec2(0, 5)) and is_on_dune(sand.dunes, vec2(1919.9, 5))
  expect not is_on_dune(sand.dunes, vec2(-1, 5)) and not is_on_dune(sand.dunes, vec2(1920, 5))
}

test "the toddlers, the teacher, the bucket and the stand keep their presses in front of a dune" {
  set_time_limit(20m)
  var world = World(1), kept = Set<Text>()
  for command in [Command.sit_still(true), :slide_teacher(1300)] { world.obey(command) }
  while not world.seesaw.is_propped_level() and world.time() < 300 { world.step() }
  for x in 0..1920 by 5 {
    for y in 0..240 by 5 {
      at = vec2(F32(x), F32(y))
      if not is_on_dune(world.sand.dunes, at) { continue }
      is_on_bucket = (x - 1228).abs() <= 34 and 140 <= y <= 204
      is_on_teacher = (x - 1300).abs() <= 30 and y >= 125
      is_on_toddler = 375 <= x <= 1030 and y >= 160
      is_on_stand = (x - 855).abs() <= 70 - y / 4
      var hand = Hand()
      command = hand.follow(:press, at, world) else panic("there's at least a dune")
      expect command is not :dig(_)
        or not (is_on_bucket or is_on_teacher or is_on_toddler or is_on_stand)
      kept.add(match command {
        :tickle(_) => "toddler"
        :slide_teacher(_) => "teacher"
        :empty_bucket => "bucket"
        :shift_pivot(_) => "stand"
        else => "dune"
      })
    }
  }

  expect kept.size == 5
}

fn press(world: World, x: F32, y: F32) -> Command? {
  var hand = Hand()
  hand.follow(:press, vec2(x, y), world)
}

test "bare dune beside the stand is dug, and the stand and the gaps between boots keep theirs" {
  set_time_limit(20m)
  var world = World(1)
  run_for(edit world, 160)
  expect press(world, 795, 140) == dig_at(795) and press(world, 915, 130) == dig_at(915)
  for (x, y) in [(855, 50), (855, 95), (815, 95), (895, 104)] {
    expect press(world, F32(x), F32(y)) == Command.shift_pivot(855)
  }

  expect press(world, 591, 165) == Command.tickle(2)
}

// This goes by the shapes that are drawn, so it also fails if the drawing changes and the hand
// doesn't.
test "in front of a dune, the stand keeps just the presses that are within it or 20 widths of it" {
  set_time_limit(20m)
  var world = World(1)
  run_for(edit world, 160)
  for pivot in [855, 780, 913, 980] {
    world.obey(:shift_pivot(pivot))
    for _ in 0..60 { world.step() }
    var stand = Sketch {}, kept = 0, dug = 0
    seesaw_art.add_stand(edit stand, world.seesaw, 0)

    // The hub on the axle doesn't count.
    stand.shapes.retain(shape => shape.center.y < 190)
    for x in pivot - 120..=pivot + 120 {
      for y in 0..200 {
        at = vec2(F32(x), F32(y))
        command = press(world, at.x, at.y)
        if not is_on_dune(world.sand.dunes, at) or command is some(:tickle(_)) { continue }
        gap = stand.shapes.map(shape => shape.distance_to(at)).min() else panic("it has shapes")
        is_between_legs = (x - pivot).abs() * 191 <= (197 - y) * 46
        if is_between_legs or gap < 19.99 {
          expect command == Command.shift_pivot(pivot)
          kept += 1
        } else if gap > 20.01 {
          expect command == dig_at(x)
          dug += 1
        }
      }
    }

    expect kept > 10_000 and dug > 10_000
  }
}

test "with no dune behind it, the stand can be taken from further off" {
  for x in [795, 915] {
    expect press(World(1), F32(x), 140) == Command.shift_pivot(855)
  }
}
