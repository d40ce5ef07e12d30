import ./balance { moment }
import ./dunes { Tone, row_count, tone_of }
import ./helpers { drawn_sand, dunes_shaped, tone_range, tones_landed }
import ./seesaw { level_height }

fn leaning(tilt: Int) -> Seesaw { Seesaw { pivot: 860, tilt } }

fn with_bucket_at_1300(seesaw: Seesaw) -> Surroundings {
  Surroundings { seesaw, rim: seesaw.top(1300), is_bucket_upright: true }
}

// Pours ten grains a step from one place, and then gives them ten seconds to come to rest.
fn pour(edit sand: Sand, at: Vec2, grains: Int, around: Surroundings) {
  var flow = Flow(1)
  for step in 0..grains / 10 + 600 {
    if step < grains / 10 {
      for _ in 0..10 { sand.leak(0, Motion { at, velocity: Vec2.zero() }) }
    }

    flow.step(edit sand, around)
  }
}

fn peak(sand: Sand) -> Int { sand.dunes.heights.max() else 0 }

test "sand runs into the bucket when the teacher's end dips, and away from it otherwise" {
  var down = Sand(), up = Sand()
  pour(edit down, vec2(1100, 400), 1000, with_bucket_at_1300(leaning(196_000)))
  pour(edit up, vec2(1100, 400), 1000, with_bucket_at_1300(leaning(-196_000)))
  expect down.bucket.size > 400 and down.dunes.heights[1100..1300].sum() > 100
  expect up.bucket.is_empty() and up.dunes.heights[..1100].sum() > 800
}

test "a grain weighs from when it lands on the plank until it slides off the end" {
  (tilt, start) = each((200_000, 1557), (-200_000, 362))
  var sand = Sand(), flow = Flow(1), steps_on_plank = 0
  sand.leak(0, Motion { at: leaning(tilt).top(F32(start)) + vec2(0, 58), velocity: Vec2.zero() })
  without = moment(sand, 0, 860, 1400, 0)
  for step in 1..=90 {
    flow.step(edit sand, Surroundings { seesaw: leaning(tilt) })

    // It takes half a second to fall, and lands beyond the last notch that it could spill through.
    x = sand.loose.first()?.motion.at.x else 0
    is_on_plank = step >= 30 and 360 <= x <= 1560
    expect moment(sand, 0, 860, 1400, 0) - without
      == (if is_on_plank { column_at(x) - 860 } else { 0 })
    steps_on_plank += Int(is_on_plank)
  }

  expect 3 <= steps_on_plank <= 30
}

test "a plank that swings up fast catches the grains above it, and not those below" {
  var sand = Sand(), flow = Flow(1)
  for height in [3, -7] {
    sand.leak(0, Motion { at: leaning(0).top(1460) + vec2(0, F32(height)), velocity: Vec2.zero() })
  }

  // It rises by 12 in one step, as it does when the teacher is dragged in from the end.
  for tilt in [0, -20_000] { flow.step(edit sand, Surroundings { seesaw: leaning(tilt) }) }
  expect sand.loose.map(grain => grain.motion.travel) == [:sliding, :dropping]
}

test "a plank that swings down fast doesn't scoop up the sand that's falling beneath it" {
  var sand = Sand(), flow = Flow(1)
  sand.leak(0, Motion { at: leaning(0).top(1460) - vec2(0, 7), velocity: Vec2.zero() })
  without = moment(sand, 0, 860, 1400, 0)

  // It drops by 3 in one step, as it does when the pivot is shifted.
  for tilt in [0, 5000] { flow.step(edit sand, Surroundings { seesaw: leaning(tilt) }) }
  expect moment(sand, 0, 860, 1400, 0) == without
}

// The plank's tilt changes by up to this much in a step, when the controls are thrown about.
type Swing = Int where -25_000 <= it <= 25_000
type Along = Int where 460 <= it <= 1460

test "however the plank swings, it catches a grain from above and never one from beneath" (
  x: Along,
  height: i8,
  velocity: [i8; 2],
  swings: [Swing; 8],
) {
  set_time_limit(5m)
  var flow = Flow(1), sand = Sand(), tilt = 0, has_landed = false
  at = leaning(0).top(F32(x)) + vec2(0, (F32(height) + 0.5) / 4)
  sand.leak(0, Motion { at, velocity: vec2(F32(velocity[0]), F32(velocity[1])) * 2 })
  for swing in swings {
    flow.step(edit sand, Surroundings { seesaw: leaning(tilt) })
    motion = sand.loose[0].motion
    has_landed = has_landed or motion.travel == :sliding
    is_above = motion.at.y > leaning(tilt).top(motion.at.x).y
    expect if height < 0 { not has_landed } else { has_landed or is_above }
    tilt += swing
  }
}

test "a grain that's flung off the plank's high end stays in the playground" {
  (start, speed) = each((360, -400), (1560, 400))
  var sand = Sand(), flow = Flow(1)
  sand.leak(0, Motion { at: vec2(F32(start), 450), velocity: vec2(F32(speed), 0) })
  for _ in 0..600 {
    flow.step(edit sand, Surroundings { seesaw: leaning(0) })
    expect sand.loose.all(grain => 0 <= grain.motion.at.x < 1920)
  }

  expect sand.dunes.heights.sum() == 1
}

test "damp sand stands steeper, and slumps as it dries" {
  var dry = Sand(), damp = Sand()
  pour(edit dry, vec2(180, 200), 8000, Surroundings { seesaw: leaning(0) })
  pour(edit damp, vec2(180, 200), 8000, Surroundings { seesaw: leaning(0), dampness: 1 })
  expect dry.loose.is_empty() and damp.loose.is_empty()
  expect 2 * peak(damp) > 3 * peak(dry)

  tall = peak(damp)
  pour(edit damp, vec2(180, 200), 0, Surroundings { seesaw: leaning(0) })
  expect 5 * peak(damp) < 4 * tall
}

test "damp sand clings to a slope that dry sand runs off" {
  var dry = Sand(), damp = Sand()
  gentle = with_bucket_at_1300(leaning(80_000))
  pour(edit dry, vec2(1150, 400), 500, gentle)
  pour(edit damp, vec2(1150, 400), 500, Surroundings { ..gentle, dampness: 1 })
  expect dry.bucket.size > 200 and damp.bucket.is_empty()
}

test "a wobble leaves a pale stripe under a deep one" {
  var sand = Sand()
  pour(edit sand, vec2(180, 200), 2000, Surroundings { seesaw: leaning(-100_000) })
  pour(edit sand, vec2(180, 200), 2000, Surroundings { seesaw: leaning(100_000) })
  column = sand.dunes.cells[180 * row_count..]
  expect tone_of(column[0]) == 0 and tone_of(column[sand.dunes.heights[180] - 1]) == 15
}

// Swings the plank evenly between two tilts while sand trickles onto the ground, and gives the
// tones that landed in each step.
fn swing(edit flow: Flow, edit sand: Sand, from: Int, to: Int, steps: Int) -> List<Set<Tone>> {
  var tones = List<Set<Tone>>()
  for step in 1..=steps {
    heights = sand.dunes.heights[..300].map(height => Int(height))
    for k in 0..6 {
      sand.leak(0, Motion { at: vec2(F32(100 + k * 20), 0), velocity: Vec2.zero() })
    }

    flow.step(edit sand, Surroundings { seesaw: leaning(from + (to - from) * step / steps) })
    tones.push(tones_landed(sand.dunes, heights))
  }

  tones
}

type Tilt = Int where -400_000 <= it <= 400_000
type Wobble = Int where 50_000 <= it <= 200_000
type Leg = Int where 60 <= it <= 300

test "any wobble, at any tilt and after any swing, shows in the sand that lands during it" (
  earlier: Tilt,
  start: Tilt,
  size: Wobble,
  is_hers_first: Bool,
  legs: [Leg; 2],
) {
  set_time_limit(10m)
  var flow = Flow(1), sand = Sand()
  turn = if is_hers_first { start + size } else { start - size }
  _ = swing(edit flow, edit sand, earlier, start, 60)
  out = swing(edit flow, edit sand, start, turn, legs[0])
  back = swing(edit flow, edit sand, turn, start, legs[1])
  expect tone_range(out + back) >= 5

  // The sand is deeper at the end of her dip than at the end of theirs.
  (turned, ended) = (out[legs[0] - 1], back[legs[1] - 1])
  expect turned.all(first => ended.all(last => if is_hers_first {
    first > last
  } else {
    first < last
  }))
}

test "ten seconds after any swing, a still plank lays one even tone" (earlier: Tilt, tilt: Tilt) {
  set_time_limit(10m)
  var flow = Flow(1), sand = Sand()
  _ = swing(edit flow, edit sand, earlier, tilt, 60)
  expect tone_range(swing(edit flow, edit sand, tilt, tilt, 12 * 60)[10 * 60..]) == 0
}

test "a dune that has come to rest keeps its stripes, however the plank leans" {
  var sand = Sand()
  pour(edit sand, vec2(180, 200), 1000, Surroundings { seesaw: leaning(-100_000) })
  pour(edit sand, vec2(180, 200), 1000, Surroundings { seesaw: leaning(100_000) })
  stripes = sand.dunes.cells
  pour(edit sand, vec2(180, 200), 0, Surroundings { seesaw: leaning(-20_000) })
  expect sand.dunes.cells == stripes and sand.dunes.heights.sum() == 2000
}

test "sand fills up to the level plank and no higher" {
  var sand = Sand()
  pour(edit sand, vec2(600, 189), 96_000, Surroundings { seesaw: leaning(0), dampness: 1 })
  expect peak(sand) == level_height and sand.loose.is_empty()
}

test "a dune beside the pivot doesn't grow through the tilted plank" {
  var sand = Sand()
  pour(edit sand, vec2(910, 170), 96_000, Surroundings { seesaw: leaning(250_000), dampness: 1 })
  expect sand.dunes.surface(910) == 190 - 50 * 0.25
}

fn expect_to_settle(edit sand: Sand, around: Surroundings) {
  var flow = Flow(1)
  for _ in 0..30 * 60 {
    flow.step(edit sand, around)
    if sand.loose.is_empty() { break }
  }

  expect sand.loose.size == 0
}

test "sand settles within 30 seconds, whatever the dunes are like and however much is tumbling" {
  set_time_limit(20m)
  seed = each(0..8)
  var sand = drawn_sand(seed, seed * seed * 9000)
  expect_to_settle(edit sand, Surroundings { seesaw: leaning(0), dampness: F32(seed % 3) / 2 })
}

test "sand that finds no room at either edge of the ground settles elsewhere" {
  set_time_limit(5m)
  edge = each(0, 1919)
  var sand = dunes_shaped(column => min(1400 - (column - edge).abs() * 4, 960))
  for _ in 0..500 {
    sand.leak(0, Motion { at: vec2(F32(edge), 0), velocity: Vec2.zero() })
  }

  expect_to_settle(edit sand, Surroundings { seesaw: leaning(0), dampness: 1 })
}

test "a homing grain flies to where its toddler has scooted" {
  shift: layout.Shift = each(-20, 0, 20)
  var sand = Sand(), flow = Flow(1), last_x: F32 = 0
  sand.leak(3, Motion { at: vec2(700, 0), velocity: Vec2.zero() })
  sand.advance(0, (_, edit motion, _) => {
    motion.travel = :homing
    :stays_loose
  })

  for _ in 0..120 {
    last_x = sand.loose.first()?.motion.at.x else last_x
    flow.step(edit sand, Surroundings { seesaw: leaning(0), shift, is_gusty: true })
  }

  expect sand.loose.is_empty() and (last_x - F32(628 + shift)).abs() < 3
}
