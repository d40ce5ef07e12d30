import ./balance { moment }
import ./flow { Flow, Surroundings }
import ./sand { Sand }
import ./seesaw { Seesaw }

const level = Seesaw { pivot: 855 }

// The bucket has some of Poppy's sand, and some of Otto's has just been dug.
fn dug_sand(at: Vec2, grains: Int, in_bucket: Int = 0) -> Sand {
  var sand = Sand(), dice = Dice { seed: 1 }
  for _ in 0..in_bucket { sand.leak(0, Motion { at, velocity: Vec2.zero() }) }
  sand.advance(0, (_, edit _, _) => :lands_in_bucket)
  for _ in 0..grains { sand.leak(5, Motion { at, velocity: Vec2.zero() }) }
  sand.advance(0, (_, edit motion, _) => {
    motion = tossed(at, edit dice)
    :stays_loose
  })

  sand
}

fn bucket_at(rim: Vec2) -> Surroundings {
  Surroundings { seesaw: level, rim, is_bucket_upright: true }
}

test "tossed sand arcs over to the bucket within two seconds, and weighs nothing on the way" {
  from = each(vec2(0.5, 0), vec2(600, 190), vec2(1368, 5), vec2(1919.5, 240))
  rim = each(vec2(1368, 204), vec2(1448, 30), vec2(1078, 400))
  var sand = dug_sand(from, 1), flow = Flow(1), last = from, highest: F32 = 0
  without = moment(sand, 0, 855, 1440, 0)
  for _ in 1..120 {
    flow.step(edit sand, bucket_at(rim))
    at = sand.loose.first()?.motion.at else break
    expect (at - last).length() < 45 and moment(sand, 0, 855, 1440, 0) == without
    (last, highest) = (at, max(highest, at.y))
  }

  expect sand.bucket == [5] and (last - rim).length() < 45
  expect max(from.y, rim.y) + 60 < highest < 630
}

test "tossed sand follows a bucket that's on the move" {
  var sand = dug_sand(vec2(600, 100), 1), flow = Flow(1), last = Vec2.zero(), rim = vec2(1448, 40)
  for _ in 1..120 {
    rim += vec2(-4, 4)
    flow.step(edit sand, bucket_at(rim))
    last = sand.loose.first()?.motion.at else break
  }

  expect sand.bucket == [5] and (last - rim).length() < 45
}

test "what a full or a tipped bucket can't take falls to the ground below it" {
  (in_bucket, is_tipped, caught) = each((15_700, false, 300), (16_000, false, 0), (0, true, 0))
  var sand = dug_sand(vec2(600, 100), 1000, in_bucket: in_bucket), flow = Flow(1)
  around = Surroundings { ..bucket_at(vec2(1368, 204)), is_bucket_upright: not is_tipped }
  for _ in 0..6 * 60 { flow.step(edit sand, around) }
  expect sand.bucket.size == in_bucket + caught and sand.loose.is_empty()
  expect sand.dunes.heights[1168..1568].sum() == 1000 - caught
}
