import ./balance
import ./dunes { owner }
import ./helpers { dunes_shaped, heights_of, lay, run_for, run_until, tossed_grains }
import ./world { Command, World, quiet_afternoon }

// What each column would give, if a grain were always taken from the one that has given least.
fn fair_shares(heights: [Height], middle: Int) -> List<Int> {
  var shares = List.filled(1920, 0)
  strip = List.filled_by(50, k => middle - 25 + k).filter(column => 0 <= column < 1920)
  for _ in 0..4000 {
    left = strip.filter(column => shares[column] < heights[column])
    shares[left.min_by(column => shares[column]) else break] += 1
  }

  shares
}

// It's 100 widths deep from 900 to 1400, with gentle sides, and its top 20 widths are Poppy's. Otto
// hasn't enough for all the rest, so his is only under the part that's dug.
fn flat_bed() -> World {
  var sand = Sand()
  for column in 500..1800 {
    depth = min(min(column - 500, 1800 - column), 400)
    lay(edit sand, column, if 1030 <= column < 1320 { 5 } else { 1 + column % 4 }, min(depth, 320))
    lay(edit sand, column, 0, depth - 320)
  }

  quiet_afternoon(sand)
}

fn little_heap() -> World {
  var sand = Sand()
  for k in 0..40 { lay(edit sand, 1080 + k, 2, min(min(k, 39 - k) * 2 + 1, 20)) }
  quiet_afternoon(sand)
}

// Each peak is a column and a height in widths.
fn dunes_peaking(peaks: [(Int, Int)]) -> World {
  quiet_afternoon(dunes_shaped(column => {
    peaks.map(((middle, height)) => height * 4 - (column - middle).abs() * 2).max() else 0
  }))
}

// The grains in the dunes to the left of 850, and to the right.
fn grains_left_and_right(world: World) -> (Int, Int) {
  (heights_of(world)[..850].sum(), heights_of(world)[850..].sum())
}

fn settle(edit world: World) {
  world.step()
  run_until(edit world, 30, now => now.sand.loose.is_empty())
}

fn force_on(world: World) -> Int { balance.moment(world.sand, 0, 855, 1440, world.teacher.tip) }

// ## A spadeful

test "a dig shares a spadeful out over its strip, and tosses the top grains" (
  depths: [u8; 7],
  anywhere: Column,
) {
  set_time_limit(5m)
  middle = each(0, anywhere, 1919)
  var sand = Sand(), dice = Dice { seed: 1 }
  for column in max(middle - 30, 0)..min(middle + 30, 1920) {
    lay(edit sand, column, 1, Int(depths[column % 7]) / 2)
    lay(edit sand, column, 2, Int(depths[column % 5]) / 2)
  }

  before = sand.dunes
  dig(edit sand, edit dice, middle)
  var tops = List<Int>()
  for column, share in fair_shares(before.heights, middle) {
    expect before.heights[column] - sand.dunes.heights[column] == share
    top = column * row_count + before.heights[column]
    tops.extend(before.cells[top - share..top].map(owner))
  }

  expect sand.loose.map(grain => Int(grain.child)).sorted() == tops.sorted()
}

test "a strip with a few tall columns gives all of them" {
  var sand = Sand(), dice = Dice { seed: 1 }
  for column in [574, 575, 600, 624, 625] { lay(edit sand, column, 0, 960) }
  dig(edit sand, edit dice, 600)
  expect sand.loose.size == 3 * 960 and sand.dunes.heights[575..625].sum() == 0
}

test "the spade is shown at the top of the dune for a moment, but only if it finds sand" {
  var sand = Sand(), dice = Dice { seed: 1 }, spade = Spade()
  lay(edit sand, 600, 0, 40)
  for spot in [Spot.column(900), :tallest, :tallest] { spade.ask(spot) }
  for _ in 0..60 { spade.step(edit sand, edit dice) }
  expect spade.strokes == [Stroke { at: vec2(600, 10), age: 59 }]
  for _ in 0..60 { spade.step(edit sand, edit dice) }
  expect spade.strokes.is_empty()
}

test "a dig takes 80 grains from each of 50 columns, and they soon weigh in her bucket" {
  var world = flat_bed()
  (before, force) = (heights_of(world), force_on(world))
  world.obey(:dig(:column(1100)))
  world.step()
  for column, height in heights_of(world) {
    expect before[column] - height == (if 1075 <= column < 1125 { 80 } else { 0 })
  }

  for _ in 1..120 { world.step() }
  expect world.sand.bucket == List.filled(4000, 0)
  settle(edit world)
  expect world.sand.bucket.size == 4000 and heights_of(world).sum() == before.sum() - 4000
  expect (force_on(world) - force - 4000 * 513).abs() <= 40 * 513
}

test "two digs put 8,000 red grains in the bucket, however close together they come" {
  var world = flat_bed()
  world.obey(:dig(:column(1100)))
  for _ in 0..each(6, 0) { world.step() }
  world.obey(:dig(:column(1250)))
  settle(edit world)
  expect world.sand.bucket == List.filled(8000, 0)
}

test "the sides of a hole slump, and dry ones slump further" {
  (dampness, least, most) = each((Command.dampen(0), 2, 6), (Command.dampen(100), 7, 12))
  var world = flat_bed()
  world.obey(dampness)
  run_for(edit world, 2)
  world.obey(:dig(:column(1100)))
  settle(edit world)
  heights = heights_of(world)
  drops = List.filled_by(200, k => (heights[1000 + k] - heights[1001 + k]).abs())
  expect least <= (drops.max() else 0) <= most
}

test "a heap that's less than a spadeful is taken whole" {
  var world = little_heap()
  for _ in 0..2 {
    world.obey(:dig(:column(1100)))
    settle(edit world)
    expect world.sand.bucket.size == 600 and heights_of(world).sum() == 0
  }
}

// ## Where "Dig" digs

test "the tallest point is dug, or the leftmost of two, and then the other" {
  var world = dunes_peaking([(600, 120), (1100, 120)])
  (left, right) = grains_left_and_right(world)
  world.obey(:dig(:tallest))
  if each(true, false) {
    settle(edit world)
    expect grains_left_and_right(world) == (left - 4000, right)
  }

  world.obey(:dig(:tallest))
  settle(edit world)
  expect grains_left_and_right(world) == (left - 4000, right - 4000)
    and world.sand.bucket.size == 8000
}

test "Dig passes over a taller dune that's out of sight" {
  var world = dunes_peaking([(100, 150), (1100, 120)])
  (left, right) = grains_left_and_right(world)
  world.obey(:dig(:tallest))
  settle(edit world)
  expect grains_left_and_right(world) == (left, right - 4000)
}

test "Dig does nothing when all the sand is out of sight, or just short of 265" {
  var world = dunes_peaking([(100, each(70, 82))])
  before = heights_of(world)
  world.obey(:dig(:tallest))
  world.step()
  expect heights_of(world) == before and not world.spade.is_at_work()

  // A wide window shows it, and there it can be pressed.
  world.obey(:dig(:column(100)))
  world.step()
  expect tossed_grains(world) == 4000
}

// ## When nothing is dug

test "a dig before any sand has landed does nothing, then or later" {
  var world = World(1), undug = World(1)
  world.obey(:dig(:tallest))
  run_for(edit world, 3)
  run_for(edit undug, 3)
  expect world.sand.bucket == undug.sand.bucket and world.sand.dunes.cells == undug.sand.dunes.cells
}

test "nothing is dug from when the gust is called until it has ended" {
  set_time_limit(20m)
  var world = World(1)
  run_for(edit world, 20)
  for command in [Command.dig(:tallest), :start_again] { world.obey(command) }
  while world.gust is not none and world.time() < 65 {
    for command in [Command.dig(:tallest), :dig(:column(600))] { world.obey(command) }
    world.step()
    expect tossed_grains(world) == 0
  }

  run_for(edit world, 5)
  expect world.sand.bucket.is_empty()
  world.obey(:dig(:tallest))
  world.step()
  expect tossed_grains(world) > 0
}
