// The helpers that several subjects' tests share. One that serves a single subject is at the top of
// that subject's file.
import random
import shading { Vec2, vec2 }
import ./afternoon { Card }
import ./dunes { Dunes, Tone, row_count, tone_of }
import ./layout { Child, Column, column_at }
import ./report { Report }
import ./sand { Motion, Sand }
import ./tea { Tea }
import ./world { Command, World }

// ## Running an afternoon

// A world by itself, or one with a player at its controls (play.tests).
pub trait Running {
  step(edit self)
  obey(edit self, command: Command)
  now(self) -> read World
}

World is Running {
  fn step(edit self) { World.step(edit self) }
  fn obey(edit self, command: Command) { World.obey(edit self, command) }
  fn now(self) -> read World { self }
}

pub fn afternoon_with(commands: [Command]) -> World {
  var world = World(1)
  for command in commands { world.obey(command) }
  world
}

pub fn run_for(edit world: World, seconds: Int) {
  for _ in 0..seconds * 60 { world.step() }
}

// Fails the test if it isn't over in time.
pub fn run_until<T: Running>(edit running: T, most_seconds: Int, is_over: fn(World) -> Bool) {
  for _ in 0..most_seconds * 60 {
    if is_over(running.now()) { return }
    running.step()
  }

  expect is_over(running.now())
}

pub fn card_after(edit world: World) -> Card {
  run_until(edit world, 320, now => now.afternoon.card is not none)
  world.afternoon.card else panic("she has finished")
}

// Each toddler holds twelve pocketfuls, and sheds them all within 16 seconds.
pub fn tickle_everyone_empty(edit world: World) {
  for k in 0..9 * 12 { world.obey(:tickle(k % 9)) }
}

// Within 40 seconds, every grain is home and her cup is full.
pub fn expect_gust_to_end<T: Running>(edit running: T) {
  expect running.now().gust is not none
  run_until(edit running, 40, now => now.gust is none)
  world = running.now()
  expect world.sand.pockets == [96_000; 9] and world.teacher.tea == Tea()
  expect Report(world).children.all(child => child.kilograms == "26.0")
}

// Calls the gust, and sees the next afternoon under way.
pub fn start_again<T: Running>(edit running: T) {
  running.obey(:start_again)
  expect_gust_to_end(edit running)
  run_until(edit running, 10, now => now.share_fallen() > 0.01)
}

// ## Looking at the world

pub fn is_out_of_sand(world: World) -> Bool { world.sand.pockets == [0; 9] }

pub fn heights_of(world: World) -> List<Int> { world.sand.dunes.heights.map(height => Int(height)) }

pub fn tossed_grains(world: World) -> Int {
  world.sand.loose.count(grain => grain.motion.travel is :tossed(_))
}

// The tones of the grains that have landed since the first columns had these heights.
pub fn tones_landed(dunes: Dunes, heights_before: [Int]) -> Set<Tone> {
  var tones = Set<Tone>()
  for column, before in heights_before {
    for row in before..dunes.heights[column] {
      tones.add(tone_of(dunes.cells[column * row_count + row]))
    }
  }

  tones
}

// How far it is from the palest to the deepest of the tones that landed in some steps. All the way
// is 15, so a third of the way is 5.
pub fn tone_range(steps: [Set<Tone>]) -> Int {
  var palest = 15, deepest = 0
  for tones in steps {
    for tone in tones { (palest, deepest) = (min(palest, tone), max(deepest, tone)) }
  }

  deepest - palest
}

// ## Laying out sand

// Lays some of a child's sand on a column, at rest.
pub fn lay(edit sand: Sand, column: Column, child: Child, grains: Int) {
  for _ in 0..grains {
    sand.leak(child, Motion { at: Vec2.zero(), velocity: Vec2.zero() })
  }

  expect sand.loose.size == max(grains, 0)
  sand.advance(0, (_, edit _, _) => :settles(column))
}

// Dunes of the given shape, in stripes of all nine colors.
pub fn dunes_shaped(height_at: fn(Column) -> Int) -> Sand {
  var sand = Sand(), laid = 0
  for column in 0..1920 {
    for _ in 0..height_at(column) {
      sand.leak(laid % 9, Motion { at: vec2(F32(column), 0), velocity: Vec2.zero() })
      laid += 1
    }
  }

  expect sand.loose.size == laid
  sand.advance(3, (_, edit motion, _) => :settles(column_at(motion.at.x)))
  sand
}

// Up to a dozen dunes, of any size and steepness, with so many grains tumbling on one column.
pub fn drawn_sand(seed: Size, tumbling: Int) -> Sand {
  var luck = random.new(seed), sand = Sand(), heights = List.filled(1920, 0)
  for _ in 0..=luck.below(12) {
    (middle, peak, steepness) = (luck.below(1920), luck.below(1500), 1 + luck.below(7))
    for column in 0..1920 {
      heights[column] = max(heights[column], min(peak - (column - middle).abs() * steepness, 960))
    }
  }

  for column, height in heights {
    child = column % 9
    lay(edit sand, column, child, min(height, sand.pockets[child] - tumbling / 9))
  }

  at = vec2(F32(luck.below(1920)), 0)
  for k in 0..tumbling { sand.leak(k % 9, Motion { at, velocity: Vec2.zero() }) }
  sand
}
