// A player who works the controls at random, for these tests and those of the gust and teatime. At
// each step it looks at what the proofs leave out, which is mostly where things are. It uses its
// own figures in place of the code's constants, so that one slip can't change both.
import random
import ./helpers { Running, run_until, start_again }
import ./sand { Sand }
import ./seesaw { Seesaw }
import ./tea { Tea }
import ./world { Command, World }

// ## Playing

// What a command may interrupt.
pub type Occasion = tall_dune | full_bucket | tipped_bucket | teatime | gust

pub fn is_going_on(world: World, occasion: Occasion) -> Bool {
  match occasion {
    :tall_dune => world.sand.dunes.heights.any(height => height >= 760)
    :full_bucket => world.sand.bucket.size == 16_000
    :tipped_bucket => world.teacher.tip == 1
    :teatime => world.teacher.sip == 1
    :gust => world.gust is not none
  }
}

// `interrupted` is the occasions on which a command has been given.
pub data Play {
  world: World,
  luck: random.Rng,
  interrupted: Set<Occasion> = Set(),
  is_left_alone: Bool = false,
  has_spade: Bool = false,
}

pub fn Play.new(seed: u32) -> Play { Play { world: World(seed), luck: random.new(seed) } }

pub Play is Running {
  fn step(edit self) { Play.step(edit self) }
  fn obey(edit self, command: Command) { @world.obey(command) }
  fn now(self) -> read World { @world }
}

// Sets the three sliders, and whether she sits still, at random.
pub fn Play.draw_settings(edit self, most_dampness: Int = 100) {
  @world.obey(:shift_pivot(780 + @luck.below(201)))
  @world.obey(:slide_teacher(1150 + @luck.below(371)))
  @world.obey(:sit_still(@luck.below(2) == 0))
  @world.obey(:dampen(@luck.below(most_dampness + 1)))
}

// Any command but starting again, which would keep the dunes from growing.
fn Play.whim(edit self) -> Command {
  match @luck.below(8) {
    0 | 1 | 2 => :tickle(@luck.below(9))
    3 => :slide_teacher(1150 + @luck.below(371))
    4 => :shift_pivot(780 + @luck.below(201))
    5 => :dampen(@luck.below(101))
    6 => :sit_still(@luck.below(2) == 0)
    else => :empty_bucket
  }
}

// Gives a command about every two seconds, and at once on each new occasion.
fn Play.meddle(edit self) {
  known = @interrupted.size
  for occasion in Occasion.all {
    if is_going_on(@world, occasion) { @interrupted.add(occasion) }
  }

  if @interrupted.size > known or @luck.below(120) == 0 {
    command = @whim()
    @world.obey(command)
  }

  if @has_spade and (@interrupted.size > known or @luck.below(90) == 0) { @dig() }
}

// Digs up to three times within one step.
fn Play.dig(edit self) {
  for _ in 0..=@luck.below(3) {
    column = @luck.below(1920)
    @world.obey(:dig(if @luck.below(4) == 0 { :tallest } else { :column(column) }))
  }
}

// Looking at every grain is slow, so that's only done on about one step in ten.
pub fn Play.step(edit self) {
  if not @is_left_alone { @meddle() }
  (tilt, tea, in_bucket) = (@world.seesaw.tilt, @world.teacher.tea, @world.sand.bucket.size)
  heaps = if @luck.below(10) == 0 { some(heaps_on_plank(@world.sand)) } else { none }
  @world.step()

  teacher = @world.teacher
  expect 0 <= teacher.tea.in_cup <= tea.in_cup or teacher.tea == Tea()
  expect teacher.tea.drunk <= tea.drunk or teacher.sip == 1
  expect @world.sand.bucket.size <= in_bucket or teacher.tip == 0
  expect_teacher_weighs_where_she_is(@world)

  expect_sand_in_place(@world.sand, @world.seesaw, heaps else return)

  // The plank pushes sand aside before it turns, so that goes by the tilt that the step began with.
  expect_dunes_swept(@world.sand, Seesaw { ..@world.seesaw, tilt })
}

// ## What it looks at

fn expect_teacher_weighs_where_she_is(world: World) {
  (teacher, perch) = (world.teacher, F32(world.teacher.perch()))
  expect (teacher.x - perch).abs() <= 0.5
  expect (teacher.bucket(world.seesaw).origin.x - (perch - 72 - teacher.tip * 14)).abs() < 0.51
}

// How many grains are on each column of the plank.
fn heaps_on_plank(sand: Sand) -> List<Int> {
  var heaps = List.filled(1920, 0)
  for grain in sand.loose {
    if grain.motion.travel == :sliding { heaps[grain.motion.at.x.to_int_clamped()] += 1 }
  }

  heaps
}

fn expect_dunes_swept(sand: Sand, seesaw: Seesaw) {
  for column in 360..=1560 {
    expect F32(sand.dunes.heights[column]) / 4 <= max(underside(seesaw, F32(column)), 190) + 0.01
  }
}

fn expect_sand_in_place(sand: Sand, seesaw: Seesaw, heaps_before: [Int]) {
  for grain in sand.loose {
    (x, y) = (grain.motion.at.x, grain.motion.at.y)

    // The gust scatters the grains that it lifts.
    margin: F32 = if grain.motion.travel == :homing { 12 } else { 0 }
    expect -margin <= x < 1920 + margin and -100 < y < 1000
    if grain.motion.travel != :sliding { continue }

    // It's no higher than the heap that it has just come from, which it may have toppled off.
    from = (x - grain.motion.velocity.x / 60).to_int_clamped()
    heap = heaps_before[from - 2..=from + 2].max() else 0
    expect -0.01 <= y - underside(seesaw, x) - 14 <= F32(heap) / 4 + 1
  }
}

fn underside(seesaw: Seesaw, x: F32) -> F32 {
  190 - F32(seesaw.tilt) / 1_000_000 * (x - F32(seesaw.pivot))
}

// ## Whole afternoons

test "random play goes through tall dunes, a full bucket, teatime and a gust" {
  set_time_limit(20m)
  seed = each(1, 2, 3, 4)
  var play = Play(u32(seed))
  play.world.obey(:wriggle(seed == 4))
  run_until(edit play, 420, world => world.teacher.tea.is_finished())
  start_again(edit play)

  // If a change to the world leaves an occasion out, choose a seed that meets it.
  expect play.interrupted == Set.of(Occasion.all)
}

test "random play with the spade goes through a full bucket, a tipped one, teatime and a gust" {
  set_time_limit(20m)
  seed = each(1, 2)
  var play = Play(u32(seed))
  play.has_spade = true
  play.world.obey(:wriggle(seed == 2))
  run_until(edit play, 420, world => world.teacher.tea.is_finished())
  start_again(edit play)
  expect play.interrupted == Set.of(Occasion.all)
}
