// The gust that ends the afternoon, by blowing every grain back into the toddler that it came from.
// Starting again this way means that no sand has to appear or vanish.
import shading { Vec2, vec2 }
import ./dice { Dice }
import ./layout { Child, Column, Shift, column_count, seat, step_seconds }
import ./sand { Fate, Motion, Sand }
import ./seesaw { Seesaw }

const width = 120
const pace = 7

// Its sweep waits while this many grains are loose, so that the page keeps its frame rate.
const most_airborne = 30_000

// However the sweep is getting on, the dunes are gone by this step. That leaves five seconds for
// the last grains to fly home.
const deadline = 35 * 60

// Homing grains fly quick, steep arcs, which peak this far above a hood.
const homing_gravity: F32 = 3600
const arc_height: F32 = 190
const hood_height: F32 = 98

// It sweeps from left to right, again and again. `front` is its leading edge, and `age` is in
// steps.
pub data Gust { front: Column = 0, age: Int = 0 }

pub fn Gust.blow(edit self, edit sand: Sand, edit dice: Dice, bucket: Vec2) {
  claim sand.dunes.wore_from(old sand.dunes)
  claim sand.pockets == old sand.pockets
  claim @age == old @age + 1
  claim if @age >= 35 * 60 { sand.dunes.are_bare() }

  @age += 1
  for _ in 0..40 { sand.pour(lifted(bucket + dice.scatter(16))) }

  // No column keeps more grains than there are steps left, so a late dune wears down evenly.
  steps_left = max(deadline - @age, 0)
  for column in 0..column_count {
    while sand.dunes.heights[column] > steps_left { lift(edit sand, edit dice, column) }
  }

  if sand.loose.size > most_airborne { return }

  ahead = min(@front + pace, column_count)
  @front = next_sand(sand, ahead) else next_sand(sand, 0) else 0
  for column in max(@front - width, 0)..min(@front + pace, column_count) {
    for _ in 0..5 { lift(edit sand, edit dice, column) }
  }
}

fn lift(edit sand: Sand, edit dice: Dice, column: Column) {
  sand.loosen(column, lifted(vec2(F32(column), sand.dunes.surface(column)) + dice.scatter(12)))
}

fn next_sand(sand: Sand, from: Size) -> Column? {
  Column.of(from + try sand.dunes.heights[from..].find_where(height => height > 0))
}

pub fn lifted(at: Vec2) -> Motion { Motion { at, velocity: Vec2.zero(), travel: :homing } }

// The hood moves with the plank, so the grain takes aim again at every step.
pub fn fly_home(
  edit motion: Motion,
  edit dice: Dice,
  child: Child,
  shift: Shift,
  seesaw: Seesaw,
) -> Fate {
  to_hood = seesaw.top(F32(seat(child, shift))) + vec2(0, hood_height) - motion.at
  if motion.velocity == Vec2.zero() {
    climb = max(to_hood.y + arc_height + dice.spread(20), 1)
    motion.velocity.y = (2 * homing_gravity * climb).sqrt()
  }

  rise = motion.velocity.y
  seconds_left =
    (rise + max(rise * rise - 2 * homing_gravity * to_hood.y, 0).sqrt()) / homing_gravity
  if seconds_left <= step_seconds { return :is_pocketed }

  motion.velocity = vec2(to_hood.x / seconds_left, rise - homing_gravity * step_seconds)
  motion.at += motion.velocity * step_seconds
  :stays_loose
}
