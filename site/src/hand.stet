// Turns the pointer's presses and drags into commands.
import shading { Vec2, vec2 }
import ./dunes { Dunes }
import ./layout {
  Child, child_count, column_at, column_count, first_perch, first_pivot, last_perch, last_pivot,
  seat,
}
import ./stand
import ./world { Command, World }

pub type Target = toddler(Child) | teacher | bucket | stand | dune

// `hold` is how far the held thing's middle is from the pointer, so that it doesn't jump when
// grabbed.
pub type Hand { at: Vec2? = none, held: Target? = none, hold: F32 = 0 }

pub type Gesture = press | move | release | leave

pub fn Hand.new() -> Hand { Hand {} }

// What the hand is holding, or else what it's over.
pub fn Hand.target(self, world: World) -> Target? {
  if @held is none { target_at(world, try @at) } else { @held }
}

pub fn Hand.follow(edit self, gesture: Gesture, at: Vec2, world: World) -> Command? {
  // It digs just when it's pressed on a dune that has nothing in front of it.
  claim (result is some(:dig(_))) == (gesture == :press and target_at(world, at) is some(:dune))

  @at = if gesture == :leave { none } else { at }
  match gesture {
    :press => @grab(at, world)
    :move => @drag(at, world)
    :release | :leave => {
      @held = none
      none
    }
  }
}

fn Hand.grab(edit self, at: Vec2, world: World) -> Command? {
  @held = target_at(world, at)
  match try @held {
    :toddler(child) => return :tickle(child)
    :bucket => return :empty_bucket
    // The strip is centered on the nearest line between two columns.
    :dune => return :dig(:column(column_at(at.x + 0.5)))
    :teacher => @hold = world.teacher.x - at.x
    :stand => @hold = F32(world.seesaw.pivot) - at.x
  }

  @pull()
}

// Running a finger along the row tickles each toddler that it comes to.
fn Hand.drag(edit self, at: Vec2, world: World) -> Command? {
  under = target_at(world, at)
  if @held is some(:toddler(_)) and under is some(:toddler(_)) and under != @held {
    @grab(at, world)
  } else {
    @pull()
  }
}

// Where the hand wants the thing that it holds. This goes on while the hand is still, or the
// teacher would shuffle out of it.
pub fn Hand.pull(self) -> Command? {
  claim result is not some(:dig(_))

  x = ((try @at).x + @hold).round()
  match try @held {
    :teacher => :slide_teacher(x.to_int_clamped(first_perch, last_perch))
    :stand => :shift_pivot(x.to_int_clamped(first_pivot, last_pivot))
    :toddler(_) | :bucket | :dune => none
  }
}

// ## What's under the pointer

// A press takes hold of each of these from this far either side of its middle, and above or below.
// A toddler's reach goes halfway to the next, so that a finger can run along the row.
const bucket_reach = vec2(37, 42)
const teacher_reach = vec2(55, 130)
const toddler_reach = vec2(37, 80)

// A bucket's middle is this far below its rim, and a rider's is this far above the plank.
const bucket_drop: F32 = 30
const teacher_rise: F32 = 45
const toddler_rise: F32 = 35

// Where several things overlap, the first that's tried here gets the press.
fn target_at(world: World, at: Vec2) -> Target? {
  if is_on_bucket(world, at) { return :bucket }
  if is_on_teacher(world, at) { return :teacher }
  if toddler_at(world, at) is some(child) { return :toddler(child) }

  has_dune = is_on_dune(world.sand.dunes, at)
  if stand.keeps_press(at - vec2(F32(world.seesaw.pivot), 0), has_dune) { return :stand }
  if has_dune and world.gust is none { :dune } else { none }
}

fn is_on_bucket(world: World, at: Vec2) -> Bool {
  is_within(at, world.teacher.bucket(world.seesaw).point(0, -bucket_drop), bucket_reach)
}

fn is_on_teacher(world: World, at: Vec2) -> Bool {
  is_within(at, world.seesaw.top(world.teacher.x) + vec2(0, teacher_rise), teacher_reach)
}

fn toddler_at(world: World, at: Vec2) -> Child? {
  for child in 0..child_count {
    middle = world.seesaw.top(F32(seat(child, world.row.shift))) + vec2(0, toddler_rise)
    if is_within(at, middle, toddler_reach) { return child }
  }

  none
}

fn is_on_dune(dunes: Dunes, at: Vec2) -> Bool {
  0 <= at.x < column_count and 0 <= at.y < dunes.surface(column_at(at.x))
}

fn is_within(at: Vec2, middle: Vec2, reach: Vec2) -> Bool {
  (at.x - middle.x).abs() <= reach.x and (at.y - middle.y).abs() <= reach.y
}
