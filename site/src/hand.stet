// Turns the pointer's presses and drags into commands.
import shading { Vec2, vec2 }
import ./dunes { Dunes }
import ./layout {
  Child, axle_height, child_count, column_at, column_count, first_perch, first_pivot, last_perch,
  last_pivot, seat,
}
import ./stand
import ./world { Command, World }

// In front of a dune, a press can miss the stand by this much and still take hold of it.
const stand_reach: F32 = 20

pub type Target = toddler(Child) | teacher | bucket | stand | dune

// `hold` is how far the held thing's middle is from the pointer, so that it doesn't jump when
// grabbed.
pub type Hand { at: Vec2? = none, held: Target? = none, hold: F32 = 0 }

pub type Gesture = press | move | release | leave

pub fn Hand.new() -> Hand { Hand {} }

// What the hand is holding, or else what it's over.
pub fn Hand.target(self, world: World) -> Target? {
  if @held is none { target_at(world, try @at) } else { @held }
}

pub fn Hand.follow(edit self, gesture: Gesture, at: Vec2, world: World) -> Command? {
  // It digs just when it's pressed on a dune that has nothing in front of it.
  claim (result is some(:dig(_))) == (gesture == :press and target_at(world, at) is some(:dune))

  @at = if gesture == :leave { none } else { at }
  match gesture {
    :press => @grab(at, world)
    :move => @drag(at, world)
    :release | :leave => {
      @held = none
      none
    }
  }
}

fn Hand.grab(edit self, at: Vec2, world: World) -> Command? {
  @held = target_at(world, at)
  match try @held {
    :toddler(child) => return :tickle(child)
    :bucket => return :empty_bucket
    // The strip is centered on the nearest line between two columns.
    :dune => return :dig(:column(column_at(at.x + 0.5)))
    :teacher => @hold = world.teacher.x - at.x
    :stand => @hold = F32(world.seesaw.pivot) - at.x
  }

  @pull()
}

// Running a finger along the row tickles each toddler that it comes to.
fn Hand.drag(edit self, at: Vec2, world: World) -> Command? {
  under = target_at(world, at)
  if @held is some(:toddler(_)) and under is some(:toddler(_)) and under != @held {
    @grab(at, world)
  } else {
    @pull()
  }
}

// Where the hand wants the thing that it holds. This goes on while the hand is still, or the
// teacher would shuffle out of it.
pub fn Hand.pull(self) -> Command? {
  claim result is not some(:dig(_))

  x = ((try @at).x + @hold).round()
  match try @held {
    :teacher => :slide_teacher(x.to_int_clamped(first_perch, last_perch))
    :stand => :shift_pivot(x.to_int_clamped(first_pivot, last_pivot))
    :toddler(_) | :bucket | :dune => none
  }
}

fn target_at(world: World, at: Vec2) -> Target? {
  seesaw = world.seesaw
  if is_in_box(at, world.teacher.bucket(seesaw).point(0, -30), 37, 42) { return :bucket }
  if is_in_box(at, seesaw.top(world.teacher.x) + vec2(0, 45), 55, 130) { return :teacher }
  for child in 0..child_count {
    middle = seesaw.top(F32(seat(child, world.row.shift))) + vec2(0, 35)
    if is_in_box(at, middle, 37, 80) { return :toddler(child) }
  }

  if is_on_dune(world.sand.dunes, at) {
    if stand.distance_to(at - vec2(F32(seesaw.pivot), 0)) <= stand_reach { return :stand }
    return if world.gust is none { :dune } else { none }
  }

  if is_in_box(at, vec2(F32(seesaw.pivot), axle_height / 2), 65, 110) { :stand } else { none }
}

fn is_on_dune(dunes: Dunes, at: Vec2) -> Bool {
  0 <= at.x < column_count and 0 <= at.y < dunes.surface(column_at(at.x))
}

fn is_in_box(at: Vec2, center: Vec2, half_width: F32, half_height: F32) -> Bool {
  (at.x - center.x).abs() <= half_width and (at.y - center.y).abs() <= half_height
}
