// The spade, which takes sand off the top of the dunes and tosses it toward the bucket.
import shading { Vec2, vec2 }
import ./breeze { tallest }
import ./dice { Dice }
import ./dunes { row_count }
import ./layout { Column, column_count }
import ./sand { Sand }
import ./toss { tossed }

const spadeful = 4000
const strip_width = 50

// Where to dig. The tallest point is looked for when its turn comes, after any earlier digs.
pub type Spot = column(Column) | tallest

// A dig that's still being shown. `age` is in steps.
pub data Stroke { at: Vec2, age: Int = 0 }
pub const stroke_steps = 84

// `asked` has a spot for each press since the last step.
pub type Spade { pub readonly asked: List<Spot> = [], pub readonly strokes: List<Stroke> = [] }

pub fn Spade.new() -> Spade { Spade {} }

pub fn Spade.is_at_work(self) -> Bool { not @strokes.is_empty() }

pub fn Spade.ask(edit self, spot: Spot) { @asked.push(spot) }

pub fn Spade.forget(edit self) { @asked.clear() }

pub fn Spade.step(edit self, edit sand: Sand, edit dice: Dice) {
  for edit stroke in @strokes { stroke.age += 1 }
  @strokes.retain(stroke => stroke.age < stroke_steps)

  for spot in replace(edit @asked, []) {
    middle = match spot {
      :column(column) => column
      :tallest => tallest(sand.dunes.heights, 0, column_count - 1)
    }

    (top, loose_before) = (vec2(F32(middle), sand.dunes.surface(middle)), sand.loose.size)
    dig(edit sand, edit dice, middle)
    if sand.loose.size > loose_before { @strokes.push(Stroke { at: top }) }
  }
}

// Skims the strip a layer at a time, so that each column gives the same until it runs out.
fn dig(edit sand: Sand, edit dice: Dice, middle: Column) {
  (first, end) = (max(middle - strip_width / 2, 0), min(middle + strip_width / 2, column_count))
  var room = spadeful
  for _ in 0..row_count {
    for column in first..end {
      if sand.dunes.heights[column] == 0 { continue }
      sand.loosen(column, tossed(vec2(F32(column) + 0.5, sand.dunes.surface(column)), edit dice))
      room -= 1
      if room == 0 { return }
    }
  }
}
