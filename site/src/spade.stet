// The spade, which takes sand off the top of the dunes and tosses it toward the bucket.
import shading { vec2 }
import ./breeze { tallest }
import ./dice { Dice }
import ./dunes { row_count }
import ./layout { Column, column_count }
import ./sand { Sand }
import ./toss { tossed }

const spadeful = 4000
const strip_width = 50

// Where to dig. The tallest point is looked for when its turn comes, after any earlier digs.
pub type Spot = column(Column) | tallest

// `asked` has a spot for each press since the last step.
pub type Spade { pub readonly asked: List<Spot> = [] }

pub fn Spade.new() -> Spade { Spade {} }

pub fn Spade.ask(edit self, spot: Spot) { @asked.push(spot) }

pub fn Spade.forget(edit self) { @asked.clear() }

pub fn Spade.step(edit self, edit sand: Sand, edit dice: Dice) {
  for spot in replace(edit @asked, []) {
    middle = match spot {
      :column(column) => column
      :tallest => tallest(sand.dunes.heights, 0, column_count - 1)
    }

    dig(edit sand, edit dice, middle)
  }
}

// Skims the strip a layer at a time, so that each column gives the same until it runs out.
fn dig(edit sand: Sand, edit dice: Dice, middle: Column) {
  (first, end) = (max(middle - strip_width / 2, 0), min(middle + strip_width / 2, column_count))
  var room = spadeful
  for _ in 0..row_count {
    for column in first..end {
      if sand.dunes.heights[column] == 0 { continue }
      sand.loosen(column, tossed(vec2(F32(column) + 0.5, sand.dunes.surface(column)), edit dice))
      room -= 1
      if room == 0 { return }
    }
  }
}
