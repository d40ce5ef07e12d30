import shading { Vec2 }
import ./dunes { Dunes, Tone, row_count, tone_of }
import ./layout { Child, Column }
import ./sand { Motion, Sand }

// The tones of the grains that have landed since the first columns had these heights.
pub fn tones_landed(dunes: Dunes, heights_before: [Int]) -> Set<Tone> {
  var tones = Set<Tone>()
  for column, before in heights_before {
    for row in before..dunes.heights[column] {
      tones.add(tone_of(dunes.cells[column * row_count + row]))
    }
  }

  tones
}

// How far it is from the palest to the deepest of the tones that landed in some steps. All the way
// is 15, so a third of the way is 5.
pub fn tone_range(steps: [Set<Tone>]) -> Int {
  var palest = 15, deepest = 0
  for tones in steps {
    for tone in tones { (palest, deepest) = (min(palest, tone), max(deepest, tone)) }
  }

  deepest - palest
}

// Lays some of a child's sand on a column, at rest.
pub fn lay(edit sand: Sand, column: Column, child: Child, grains: Int) {
  for _ in 0..grains {
    sand.leak(child, Motion { at: Vec2.zero(), velocity: Vec2.zero() })
  }

  expect sand.loose.size == max(grains, 0)
  sand.advance(0, (_, edit _, _) => :settles(column))
}
