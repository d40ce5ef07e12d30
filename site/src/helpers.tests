import random
import shading { Vec2, vec2 }
import ./dunes { Dunes, Tone, row_count, tone_of }
import ./layout { Child, Column }
import ./sand { Motion, Sand }

// The tones of the grains that have landed since the first columns had these heights.
pub fn tones_landed(dunes: Dunes, heights_before: [Int]) -> Set<Tone> {
  var tones = Set<Tone>()
  for column, before in heights_before {
    for row in before..dunes.heights[column] {
      tones.add(tone_of(dunes.cells[column * row_count + row]))
    }
  }

  tones
}

// How far it is from the palest to the deepest of the tones that landed in some steps. All the way
// is 15, so a third of the way is 5.
pub fn tone_range(steps: [Set<Tone>]) -> Int {
  var palest = 15, deepest = 0
  for tones in steps {
    for tone in tones { (palest, deepest) = (min(palest, tone), max(deepest, tone)) }
  }

  deepest - palest
}

// Lays some of a child's sand on a column, at rest.
pub fn lay(edit sand: Sand, column: Column, child: Child, grains: Int) {
  for _ in 0..grains {
    sand.leak(child, Motion { at: Vec2.zero(), velocity: Vec2.zero() })
  }

  expect sand.loose.size == max(grains, 0)
  sand.advance(0, (_, edit _, _) => :settles(column))
}

// Up to a dozen dunes, of any size and steepness, with so many grains tumbling on one column.
pub fn drawn_sand(seed: Size, tumbling: Int) -> Sand {
  var luck = random.new(seed), sand = Sand(), heights = List.filled(1920, 0)
  for _ in 0..=luck.below(12) {
    (middle, peak, steepness) = (luck.below(1920), luck.below(1500), 1 + luck.below(7))
    for column in 0..1920 {
      heights[column] = max(heights[column], min(peak - (column - middle).abs() * steepness, 960))
    }
  }

  for column, height in heights {
    child = column % 9
    lay(edit sand, column, child, min(height, sand.pockets[child] - tumbling / 9))
  }

  at = vec2(F32(luck.below(1920)), 0)
  for k in 0..tumbling { sand.leak(k % 9, Motion { at, velocity: Vec2.zero() }) }
  sand
}
