import ./dunes { Dunes, Tone, row_count, tone_of }

// The tones of the grains that have landed since the first columns had these heights.
pub fn tones_landed(dunes: Dunes, heights_before: [Int]) -> Set<Tone> {
  var tones = Set<Tone>()
  for column, before in heights_before {
    for row in before..dunes.heights[column] {
      tones.add(tone_of(dunes.cells[column * row_count + row]))
    }
  }

  tones
}

// How far it is from the palest to the deepest of the tones that landed in some steps. All the way
// is 15, so a third of the way is 5.
pub fn tone_range(steps: [Set<Tone>]) -> Int {
  var palest = 15, deepest = 0
  for tones in steps {
    for tone in tones { (palest, deepest) = (min(palest, tone), max(deepest, tone)) }
  }

  deepest - palest
}
