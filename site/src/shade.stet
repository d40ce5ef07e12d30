// The tone that sand takes as it lands. It pales as the toddlers' end dips and deepens as hers
// does, however far from level that happens, so each wobble leaves a pair of stripes even in a dune
// of one color. Once the plank stops swinging, it fades to the tone for the way that it leans.
import ./dunes { Tone, tone_count }
import ./seesaw { Seesaw }

// A change of this much in the tilt is worth one tone.
const tilt_per_tone = 3000
const deepest = (tone_count - 1) * tilt_per_tone

// It fades by this much in a step. That's too slow to hide a wobble that takes five seconds each
// way, and quick enough to cross all the tones in ten.
const fading = 100

type Depth = Int where 0 <= it <= deepest

// `tilt` is the plank's, when it was last followed.
pub type Shade { tilt: Int, depth: Depth }

pub fn Shade.new() -> Shade { Shade { tilt: 0, depth: tone_count / 2 * tilt_per_tone } }

pub fn Shade.tone(self) -> Tone { (@depth + tilt_per_tone / 2) / tilt_per_tone }

// What the shade is a step later.
pub fn Shade.following(self, seesaw: Seesaw) -> Shade {
  // While an end dips by 0.006 a second or more, the tone only moves that end's way.
  claim if seesaw.tilt <= @tilt - 100 { result.tone() <= @tone() }
  claim if seesaw.tilt >= @tilt + 100 { result.tone() >= @tone() }

  swung = @depth + seesaw.tilt - @tilt
  faded = swung + (resting_tone(seesaw) * tilt_per_tone - swung).clamp(-fading, fading)
  Shade { tilt: seesaw.tilt, depth: faded.clamp(0, deepest) }
}

fn resting_tone(seesaw: Seesaw) -> Tone {
  (((seesaw.slope() * 22).tanh() + 1) * tone_count / 2).to_int_clamped(0, tone_count - 1)
}

// ## What holds over many steps

// Whether these are the shades that follow these planks, one for each step. The ground keeps a
// plank's slope well under one in one.
spec fn follows(shades: [Shade], planks: [Seesaw]) -> Bool {
  shades.size == planks.size
    and (every plank in planks { plank.tilt.abs() <= 1_000_000 })
    and (every step in 0..shades.size { shades[step].tilt == planks[step].tilt })
    and (every step in 1..shades.size { shades[step] == shades[step - 1].following(planks[step]) })
}

// If the slope changes by 0.05 or more and comes back, taking up to five seconds each way, the
// tones meanwhile range over a third of the way from palest to deepest.
pub proof fn every_wobble_shows(
  shades: [Shade],
  planks: [Seesaw],
  start: Int,
  turn: Int,
  end: Int,
) {
  require follows(shades, planks) and 0 <= start <= turn <= end < planks.size
  require turn - start <= 5 * 60 and end - turn <= 5 * 60
  require planks[turn].tilt >= max(planks[start].tilt, planks[end].tilt) + 50_000
    or planks[turn].tilt <= min(planks[start].tilt, planks[end].tilt) - 50_000
  claim any pale in start..=end {
    any deep in start..=end { shades[deep].tone() - shades[pale].tone() >= 5 }
  }

  keeps_up(shades, planks, start, turn)
  keeps_up(shades, planks, turn, end)
}

// The depth moves with the tilt, less what fades, unless it runs out of tones.
proof fn keeps_up(shades: [Shade], planks: [Seesaw], from: Int, to: Int) {
  require follows(shades, planks) and 0 <= from <= to < planks.size

  spec lead = (shades[to].depth - shades[from].depth) - (planks[to].tilt - planks[from].tilt)
  claim lead >= -fading * (to - from) or any step in from..=to { shades[step].depth == deepest }
  claim lead <= fading * (to - from) or any step in from..=to { shades[step].depth == 0 }

  if from < to { keeps_up(shades, planks, from, to - 1) }
}

// After ten still seconds, the tone depends on nothing but the tilt, so it stays as it is.
pub proof fn stillness_is_even(shades: [Shade], planks: [Seesaw], from: Int, to: Int) {
  require follows(shades, planks) and 0 <= from <= to < planks.size
  require to - from >= 10 * 60 and every step in from..=to { planks[step].tilt == planks[to].tilt }
  claim shades[to].tone() == resting_tone(planks[to])

  fades(shades, planks, from, to)
}

proof fn fades(shades: [Shade], planks: [Seesaw], from: Int, to: Int) {
  require follows(shades, planks) and 0 <= from <= to < planks.size
  require every step in from..=to { planks[step].tilt == planks[to].tilt }
  claim (shades[to].depth - resting_tone(planks[to]) * tilt_per_tone).abs()
    <= max(deepest - fading * (to - from), 0)

  if from < to { fades(shades, planks, from, to - 1) }
}
