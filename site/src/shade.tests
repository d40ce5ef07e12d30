fn tone_when_still(tilt: Int) -> Tone {
  var shade = Shade()
  for _ in 0..600 { shade = shade.following(Seesaw { pivot: 860, tilt }) }
  shade.tone()
}

test "the further a still teacher's end is down, the deeper the tone, and every tone is used" {
  tones = List.filled_by(2001, k => tone_when_still((k - 1000) * 1000))
  expect tones == tones.sorted() and Set.of(tones).size == 16
  expect tone_when_still(0) == 8

  // Even a small lean shows.
  expect tone_when_still(-30_000) <= 3 and tone_when_still(30_000) >= 12
}
