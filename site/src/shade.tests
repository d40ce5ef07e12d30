import ./helpers {
  afternoon_with, heights_of, is_out_of_sand, run_for, run_until, tone_range, tones_landed,
}
import ./world { World }

fn tone_when_still(tilt: Int) -> Tone {
  var shade = Shade()
  for _ in 0..600 { shade = shade.following(Seesaw { pivot: 860, tilt }) }
  shade.tone()
}

// The plank's tilt at each step, and the tones that landed in it.
data Record { tilts: List<Int> = [], tones: List<Set<Tone>> = [] }

fn Record.step(edit self, edit world: World) {
  heights = heights_of(world)
  world.step()
  @tilts.push(world.seesaw.tilt)
  @tones.push(tones_landed(world.sand.dunes, heights))
}

// The tones' range in the shortest wobble that turns back at this step, if any does.
fn Record.wobble_at(self, turn: Int) -> Int? {
  way = try [1, -1].first_where(
    way => @leg(turn, -1, way) is not none and @leg(turn, 1, way) is not none
  )
  tone_range(@tones[try @leg(turn, -1, way)..=try @leg(turn, 1, way)])
}

// The nearest step, one to five seconds earlier or later, whose slope differs by 0.05 this way.
fn Record.leg(self, turn: Int, later: Int, way: Int) -> Int? {
  for gap in 60..=300 {
    step = turn + gap * later
    if (try @tilts.get(step) - @tilts[turn]) * way >= 50_000 { return step }
  }

  none
}

test "the further a still teacher's end is down, the deeper the tone, and every tone is used" {
  tones = List.filled_by(2001, k => tone_when_still((k - 1000) * 1000))
  expect tones == tones.sorted() and Set.of(tones).size == 16
  expect tone_when_still(0) == 8

  // Even a small lean shows.
  expect tone_when_still(-30_000) <= 3 and tone_when_still(30_000) >= 12
}

test "sliding her to and fro leaves stripes, though the plank never nears level" {
  set_time_limit(20m)
  (near, far, wobbles_until) = each((1340, 1385, 32), (1475, 1520, 12))
  var world = afternoon_with([:sit_still(true)]), record = Record {}
  for swing in 0..8 {
    world.obey(:slide_teacher(if swing % 2 == 0 { near } else { far }))
    for _ in 0..4 * 60 { record.step(edit world) }
  }

  for start in 4 * 60..=(wobbles_until - 8) * 60 {
    expect tone_range(record.tones[start..start + 8 * 60]) >= 5
  }

  wobbles =
    List.filled_by(28 * 60, step => record.wobble_at(4 * 60 + step)).filter_map(range => range)
  expect wobbles.size > 100 and wobbles.all(range => range >= 5)
}

test "a plank that the dunes have propped level lays one even tone" {
  set_time_limit(20m)
  var world = afternoon_with([:sit_still(true), :slide_teacher(1150)]), record = Record {}
  run_until(edit world, 180, now => now.seesaw.is_propped_level())
  run_for(edit world, 10)
  while not is_out_of_sand(world) { record.step(edit world) }
  expect record.tones.size > 60 * 60 and tone_range(record.tones) == 0
}

test "left alone, the stripes run from palest to deepest, a pair to each swing, with little blur" {
  set_time_limit(20m)
  var world = World(1), record = Record {}
  for _ in 0..120 * 60 { record.step(edit world) }

  // The plank swings eight and a half times in those two minutes.
  bold = record.tones.filter(tones => tones.any(tone => tone <= 1 or tone >= 14))
  are_deep = bold.map(tones => tones.any(tone => tone >= 14))
  expect 16
    <= List.filled_by(bold.size - 1, k => are_deep[k] != are_deep[k + 1]).count(it => it)
    <= 18
  expect bold.size > record.tones.size * 2 / 3
}
