// Draws the playground behind the seesaw. It's only scenery, and has no state of its own.
import shading { Rgb, Vec2, modulo, random, sin, srgb, vec2, white }
import ../layout { child_count }
import ../placement { Placement, sides }
import ./sand_art { color_of }
import ./sketch { Sketch, flat }
import ./sky { Sky }
import ./spade_art

const bark = srgb(0x80604f)
const timber = srgb(0xc79a68)
const plaster = srgb(0xf7e6cc)
const tiles = srgb(0xd9907f)
const glass = srgb(0x9cc6dc)
const slate = srgb(0x5a6488)
const foliage = [srgb(0x4c9770), srgb(0x69b176), srgb(0x8fc97f)]

pub fn playground(sky: Sky, has_spade: Bool) -> Sketch {
  var sketch = Sketch {}
  for k in 0..16 { add_cloud(edit sketch, k, sky) }
  for k in 0..4 { add_bird(edit sketch, k, sky.time) }
  add_school(edit sketch, Placement.at(1660, 22), sky)
  add_bunting(edit sketch, vec2(270, 520), vec2(1600, 478), sky.time)
  add_tree(edit sketch, Placement.at(240, 16), sky.time)
  add_slide(edit sketch, Placement.at(560, 18))
  add_sandpit(edit sketch, Placement.at(1440, 2), has_spade)
  for k in 0..120 { add_daisy(edit sketch, k) }
  sketch
}

fn add_cloud(edit sketch: Sketch, k: Int, sky: Sky) {
  x = modulo(F32(k) * 977 + sky.time * (3 + random(k) * 5), 2600) - 350
  cloud = Placement.at(x, 450 + F32(k * k) * 5).scaled(0.6 + random(k + 50) * 0.6 + sky.rain * 0.7)
  paint = flat(white.mix(srgb(0xd3dbea), sky.rain))
  sketch.slab(cloud.moved(0, 12), 190, 24, paint, corner: 12)
  sketch.dome(cloud.moved(-42, 4), 76, 42, paint)
  sketch.dome(cloud.moved(random(k + 9) * 20 - 6, 4), 88, 62, paint)
  sketch.dome(cloud.moved(50, 4), 62, 36, paint)
}

fn add_bird(edit sketch: Sketch, k: Int, time: F32) {
  bird = Placement.at(modulo(time * 38 + 700 + F32(k) * 34, 2800) - 300, 560 + random(k + 7) * 50)
  for side in sides {
    wing = bird.turned(side * sin(time * 7 + F32(k)) * 0.45).moved(side * 6, -5)
    sketch.arc(wing, 8, 1.7, 1.6, flat(slate))
  }
}

fn add_school(edit sketch: Sketch, base: Placement, sky: Sky) {
  sketch.slab(base.moved(-60, 360), 62, 90, flat(plaster * 0.9))
  sketch.slab(base.moved(-60, 430), 84, 56, flat(tiles), taper: 0.96)
  sketch.slab(base.moved(0, 125), 300, 250, flat(plaster))
  sketch.slab(base.moved(0, 238), 300, 16, flat(plaster * 0.75))
  sketch.slab(base.moved(0, 286), 340, 86, flat(tiles), taper: 0.4)
  for k in 0..4 {
    sketch.slab(
      base.moved(0, F32(259 + k * 17)),
      F32(312 - k * 27),
      2,
      flat(tiles * 0.8),
      corner: 1,
    )
  }

  sketch.slab(base.moved(0, 48), 60, 96, flat(srgb(0x6aa5b8)), corner: 6)
  sketch.disc(base.moved(18, 46), 7, flat(plaster))

  pane = glass.mix(srgb(0xffdf7a) * 1.3, sky.dusk)
  for k in -1..=1 { add_window(edit sketch, base.moved(F32(k * 95), 180), pane) }
  for side in sides { add_window(edit sketch, base.moved(side * 95, 75), pane) }

  // The clock goes from three to four, which is teatime.
  clock = base.moved(-60, 366)
  sketch.disc(clock, 46, flat(slate))
  sketch.disc(clock, 40, flat(white))
  sketch.line(clock.origin, clock.turned(sky.dusk * -6.28).point(0, 15), 2, flat(slate))
  sketch.line(clock.origin, clock.turned(sky.dusk * -0.52).point(10, 0), 3, flat(slate))
}

fn add_window(edit sketch: Sketch, at: Placement, pane: Rgb) {
  sketch.slab(at, 56, 64, flat(white))
  for across in sides {
    for up in sides {
      sketch.slab(at.moved(across * 12.5, up * 14.5), 22, 26, flat(pane))
    }
  }

  sketch.slab(at.moved(0, -34), 66, 7, flat(tiles))
}

fn add_bunting(edit sketch: Sketch, from: Vec2, to: Vec2, time: F32) {
  var previous = from
  for k in 1..=36 {
    along = F32(k) / 36
    knot = from.mix(to, along) - vec2(0, along * (1 - along) * 130)
    flag = Placement {
      origin: knot.mix(previous, 0.5),
      axis: (previous - knot).normalize_or_zero(),
    }

    drop = 24 + sin(time * 2.5 - F32(k) * 0.8) * 3
    color = color_of(k * 2 % child_count).mix(white, 0.35)
    sketch.slab(flag.moved(0, drop / 2), 24, drop, flat(color), corner: 0.5, taper: 0.96)
    sketch.line(previous, knot, 1.5, flat(white))
    previous = knot
  }
}

fn add_tree(edit sketch: Sketch, root: Placement, time: F32) {
  sketch.slab(root.moved(0, 220), 62, 440, flat(bark), taper: 0.5)
  sketch.line(root.point(0, 300), root.point(-130, 370), 17, flat(bark))
  sketch.line(root.point(0, 330), root.point(70, 430), 15, flat(bark))

  swing = root.moved(-100, 354).turned(sin(time * 1.3) * 0.08)
  sketch.line(swing.origin, swing.point(0, -225), 3, flat(timber))
  sketch.arc(swing.moved(0, -250), 24, 6.28, 15, flat(slate))

  for layer, green in foliage {
    for k in 0..11 {
      seed = layer * 20 + k
      bough = root.moved(F32(layer * 12 - 20), F32(480 + layer * 22)).turned(F32(k) * 2.4)
      clump = bough.moved(F32(k).sqrt() * F32(38 - layer * 9), sin(time * 0.9 + F32(seed)) * 2.5)
      sketch.disc(clump, F32(120 - layer * 34) + random(seed) * 24, flat(green))
    }
  }
}

fn add_slide(edit sketch: Sketch, base: Placement) {
  (frame, chute) = (flat(srgb(0x55879b)), flat(srgb(0xa08d58)))
  for side in sides {
    sketch.line(base.point(side * 18, 0), base.point(side * 18, 112), 5, frame)
  }

  for k in 1..=5 { sketch.slab(base.moved(0, F32(k * 17)), 36, 4, frame) }
  sketch.slab(base.moved(0, 124), 58, 26, flat(srgb(0xa8656c)), taper: 0.94)
  sketch.line(base.point(20, 85), base.point(125, 10), 10, chute)
  sketch.line(base.point(125, 10), base.point(155, 6), 10, chute)
}

// There isn't a grain left in it.
fn add_sandpit(edit sketch: Sketch, front: Placement, has_spade: Bool) {
  sketch.slab(front.moved(0, 22), 200, 26, flat(timber), taper: 0.14)
  sketch.slab(front.moved(0, 19), 184, 20, flat(bark * 0.45), taper: 0.12)
  if has_spade {
    spade_art.add_resting(edit sketch, front.moved(55, 14).turned(-0.5))
  }

  sketch.slab(front.moved(0, 4), 204, 16, flat(timber * 1.2))
}

fn add_daisy(edit sketch: Sketch, k: Int) {
  nearness = random(k + 300).powi(3)
  daisy = Placement.at(random(k + 500) * 2200 - 160, -14 - nearness * 420).scaled(1 + nearness * 2)
  for petal in 0..3 {
    sketch.oval(daisy.turned(F32(petal) * 1.05), 10, 3.2, flat(white))
  }

  sketch.disc(daisy, 3.6, flat(color_of(2)))
}
