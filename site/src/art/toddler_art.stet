// Draws a toddler in a raincoat and boots.
import shading { Rgb, fract, mix, sign, sin, srgb, vec2, white }
import ../cast { character }
import ../layout { seat }
import ../placement { Placement, sides }
import ../row { Row }
import ../seesaw { Seesaw }
import ../toddlers { Pose, Toddler, whose_turn }
import ./costume_art
import ./face_art { Face, add_face }
import ./sand_art { color_of }
import ./sketch { Sketch, flat, inked }

const trousers = srgb(0x4a4a78)
const arrow_color = srgb(0xe02f7a)

// `fullness` is the share of its sand that the toddler still holds.
pub fn add_toddler(
  edit sketch: Sketch,
  toddler: Toddler,
  fullness: F32,
  row: Row,
  seesaw: Seesaw,
  time: F32,
) {
  pose = toddler.pose(row, seesaw, time)
  coat = color_of(toddler.child).mix(white, 0.08)
  for boot in pose.boots { add_leg(edit sketch, boot, coat) }
  add_coat(edit sketch, pose.body, coat, fullness)
  add_arms(edit sketch, pose, coat, srgb(character(toddler.child).skin))
  add_head(edit sketch, pose.head, toddler, coat, seesaw, time)
  if toddler.drowsiness == 1 {
    add_snores(edit sketch, pose.head, time + F32(toddler.child) * 0.7)
  }
}

fn add_leg(edit sketch: Sketch, boot: Placement, color: Rgb) {
  sketch.line(boot.point(0, 20), boot.origin, 14, inked(trousers))
  sketch.slab(boot.moved(0, -10), 17, 24, inked(color), corner: 3)
  sketch.dome(boot.moved(4, -23), 26, 12, inked(color))
  sketch.slab(boot.moved(4, -24), 27, 5, inked(white))
  sketch.slab(boot, 20, 6, inked(white), corner: 3)
}

// The coat and its pockets bulge with sand, and go slack as it runs out.
fn add_coat(edit sketch: Sketch, body: Placement, color: Rgb, fullness: F32) {
  width = mix(42, 68, fullness)
  sketch.slab(
    body.moved(0, 25),
    width,
    54,
    inked(color),
    corner: mix(10, 23, fullness),
    taper: 0.25,
  )
  for k in 0..3 {
    sketch.disc(body.moved(0, F32(13 + k * 11)), 5.5, inked(white))
  }

  for side in sides {
    pocket = body.moved(side * width * 0.26, 14).turned(side * -0.2)
    if fullness > 0 {
      sketch.dome(pocket.moved(0, 4), 13, 3 + fullness * 7, flat(color * color * 0.6))
    }

    sketch.slab(pocket, mix(11, 16, fullness), 12, inked(color.mix(white, 0.45)), corner: 4)
  }
}

fn add_arms(edit sketch: Sketch, pose: Pose, coat: Rgb, skin: Rgb) {
  for k, side in sides {
    (shoulder, hand) = (pose.body.point(side * 16, 41), pose.hands[k])
    wrist = Placement { origin: hand, axis: (hand - shoulder).normalize_or_zero() }
    sketch.line(shoulder, wrist.point(-7, 0), 14, inked(coat))
    sketch.disc(wrist.moved(3, 0), 11, inked(skin))
    sketch.slab(wrist.moved(-3, 0), 5.5, 16, inked(white))
  }
}

fn add_head(
  edit sketch: Sketch,
  head: Placement,
  toddler: Toddler,
  coat: Rgb,
  seesaw: Seesaw,
  time: F32,
) {
  who = character(toddler.child)
  flop = seesaw.spin * 2.5 + sin(time * 3) * 0.06 + sin(time * 19) * toddler.giggle * 0.3
  costume_art.add_ears(edit sketch, head, who.costume, coat, flop)
  costume_art.add_crest(edit sketch, head, who.costume, coat)
  sketch.oval(head, 57, 55, inked(coat))

  face = head.moved(0, -3)
  sketch.oval(face, 46, 43, flat(coat * 0.3))
  sketch.oval(face, 43, 40, flat(srgb(who.skin)))
  for k in -1..=1 {
    sketch.oval(face.turned(F32(k) * 0.5).moved(0, 15.5), 15, 10, flat(srgb(who.hair)))
  }

  add_face(edit sketch, face.moved(0, -1), expression(toddler, seesaw, time))
  costume_art.add_quirk(edit sketch, face.moved(0, -1), who.quirk)
  costume_art.add_trim(edit sketch, head, who.costume, coat)
}

// They all watch whoever is gushing.
fn expression(toddler: Toddler, seesaw: Seesaw, time: F32) -> Face {
  if toddler.giggle > 0 { return Face { eyes: :merry, mouth: :laugh } }
  if toddler.drowsiness > 0.7 { return Face { eyes: :shut, mouth: :smile } }
  if toddler.drowsiness > 0.3 { return Face { eyes: :shut, mouth: :gasp } }
  if toddler.lean != 0 {
    return Face { eyes: :open, mouth: :laugh, gaze: vec2(toddler.lean, 0) }
  }

  if toddler.gush > 0.3 { return Face { eyes: :wide, mouth: :gasp, gaze: vec2(0, 1) } }

  is_blinking = fract(time * 0.27 + F32(toddler.child) * 0.37) < 0.035
  Face {
    eyes: if is_blinking { :shut } else { :open },
    mouth: if seesaw.slope().abs() > 0.05 + F32(toddler.child % 4) * 0.03 {
      :laugh
    } else {
      :smile
    },
    gaze: vec2(sign(F32(whose_turn(time) - toddler.child)), 0),
  }
}

fn add_snores(edit sketch: Sketch, head: Placement, time: F32) {
  for k in 0..2 {
    age = fract(time * 0.25 + F32(k) / 2)
    letter =
      Placement { origin: head.origin + vec2(20 + age * 18, 34 + age * 50) }.scaled(0.6 + age)
    paint = flat(trousers, min(age * 6, 1) * min((1 - age) * 3, 1))
    sketch.line(letter.point(-4, 4), letter.point(4, 4), 2.2, paint)
    sketch.line(letter.point(4, 4), letter.point(-4, -4), 2.2, paint)
    sketch.line(letter.point(-4, -4), letter.point(4, -4), 2.2, paint)
  }
}

// Three arrows nudge along above the row, from when they show which way until they get there.
pub fn add_arrows(edit sketch: Sketch, row: Row, seesaw: Seesaw, time: F32) {
  if row.heading() == 0 { return }
  for child in [1, 4, 7] {
    above = Placement { origin: seesaw.top(F32(seat(child, row.shift))) + vec2(0, 180) }
    arrow = above.turned(seesaw.angle() - F32(row.heading()) * 1.5708).moved(0, sin(time * 9) * 7)
    for (rim, color) in [(F32(10), white), (F32(0), arrow_color)] {
      sketch.slab(arrow.moved(0, -24), 24 + rim, 72 + rim, flat(color), corner: 5)
      sketch.slab(
        arrow.moved(0, 32 + rim * 0.2),
        66 + rim * 1.9,
        50 + rim * 1.4,
        flat(color),
        corner: 2,
        taper: 0.96,
      )
    }
  }
}
