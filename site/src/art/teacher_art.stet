// Draws the teacher and her cup of tea.
import shading { Vec2, fract, mix, saturate, sin, smoothstep, srgb, vec2, white }
import ../drops { Drop }
import ../placement { Placement, sides }
import ../remarks { Remark }
import ../seesaw { Seesaw }
import ../teacher { Pose, Teacher }
import ./bucket_art
import ./face_art { Eyes, Face, Mouth, add_face, ink }
import ./sketch { Sketch, flat, inked }

const skin = srgb(0xf3c29b)
const hair = srgb(0x8c4630)
const cardigan = srgb(0xeeb23c)
const skirt = srgb(0x2c6e7f)
const tights = srgb(0xa8405c)
const china = srgb(0xfffaf0)
const tea = srgb(0xa9622c)

pub fn add_teacher(
  edit sketch: Sketch,
  teacher: Teacher,
  remark: Remark?,
  seesaw: Seesaw,
  time: F32,
) {
  Pose { lap, body, head, cup } = teacher.pose(seesaw)
  add_legs(edit sketch, lap, teacher, seesaw)
  add_clothes(edit sketch, lap, body)
  add_head(edit sketch, head, expression(remark, seesaw.slope()), seesaw, time)
  add_arm(edit sketch, body.point(-22, 60), bucket_art.grip(teacher.bucket(seesaw)), 1)
  add_arm(edit sketch, body.point(22, 60), cup.point(21, -4), -1)
  add_cup(edit sketch, cup, not teacher.tea.is_finished(), seesaw.spin, time)
}

// Her feet paddle as she shuffles, and she crosses her ankles once she can relax.
fn add_legs(edit sketch: Sketch, lap: Placement, teacher: Teacher, seesaw: Seesaw) {
  ease = saturate(teacher.calm_for - 1)
  near_ground = smoothstep(70, 0, lap.origin.y)
  for side in sides {
    paddle = sin(teacher.x * 0.35 + side) * 0.16 + side * (0.08 + near_ground)
    leg = lap.moved(side * 13, -12).turned(mix(paddle, side * -0.26, ease) - seesaw.angle())
    sketch.line(leg.origin, leg.point(0, -58), 13, inked(tights))
    sketch.dome(leg.moved(side * 6, -70), 30, 14, inked(srgb(0x5b3a2e)))
    sketch.disc(leg.moved(side * 5, -62), 4, flat(cardigan))
  }
}

fn add_clothes(edit sketch: Sketch, lap: Placement, body: Placement) {
  sketch.slab(lap.moved(0, 2), 76, 50, inked(skirt), corner: 9, taper: 0.36)
  for row in 0..3 {
    for k in 0..5 - row {
      sketch.disc(lap.moved(F32(k * 14 + row * 7 - 28), F32(row * 12 - 15)), 5, flat(china))
    }
  }

  sketch.slab(body.moved(0, 78), 13, 24, inked(skin))
  sketch.slab(body.moved(0, 36), 52, 72, inked(cardigan), corner: 14, taper: 0.06)
  sketch.slab(body.moved(0, 55).upside_down(), 26, 34, inked(china), corner: 1, taper: 0.92)
  for k in 0..3 {
    sketch.disc(body.moved(0, F32(10 + k * 11)), 4.5, flat(hair))
  }

  for k in -3..=3 {
    sketch.disc(body.moved(0, 73).turned(F32(k) * 0.4).moved(0, -12), 5, flat(tights))
  }
}

fn add_head(edit sketch: Sketch, head: Placement, shown: Look, seesaw: Seesaw, time: F32) {
  bun = head.turned(seesaw.spin * 2).moved(0, 36)
  sketch.slab(bun.turned(0.4), 50, 4.5, inked(srgb(0xffd23f)))
  sketch.disc(bun, 28, inked(hair))
  sketch.oval(head.moved(0, 4), 58, 56, inked(hair))
  sketch.oval(head.moved(0, -2), 47, 52, inked(skin))

  face = head.moved(0, -3).scaled(1.15)
  is_blinking = shown.face.eyes == :open and fract(time * 0.3) > 0.96
  add_face(
    edit sketch,
    face,
    if is_blinking { Face { ..shown.face, eyes: :shut } } else { shown.face },
  )
  worry = shown.worry
  for side in sides {
    sketch.oval(head.moved(side * 12, 19).turned(side * -0.55), 30, 13, flat(hair))
    sketch.arc(face.moved(side * 8, 1), 7.4, 6.28, 1.3, flat(skirt))
    sketch.slab(
      face.moved(side * 8, 10.5 + worry * 3).turned(side * -worry),
      8,
      1.5,
      flat(ink),
      corner: 0.7,
    )
    sketch.disc(head.moved(side * 24, -12), 6, inked(tights))
  }
}

// `worry` is how far her eyebrows slant, and is negative when she's cross.
data Look { face: Face, worry: F32 }

fn look(eyes: Eyes, mouth: Mouth, gaze: Vec2, worry: F32) -> Look {
  Look { face: Face { eyes, mouth, gaze }, worry }
}

const at_toddlers = vec2(-1, 0)
const at_bucket = vec2(-0.8, -0.6)
const at_cup = vec2(1, 0)
const at_ground = vec2(0, -1)

table look_when_saying(remark: Remark) -> Look {
  :gust        => look(:wide, :frown, at_toddlers, 0.5)
  :slopping    => look(:wide, :gasp, at_cup, 0.5)
  :breeze      => look(:merry, :laugh, at_ground, 0)
  :nap         => look(:open, :pursed, at_toddlers, 0)
  :sipping     => look(:shut, :smile, at_cup, 0)
  :finished    => look(:merry, :smile, at_cup, 0)
  :propped     => look(:open, :pursed, at_ground, 0.2)
  :emptying    => look(:open, :gasp, at_ground, 0.2)
  :overflowing => look(:open, :frown, at_bucket, 0.3)
  :giggles     => look(:open, :frown, at_toddlers, -0.35)
  :stranded    => look(:wide, :frown, at_ground, 0.5)
  :dipping     => look(:wide, :gasp, at_bucket, 0.5)
  :rising      => look(:wide, :frown, at_cup, 0.4)
  :greeting    => look(:open, :smile, at_toddlers, 0)
}

// Her face goes by her words, and only by the slope when she has nothing to say.
fn expression(remark: Remark?, slope: F32) -> Look {
  if remark is some(said) { return look_when_saying(said) }
  worry = min(slope.abs() * 4, 0.5)
  if slope > 0.07 { return look(:wide, :gasp, at_bucket, worry) }
  if slope < -0.07 { return look(:wide, :frown, at_cup, worry) }
  look(:open, :smile, at_toddlers, worry)
}

// `bend` is 1 or -1, and says which way the elbow sticks out.
fn add_arm(edit sketch: Sketch, shoulder: Vec2, hand: Vec2, bend: F32) {
  reach = hand - shoulder
  slack = max(34 * 34 - reach.length_squared() / 4, 16).sqrt()
  elbow = shoulder + reach / 2 + reach.normalize_or_zero().perpendicular() * (slack * bend)
  sketch.line(shoulder, elbow, 16, inked(cardigan))
  sketch.line(elbow, hand.mix(elbow, 0.25), 14, inked(cardigan))
  sketch.disc(Placement { origin: hand }, 13, inked(skin))
}

fn add_cup(edit sketch: Sketch, cup: Placement, has_tea: Bool, spin: F32, time: F32) {
  if has_tea {
    slosh = (spin * 9).clamp(-1, 1)
    sketch.oval(cup.moved(slosh * -5, 10).turned(slosh * -0.4), 26 - slosh.abs() * 6, 7, flat(tea))
    for k in 0..9 {
      age = fract(time * 0.35 + F32(k) / 9)
      puff = Placement {
        origin: cup.origin + vec2(sin(age * 8 - time) * (2 + age * 7), 18 + age * 50),
      }

      sketch.disc(puff, 5 + age * 12, flat(white, min(age * 5, 1) * (1 - age) * 0.7))
    }
  }

  sketch.arc(cup.moved(14, 1), 6, 6.28, 4.5, inked(china))
  sketch.dome(cup.moved(0, 10).upside_down(), 32, 23, inked(china))
  sketch.slab(cup.moved(0, 4), 27, 3, flat(srgb(0x3f7fd6)), corner: 1)
  sketch.slab(cup.moved(0, -13), 16, 4.5, inked(china))
}

// A drop's tail points back the way it came.
pub fn add_drop(edit sketch: Sketch, drop: Drop) {
  back = (drop.velocity * -1).normalize() else vec2(0, 1)
  at = Placement { origin: drop.at, axis: vec2(back.y, -back.x) }
  sketch.slab(at.moved(0, 7), 9, 12, flat(tea), corner: 0.5, taper: 0.9)
  sketch.disc(at, 10, flat(tea))
  sketch.disc(at.moved(-1.8, 0.5), 2.6, flat(china, 0.8))
}
