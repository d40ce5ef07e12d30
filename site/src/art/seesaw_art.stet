// Draws the plank, and the wheeled stand that it turns on.
import shading { Rgb, cos, srgb, vec2 }
import ../layout { axle_height, plank_end, plank_start, plank_thickness, step_seconds }
import ../placement { Placement, sides }
import ../seesaw { Seesaw, safe_tilt }
import ../stand {
  leg_foot, leg_thickness, level_corner, level_middle, level_size, wheel_hub, wheel_width,
}
import ./sketch { Sketch, flat, inked }

const wood = srgb(0xe0a765)
const wood_grain = srgb(0xa96f3c)
const paintwork = srgb(0xfff4de)
const red = srgb(0xe4483f)
const amber = srgb(0xffc400)
const iron = srgb(0x4c4660)

pub fn add_plank(edit sketch: Sketch, seesaw: Seesaw) {
  (left, right) = (middle_at(seesaw, plank_start), middle_at(seesaw, plank_end))
  length = (right.origin - left.origin).length()
  sketch.slab(
    middle_at(seesaw, (plank_start + plank_end) / 2),
    length,
    plank_thickness + 1,
    inked(wood),
    corner: 4,
  )
  for k in 0..19 {
    streak = middle_at(seesaw, F32(plank_start + 40 + k * 62)).moved(0, F32(k * 2 % 3) * 2.5 - 2)
    sketch.oval(streak, F32(26 + k * 7 % 20), 1.2, flat(wood_grain, 0.6))
  }
}

fn middle_at(seesaw: Seesaw, x: F32) -> Placement {
  Placement { origin: seesaw.top(x) - vec2(0, plank_thickness / 2) }.turned(seesaw.angle())
}

// `slopped_for` is how many steps the tea has been slopping for.
pub fn add_stand(edit sketch: Sketch, seesaw: Seesaw, slopped_for: Int) {
  foot = Placement.at(F32(seesaw.pivot), 0)
  axle = middle_at(seesaw, F32(seesaw.pivot))
  sketch.line(
    foot.point(-leg_foot.x, leg_foot.y),
    foot.point(leg_foot.x, leg_foot.y),
    9,
    inked(paintwork),
  )
  for side in sides {
    sketch.line(
      foot.point(side * leg_foot.x, leg_foot.y),
      axle.origin,
      leg_thickness,
      inked(paintwork),
    )
    hub = foot.moved(side * wheel_hub.x, wheel_hub.y)
    add_wheel(edit sketch, hub.turned(F32(seesaw.pivot) / -15))
  }

  add_spirit_level(edit sketch, foot.moved(0, level_middle.y), seesaw, slopped_for)
  sketch.disc(axle, 20, inked(red))
  sketch.disc(axle, 7, flat(paintwork))
}

fn add_wheel(edit sketch: Sketch, hub: Placement) {
  sketch.disc(hub, wheel_width, inked(iron))
  sketch.disc(hub, 20, flat(red))
  sketch.slab(hub, 18, 3, flat(paintwork), corner: 1)
  sketch.slab(hub, 3, 18, flat(paintwork), corner: 1)
}

// The bubble floats toward the high end, and touches a mark just as the tea would start to slop.
fn add_spirit_level(edit sketch: Sketch, at: Placement, seesaw: Seesaw, slopped_for: Int) {
  if slopped_for > 0 {
    add_warning(edit sketch, at, F32(slopped_for) * step_seconds)
  }

  sketch.slab(at, level_size.x, level_size.y, inked(red), corner: level_corner)
  sketch.slab(at, 72, 12, flat(if slopped_for > 0 { amber } else { srgb(0xb9ef6a) }), corner: 6)
  sketch.oval(at.moved(bubble_offset(seesaw), 0), 13, 9, inked(paintwork))
  mark = bubble_offset(Seesaw { ..seesaw, tilt: -safe_tilt }) + 6.5
  for side in sides {
    sketch.slab(at.moved(side * mark, 0), 1.4, 12, flat(iron), corner: 0)
  }
}

fn bubble_offset(seesaw: Seesaw) -> F32 { (seesaw.slope() * -8).tanh() * 29 }

// A glow throbs round the level, and a warning sign hangs from it. They're large enough for a
// phone.
fn add_warning(edit sketch: Sketch, level: Placement, seconds: F32) {
  throb = 1 - cos(seconds * 9) * 0.1
  sketch.slab(level.scaled(throb), 136, 62, flat(amber, 0.4), corner: 31)
  sketch.slab(level.scaled(throb), 112, 42, flat(amber), corner: 21)

  sign = level.moved(0, -50)
  sketch.slab(sign, 80, 66, inked(red), corner: 4, taper: 0.94)
  sketch.slab(sign.moved(0, -3), 56, 46, flat(amber), corner: 1, taper: 0.97)
  sketch.slab(sign.moved(0, -3), 7, 20, flat(iron), corner: 3)
  sketch.disc(sign.moved(0, -19), 7.5, flat(iron))
}
