// Draws eyes and mouths, on a head that's about 40 units across.
import shading { Vec2, srgb, white }
import ../placement { Placement, sides }
import ./sketch { Sketch, flat }

pub type Eyes = open | wide | shut | merry
pub type Mouth = smile | laugh | gasp | frown | pursed

// `gaze` is the way that the eyes look, and is at most 1.0 long.
pub data Face { eyes: Eyes, mouth: Mouth, gaze: Vec2 = Vec2.zero() }

pub const ink = srgb(0x2c1a24)
const blush = srgb(0xff5f6d)
const throat = srgb(0x701d30)

pub fn add_face(edit sketch: Sketch, head: Placement, face: Face) {
  for side in sides {
    sketch.oval(head.moved(side * 12.5, -6.5), 8, 5.5, flat(blush, 0.4))
    add_eye(edit sketch, head.moved(side * 8, 1), face)
  }

  sketch.arc(head.moved(0, -2.5).upside_down(), 2, 2, 1, flat(ink, 0.55))
  add_mouth(edit sketch, head.moved(0, -10), face.mouth)
}

fn add_eye(edit sketch: Sketch, eye: Placement, face: Face) {
  match face.eyes {
    :shut => sketch.arc(eye.moved(0, 2).upside_down(), 3.8, 2, 1.6, flat(ink))
    :merry => sketch.arc(eye.moved(0, -2), 3.6, 2.4, 1.8, flat(ink))
    :open | :wide => {
      width: F32 = if face.eyes == :wide { 10.5 } else { 8.5 }
      pupil = eye.moved(face.gaze.x * 1.7, face.gaze.y * 1.7)
      sketch.oval(eye, width, width + 1, flat(white))
      sketch.oval(pupil, 5.6, 6.4, flat(ink))
      sketch.disc(pupil.moved(-1, 1.3), 1.7, flat(white))
    }
  }
}

fn add_mouth(edit sketch: Sketch, at: Placement, mouth: Mouth) {
  match mouth {
    :smile => sketch.arc(at.moved(0, 5).upside_down(), 6, 1.7, 1.6, flat(throat))
    :frown => sketch.arc(at.moved(0, -8), 8, 1, 1.6, flat(throat))
    :pursed => sketch.slab(at, 5, 2.2, flat(throat), corner: 1.1)
    :gasp => sketch.oval(at.moved(0, -1), 6.5, 8, flat(throat))
    :laugh => {
      sketch.dome(at.moved(0, 3).upside_down(), 15, 9.5, flat(throat))
      sketch.oval(at.moved(0, -3.8), 7.5, 4, flat(blush))
    }
  }
}
