// Draws what makes each hood an animal, and each face somebody's own.
import shading { Rgb, srgb, white }
import ../cast { Costume, Quirk }
import ../placement { Placement, sides }
import ./face_art { ink }
import ./sketch { Sketch, flat, inked }

const cream = srgb(0xfff1dc)
const gold = srgb(0xffd23f)

// These parts stick out from behind the hood. `flop` is how far the loose ones have swung.
pub fn add_ears(edit sketch: Sketch, head: Placement, costume: Costume, coat: Rgb, flop: F32) {
  for side in sides {
    ear = head.turned(side * 0.68).moved(0, 29)
    stalk = head.turned(side * 0.36).moved(0, 24).turned(flop - side * 0.1)
    match costume {
      :ladybird => {
        sketch.slab(stalk.moved(0, 9), 2.2, 20, flat(ink), corner: 1)
        sketch.disc(stalk.moved(0, 20), 8, flat(ink))
      }
      :fox => {
        sketch.slab(ear.moved(0, 4), 25, 25, inked(coat), taper: 0.92)
        sketch.slab(ear.moved(0, 2), 12, 14, flat(cream), corner: 1, taper: 0.9)
      }
      :bear => {
        sketch.disc(ear, 22, inked(coat))
        sketch.disc(ear.moved(0, 1), 11, flat(cream))
      }
      :rabbit => {
        sketch.oval(stalk.moved(0, 17), 16, 46, inked(coat))
        sketch.oval(stalk.moved(0, 17), 7, 32, flat(cream))
      }
      :unicorn => sketch.oval(ear, 12, 22, inked(coat))
      :duck =>
        sketch.oval(head.moved(0, 24).turned(side * 0.45 + flop).moved(0, 8), 7, 18, inked(coat))
      :frog | :dinosaur | :shark => {}
    }
  }
}

pub fn add_crest(edit sketch: Sketch, head: Placement, costume: Costume, coat: Rgb) {
  match costume {
    :dinosaur => for k in -2..=2 {
      sketch.slab(
        head.turned(F32(k) * 0.52).moved(0, 32),
        17,
        16,
        inked(gold),
        corner: 1,
        taper: 0.92,
      )
    }
    :shark => sketch.slab(head.moved(-2, 37).turned(0.22), 26, 30, inked(coat), taper: 0.93)
    :unicorn => sketch.slab(head.moved(0, 40), 14, 34, inked(gold), corner: 1, taper: 0.9)
    else => {}
  }
}

// These parts lie on top of the hood.
pub fn add_trim(edit sketch: Sketch, head: Placement, costume: Costume, coat: Rgb) {
  match costume {
    :ladybird => for k in -2..=2 {
      sketch.disc(head.turned(F32(k) * 0.7).moved(0, 23.5), 6, flat(ink))
    }
    :duck => sketch.oval(head.moved(0, 17), 30, 10, inked(srgb(0xff8a24)))
    :frog => for side in sides {
      eye = head.moved(side * 15, 25)
      sketch.disc(eye, 20, inked(coat))
      sketch.disc(eye, 13, flat(white))
      sketch.disc(eye, 6.5, flat(ink))
    }
    :shark => for k in -3..=3 {
      tooth = head.moved(0, -3).turned(F32(k) * 0.34).moved(0, 18.5).upside_down()
      sketch.slab(tooth, 7, 7, flat(white), corner: 0.3, taper: 0.95)
    }
    else => {}
  }
}

pub fn add_quirk(edit sketch: Sketch, face: Placement, quirk: Quirk) {
  match quirk {
    :freckles => for side in sides {
      for k in 0..3 {
        sketch.disc(
          face.moved(side * F32(9 + k * 3), F32(k % 2 * 2 - 7)),
          1.5,
          flat(srgb(0xa3542a)),
        )
      }
    }
    :glasses => for side in sides {
      sketch.arc(face.moved(side * 8, 1), 7.4, 6.28, 1.5, flat(srgb(0xc22747)))
    }
    :dummy => {
      sketch.oval(face.moved(0, -11), 16, 11, inked(srgb(0x8fe3f0)))
      sketch.arc(face.moved(0, -14), 3.6, 6.28, 1.8, flat(white))
    }
    :one_tooth => sketch.slab(face.moved(1.5, -10), 3.4, 4, flat(white), corner: 1)
    :plaster => sketch.slab(face.moved(12, -7).turned(0.5), 11, 4.6, flat(cream))
  }
}
