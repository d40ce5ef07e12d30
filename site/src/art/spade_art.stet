// Draws the spade, in the sandpit or at work.
import shading { Vec2, mix, smoothstep }
import ../placement { Placement }
import ../spade { Stroke, stroke_steps }
import ../toss { flick_steps, thrust_steps }
import ./sand_art { color_of }
import ./sketch { Paint, Sketch, flat, inked }

const yellow = color_of(2)

pub fn add_resting(edit sketch: Sketch, at: Placement) { add_spade(edit sketch, at, flat(yellow)) }

// It's thrust in, flicks its sand toward the bucket, and stands in the hole until it's put away.
// It's larger than in the sandpit, which is further off.
pub fn add_stroke(edit sketch: Sketch, stroke: Stroke, bucket: Vec2) {
  age = F32(stroke.age)
  thrust = smoothstep(0, thrust_steps, age)
  flicked: F32 = thrust_steps + flick_steps
  flick = smoothstep(thrust_steps, flicked, age) * smoothstep(flicked + 24, flicked + 4, age)
  way: F32 = if bucket.x < stroke.at.x { -1 } else { 1 }
  size = 1.9 * smoothstep(stroke_steps, stroke_steps - 8, age)
  blade = Placement { origin: stroke.at }.moved(way * flick * 26, flick * 56 - 14)
    .turned(way * mix(0.4, 1.9, flick))
    .moved(0, (1 - thrust) * 56)
  add_spade(edit sketch, blade.scaled(size), inked(yellow))
}

fn add_spade(edit sketch: Sketch, blade: Placement, paint: Paint) {
  sketch.line(blade.origin, blade.point(0, 42), 4.5 * blade.scale(), paint)
  sketch.arc(blade.moved(0, 48), 6, 6.28, 3.5, paint)
  sketch.slab(blade.moved(0, 6), 18, 20, paint, corner: 4)
}
