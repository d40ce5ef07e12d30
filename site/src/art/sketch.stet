// A list of shapes, in which later ones cover earlier ones. Sizes are in a Placement's own units.
import shading { Rgb, Vec2, vec2 }
import ../placement { Placement }
import ./shapes { Form, Shape }

pub data Paint { color: Rgb, opacity: F32, is_inked: Bool }

pub fn inked(color: Rgb) -> Paint { Paint { color, opacity: 1, is_inked: true } }

pub fn flat(color: Rgb, opacity: F32 = 1) -> Paint { Paint { color, opacity, is_inked: false } }

pub data Sketch { shapes: List<Shape> = [] }

fn Sketch.add(
  edit self,
  form: Form,
  at: Placement,
  half: Vec2,
  paint: Paint,
  curve: F32 = 0,
  taper: F32 = 0,
) {
  @shapes.push(Shape {
    form,
    center: at.origin,
    axis: at.axis.normalize_or_zero(),
    half: half * at.scale(),
    curve,
    taper,
    color: paint.color.with_alpha(paint.opacity),
    is_inked: paint.is_inked,
  })
}

pub fn Sketch.oval(edit self, at: Placement, width: F32, height: F32, paint: Paint) {
  @add(:oval, at, vec2(width, height) / 2, paint)
}

pub fn Sketch.disc(edit self, at: Placement, width: F32, paint: Paint) {
  @oval(at, width, width, paint)
}

// It stands on `at`.
pub fn Sketch.dome(edit self, at: Placement, width: F32, height: F32, paint: Paint) {
  @add(:dome, at, vec2(width / 2, height), paint)
}

pub fn Sketch.slab(
  edit self,
  at: Placement,
  width: F32,
  height: F32,
  paint: Paint,
  corner: F32 = 2,
  taper: F32 = 0,
) {
  @add(:slab, at, vec2(width, height) / 2, paint, corner * at.scale(), taper)
}

pub fn Sketch.arc(edit self, at: Placement, radius: F32, angle: F32, thickness: F32, paint: Paint) {
  @add(:arc, at, vec2(radius, thickness / 2), paint, angle / 2)
}

// A stroke with round ends, in the world's own units.
pub fn Sketch.line(edit self, from: Vec2, to: Vec2, thickness: F32, paint: Paint) {
  middle = Placement { origin: from.mix(to, 0.5), axis: (to - from).normalize() else vec2(1, 0) }
  @slab(middle, (to - from).length() + thickness, thickness, paint, corner: thickness / 2)
}
