// The flat shapes that every figure is cut from, and the shader that draws them.
import gpu
import graphics { RenderPass }
import shading { Quad, Rgb, Rgba, Vec2, abs, direction, rgb, saturate, vec2 }

// A dome is the upper half of an oval. An arc is part of a ring, centered on its top.
pub type Form = oval | dome | slab | arc

// `half` is half of the shape's width and height, or an arc's radius and half its thickness.
// `curve` is the radius of a slab's corners, or half of an arc's angle. A slab's top is narrower
// than its bottom by the share `taper`. A shape that `is_inked` has an outline and a shaded side.
pub data Shape {
  form: Form,
  center: Vec2,
  axis: Vec2,
  half: Vec2,
  curve: F32,
  taper: F32,
  color: Rgba,
  is_inked: Bool,
}

const line_width: F32 = 1.3

// `pixel_size` is in the world's units.
pub fn draw(edit pass: RenderPass, shapes: [Shape], light: Rgb, pixel_size: F32) {
  pass.draw_quads(
    gpu.Buffer.of(shapes),
    :alpha,
    shape => shape.quad(pixel_size),
    (pixel, shape) => shape.color_at(pixel.position_2d(), pixel_size) * light.opaque(),
  )
}

fn Shape.quad(self, margin: F32) -> Quad {
  ring = @half.x + @half.y
  reach = (if @form == :arc { vec2(ring, ring) } else { @half }) + margin
  Quad { center: @center, across: @axis * reach.x, down: @axis.perpendicular() * reach.y }
}

fn Shape.color_at(self, at: Vec2, pixel_size: F32) -> Rgba {
  outside = @distance_to(at)
  var color = @color.rgb()
  if @is_inked {
    // If a step away from the sun leads out of the shape, this is its shaded side.
    depth = min(min(@half.x, @half.y) * 0.3, 6)
    shade = saturate(0.5 + @distance_to(at + vec2(0.6, -0.8) * depth) / pixel_size)
    ink = saturate(0.5 + (outside + line_width) / pixel_size)
    color = color.mix(color * rgb(0.78, 0.7, 0.8), shade).mix(color * rgb(0.2, 0.13, 0.2), ink)
  }

  color.with_alpha(@color.a * saturate(0.5 - outside / pixel_size))
}

// The distance to the shape's outline, which is negative inside it.
pub fn Shape.distance_to(self, at: Vec2) -> F32 {
  local = (at - @center).rotate(vec2(@axis.x, -@axis.y))
  match @form {
    :oval => distance_to_oval(local, @half)
    :dome => max(distance_to_oval(local, @half), -local.y)
    :slab => distance_to_slab(local, @half, @curve, @taper)
    :arc => distance_to_arc(local, @half.x, @curve) - @half.y
  }
}

fn distance_to_oval(at: Vec2, half: Vec2) -> F32 {
  // The nudge keeps the very center from dividing by zero.
  scaled = (at.abs() + 0.001) / half
  scaled.length() * (scaled.length() - 1) / (scaled / half).length()
}

fn distance_to_slab(at: Vec2, half: Vec2, corner: F32, taper: F32) -> F32 {
  slant = half.x * taper / (2 * half.y)
  sideways = (abs(at.x) - half.x + slant * (at.y + half.y)) / vec2(1, slant).length()
  beyond = vec2(sideways, abs(at.y) - half.y) + corner
  beyond.max(Vec2.zero()).length() + min(max(beyond.x, beyond.y), 0) - corner
}

fn distance_to_arc(at: Vec2, radius: F32, half_angle: F32) -> F32 {
  from_top = vec2(at.y, abs(at.x))
  end = direction(half_angle)
  if end.cross(from_top) > 0 {
    (from_top - end * radius).length()
  } else {
    abs(at.length() - radius)
  }
}
