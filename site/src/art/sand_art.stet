// Draws the sand, one grain at a time, straight from the world's ledger.
import gpu
import graphics { RenderPass }
import shading { Quad, Rgb, Rgba, Vec2, mix, random, rgb, saturate, smoothstep, srgb, vec2, white }
import ../dunes { Dunes, owner, row_count, tone_count, tone_of }
import ../layout { child_count, column_at, column_count, grains_per_unit }
import ../sand { Grain }

pub const sand_colors: [Rgb; child_count] = [
  srgb(0xf8434f), srgb(0xff8a24), srgb(0xffcf26), srgb(0x86d42e), srgb(0x12c4a0),
  srgb(0x2aa8ff), srgb(0x4d5cec), srgb(0xa855f0), srgb(0xff66bb),
]

fn color_of(child: Int) -> Rgb { sand_colors[child.clamp(0, child_count - 1)] }

// Damp sand is darker and richer.
fn dampened(color: Rgb, dampness: F32) -> Rgb {
  color.mix(color * (color * 0.45 + 0.35), dampness * dampness)
}

pub fn draw_dunes(edit pass: RenderPass, dunes: Dunes, light: Rgb, dampness: F32) {
  cells = gpu.Buffer.of(dunes.cells)
  surfaces = gpu.Buffer.of(List.filled_by(column_count, column => dunes.surface(column)))
  size = vec2(column_count, row_count / grains_per_unit)
  pass.draw_quads(
    gpu.Buffer.of([Quad.rectangle(size / 2, size, 0)]),
    :alpha,
    quad => quad,
    (pixel, _) => {
      at = pixel.position_2d()
      depth = surfaces.items()[column_at(at.x)] - at.y
      if depth <= 0 { return none }
      crest = mix(1, 1.25, smoothstep(4, 0, depth))
      shade = rgb(0.72, 0.68, 0.8).mix(white, smoothstep(-10, 40, at.y))
      (dampened(dune_color(cells, at), dampness) * shade * light * crest).with_alpha(
        saturate(depth * 2)
      )
    },
  )
}

// A pixel covers several grains, so it shows the one at its center and the few below that.
fn dune_color(cells: gpu.Buffer<u8>, at: Vec2) -> Rgb {
  (column, row) = (column_at(at.x), (at.y * grains_per_unit).to_int_clamped(0, row_count - 1))
  var sum = rgb(0, 0, 0)
  for below in 0..3 {
    sum += cell_color(cells.items()[column * row_count + max(row - below, 0)])
  }

  sum / 3 * (0.9 + random(column * row_count + row / 2) * 0.2)
}

fn cell_color(cell: u8) -> Rgb {
  color = color_of(owner(cell))
  (pale, deep) = (color.mix(rgb(1, 0.94, 0.84), 0.42), color * (color * 0.35 + 0.55))
  pale.mix(deep, F32(tone_of(cell)) / (tone_count - 1))
}

// A grain as the GPU gets it.
pub data Dot { x: F32, y: F32, child: u32 }

pub fn loose_dots(grains: [Grain]) -> List<Dot> {
  grains.map(grain => Dot { x: grain.motion.at.x, y: grain.motion.at.y, child: u32(grain.child) })
}

pub fn draw_dots(edit pass: RenderPass, dots: [Dot], light: Rgb, dampness: F32, pixel_size: F32) {
  radius = mix(1, 1.35, dampness)
  pass.draw_quads(
    gpu.Buffer.of(dots),
    :alpha,
    dot => Quad.square(vec2(dot.x, dot.y), radius + pixel_size / 2),
    (pixel, dot) => {
      outside = (pixel.position_2d() - vec2(dot.x, dot.y)).length() - radius
      glint = random((dot.x * 64).to_int_clamped(0, 1_000_000))
      color = dampened(color_of(dot.child), dampness) * (0.7 + glint * 0.45) + glint.powi(24) * 0.4
      (color * light).with_alpha(saturate(0.5 - outside / pixel_size))
    },
  )
}
