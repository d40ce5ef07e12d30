// The sand's colors, and the drawing of loose grains, one dot for each.
import gpu
import graphics { RenderPass }
import shading { Quad, Rgb, mix, random, saturate, srgb, vec2 }
import ../cast { Character }
import ../layout { child_count }
import ../sand { Grain }

const sand_colors: List<Rgb> = Character.all.map(who => srgb(who.sand))

pub fn color_of(child: Int) -> Rgb { sand_colors[child.clamp(0, child_count - 1)] }

// Damp sand is darker and richer.
pub fn dampened(color: Rgb, dampness: F32) -> Rgb {
  color.mix(color * (color * 0.35 + 0.58), dampness * dampness)
}

// A grain as the GPU gets it.
pub data Dot { x: F32, y: F32, child: u32 }

pub fn loose_dots(grains: [Grain]) -> List<Dot> {
  grains.map(grain => Dot { x: grain.motion.at.x, y: grain.motion.at.y, child: u32(grain.child) })
}

pub fn draw_dots(edit pass: RenderPass, dots: [Dot], light: Rgb, dampness: F32, pixel_size: F32) {
  radius = mix(1, 1.35, dampness)
  pass.draw_quads(
    gpu.Buffer.of(dots),
    :alpha,
    dot => Quad.square(vec2(dot.x, dot.y), radius + pixel_size / 2),
    (pixel, dot) => {
      outside = (pixel.position_2d() - vec2(dot.x, dot.y)).length() - radius
      glint = random((dot.x * 64).to_int_clamped(0, 1_000_000))
      color = dampened(color_of(dot.child), dampness) * (0.7 + glint * 0.45) + glint.powi(24) * 0.4
      (color * light).with_alpha(saturate(0.5 - outside / pixel_size))
    },
  )
}
