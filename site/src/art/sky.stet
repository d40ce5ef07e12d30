// The weather and the light, and the sky, hills and ground that everything else stands against.
import shading {
  Rgb, Vec2, abs, cos, exp, floor, fract, mix, noise, random, rgb, saturate, sin, smoothstep, srgb,
  vec2, white,
}

// `dusk` and `rain` run from 0.0 to 1.0.
pub data Sky { time: F32, dusk: F32, rain: F32 }

// The toddlers are the hourglass: the sun sinks as their sand runs out. Drizzle is what dampens it.
pub fn Sky.new(time: F32, share_fallen: F32, dampness: F32) -> Sky {
  Sky { time, dusk: smoothstep(0.4, 1, share_fallen), rain: smoothstep(0.35, 1, dampness) }
}

const noon_high = srgb(0x6fbdf0)
const noon_low = srgb(0xeaf7f2)
const dusk_high = srgb(0x9a94dc)
const dusk_middle = srgb(0xf7a6a4)
const dusk_low = srgb(0xffd98c)
const overcast = srgb(0x94a6c2)
const far_hill = srgb(0x8fc7b4)
const near_hill = srgb(0x9ed08a)
const hedge = srgb(0x1f4f52)
const leaves = srgb(0x3f8468)
const lawn = srgb(0x6cb257)

pub fn Sky.light(self) -> Rgb { white.mix(rgb(1, 0.84, 0.78), @dusk) * (1 - @rain * 0.12) }

pub fn Sky.color_at(self, at: Vec2, pixel_size: F32) -> Rgb {
  var color = @air(at)
  color = color.mix(
    color.mix(far_hill * @light(), 0.5),
    below(270 + sin(at.x / 190) * 34, at, pixel_size),
  )
  color = color.mix(
    color.mix(near_hill * @light(), 0.7),
    below(222 + sin(at.x / 260 + 3) * 30, at, pixel_size),
  )

  hedge_top = 158 + abs(sin(at.x / 19)) * 7 + abs(sin(at.x / 61)) * 12
  if at.y < hedge_top + pixel_size {
    garden = hedge_color(at)
      .mix(lawn_color(at), below(24 + abs(fract(at.x / 7) - 0.5) * 7, at, pixel_size))
    color = color.mix(garden * @light(), below(hedge_top, at, pixel_size))
  }

  color.mix(white, @raindrops(at) * 0.4)
}

// How much of a pixel is under a line.
fn below(height: F32, at: Vec2, pixel_size: F32) -> F32 {
  saturate(0.5 + (height - at.y) / pixel_size)
}

fn Sky.air(self, at: Vec2) -> Rgb {
  height = smoothstep(180, 760, at.y)
  evening = dusk_low
    .mix(dusk_middle, smoothstep(0, 0.45, height))
    .mix(dusk_high, smoothstep(0.3, 1, height))
  clear = noon_low.mix(noon_high, height).mix(evening, @dusk)

  from_sun = (at - vec2(mix(1080, 1130, @dusk), mix(540, 300, @dusk))).length()
  sunshine = smoothstep(45, 43, from_sun) * 0.8 + exp(from_sun / -110) * 0.75
  color = clear
    .mix(rgb(1.1, 1, 0.62), saturate(sunshine))
    .mix(overcast * @light(), @rain * (0.35 + height * 0.5))

  band = ((at - vec2(760, -20)).length() - 520) / 64
  rainbow =
    rgb(cos((band - 1) * 4.6), cos((band - 0.55) * 4.6), cos((band - 0.1) * 4.6)) * 0.5 + 0.55
  color.mix(rainbow, smoothstep(0.62, 0.3, abs(band - 0.5)) * smoothstep(0, 0.4, @rain) * 0.5)
}

// The hedge is dark, so that falling sand shows up against it.
fn hedge_color(at: Vec2) -> Rgb {
  clumps = noise(at / 46) * 0.45 + noise(at.rotate(vec2(0.11, 0.07))) * 0.55
  sunlit = smoothstep(30, 190, at.y)
  hedge.mix(
    leaves,
    sunlit * 0.45 + smoothstep(0, 0.04, clumps + sunlit * 0.35 - 0.78) * sunlit * 0.45,
  )
}

fn lawn_color(at: Vec2) -> Rgb {
  mown = smoothstep(-0.05, 0.05, sin((at.x - 940) / (300 - at.y) * 5.5))
  lawn
    * (0.62 + mown * 0.09 + smoothstep(26, -50, at.y) * 0.36 + noise(at * vec2(0.5, 0.15)) * 0.07)
}

// Each slanting lane of the sky has its own drops, and more lanes fill as the rain gets heavier.
fn Sky.raindrops(self, at: Vec2) -> F32 {
  across = (at.x - at.y * 0.18) / 9
  luck = random(floor(across).to_int_clamped(-9999, 9999))
  along = fract(at.y / 260 + @time * (2 + luck) + luck * 91)
  if luck >= @rain {
    0
  } else {
    smoothstep(0.12, 0, along) * smoothstep(0.16, 0.04, abs(fract(across) - 0.5))
  }
}
