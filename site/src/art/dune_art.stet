// Draws the dunes, grain by grain.
import gpu
import graphics { RenderPass }
import shading { Quad, Rgb, Rgba, Vec2, mix, random, rgb, saturate, smoothstep, vec2, white }
import ../dunes { Dunes, owner, row_count, tone_count, tone_of }
import ../layout { column_at, column_count, grains_per_unit }
import ./sand_art { color_of, dampened }

// The dunes' cells, packed four to a word. Converting a million of them for the GPU takes longer
// than all the rest of a frame, so this is kept, and only those that have changed are packed again.
pub type DunePicture { words: List<u32>, surfaces: List<F32>, landings: List<Int> }

pub fn DunePicture.new() -> DunePicture {
  DunePicture {
    words: List.filled(column_count * row_count / 4, u32(0)),
    surfaces: List.filled(column_count, F32(0)),
    landings: List.filled(column_count, 0),
  }
}

pub fn DunePicture.update(edit self, dunes: Dunes) {
  for column, height in dunes.heights {
    fresh = min(dunes.landings[column] - @landings[column], height)
    top = column * row_count + height
    for k in top - fresh..top { store_cell(edit @words, k, dunes.cells[k]) }
    @landings[column] = dunes.landings[column]
    @surfaces[column] = dunes.surface(column)
  }
}

fn store_cell(edit words: [u32], k: Size, cell: u8) {
  shift = k % 4 * 8
  words[k / 4] = (words[k / 4] & ~(u32(0xff) << shift)) | (u32(cell) << shift)
}

fn load_cell(words: [u32], k: Size) -> u8 { u8.wrap(words[k / 4] >> (k % 4 * 8)) }

pub fn DunePicture.draw(self, edit pass: RenderPass, light: Rgb, dampness: F32) {
  (words, surfaces) = (gpu.Buffer.of(@words), gpu.Buffer.of(@surfaces))
  size = vec2(column_count, row_count / grains_per_unit)
  area = gpu.Buffer.of([Quad.rectangle(size / 2, size, 0)])
  pass.draw_quads(
    area,
    :alpha,
    quad => quad,
    (pixel, _) => {
      at = pixel.position_2d()
      depth = surfaces.items()[column_at(at.x)] - at.y
      if depth <= 0 { return none }
      crest = mix(1, 1.25, smoothstep(4, 0, depth))
      shade = rgb(0.72, 0.68, 0.8).mix(white, smoothstep(-10, 40, at.y))
      color = dampened(color_at(words.items(), at), dampness) * shade * light * crest
      color.with_alpha(saturate(depth * 2))
    },
  )
}

// A pixel covers several grains. Their average would be gray where colors mingle, so it shows the
// color that most of them have, if there is one. This is Boyer and Moore's majority vote.
fn color_at(words: [u32], at: Vec2) -> Rgb {
  (column, row) = (column_at(at.x), (at.y * grains_per_unit).to_int_clamped(0, row_count - 1))
  var winner: u8 = 0, lead = 0
  for below in 0..7 {
    cell = load_cell(words, column * row_count + max(row - below, 0))
    if lead == 0 { winner = cell }
    lead += if owner(cell) == owner(winner) { 1 } else { -1 }
  }

  cell_color(winner) * (0.92 + random(column * row_count + row / grains_per_unit) * 0.16)
}

fn cell_color(cell: u8) -> Rgb {
  color = color_of(owner(cell))
  (pale, deep) = (color.mix(rgb(1, 0.94, 0.84), 0.24) * 1.12, color * (color * 0.45 + 0.45))
  pale.mix(deep, F32(tone_of(cell)) / (tone_count - 1))
}
