type Pixels = Int where 1 <= it <= 8192

test "a picture of any shape shows the whole strip of any dig from 265 to 1615" (
  width: Pixels,
  height: Pixels,
) {
  shown = framing(F32(width) / F32(height))

  // A dune can be 240 widths tall.
  for corner in [vec2(240.5, 0), vec2(1639.5, 240)] {
    uv = to_canvas(shown, corner)
    expect 0 < uv.x < 1 and 0 < uv.y < 1
  }
}
