// Draws the bucket. It's clear plastic, so that its sand shows in the order that it ran in.
import shading { Vec2, srgb, white }
import ../bucket { bucket_radius, depth, grain_at, taper }
import ../layout { Child }
import ../placement { Placement }
import ./sand_art { Dot }
import ./sketch { Sketch, flat, inked }

const red = srgb(0xe4483f)

// Where the teacher holds the handle, which stays upright as the bucket tips.
pub fn grip(rim: Placement) -> Vec2 { Placement { origin: rim.origin }.point(6, bucket_radius) }

pub fn add_back(edit sketch: Sketch, rim: Placement) {
  sketch.arc(Placement { origin: rim.origin }, bucket_radius, 3.14, 5, inked(red))
  wall = rim.moved(0, depth / -2 - 2).upside_down()
  sketch.slab(
    wall,
    bucket_radius * 2 + 2,
    depth + 4,
    inked(srgb(0xe9f8ff)),
    corner: 5,
    taper: taper,
  )
}

pub fn add_front(edit sketch: Sketch, rim: Placement) {
  sketch.line(rim.point(-24, -14), rim.point(-20, -50), 5, flat(white, 0.45))
  sketch.slab(rim.moved(0, -3), bucket_radius * 2 + 9, 8, inked(red), corner: 4)
}

pub fn add_grains(edit dots: List<Dot>, grains: [Child], rim: Placement) {
  for k, child in grains {
    at = grain_at(rim, k)
    dots.push(Dot { x: at.x, y: at.y, child: u32(child) })
  }
}
