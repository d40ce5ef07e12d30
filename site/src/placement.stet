// A place, a turn and a scale, so that a figure can be described in its own coordinates.
import shading { Vec2, direction, vec2 }

// `axis` is where the figure's own (1, 0) points, so its length is the scale.
pub data Placement { origin: Vec2, axis: Vec2 = vec2(1, 0) }

pub fn Placement.at(x: F32, y: F32) -> Placement { Placement { origin: vec2(x, y) } }

pub fn Placement.point(self, x: F32, y: F32) -> Vec2 { @origin + vec2(x, y).rotate(@axis) }

pub fn Placement.moved(self, x: F32, y: F32) -> Placement {
  Placement { ..self, origin: @point(x, y) }
}

// The angle is in radians, counterclockwise.
pub fn Placement.turned(self, angle: F32) -> Placement {
  Placement { ..self, axis: @axis.rotate(direction(angle)) }
}

pub fn Placement.upside_down(self) -> Placement { Placement { ..self, axis: @axis * -1 } }

pub fn Placement.scaled(self, factor: F32) -> Placement {
  Placement { ..self, axis: @axis * factor }
}

pub fn Placement.scale(self) -> F32 { @axis.length() }

// Left and right, for whatever a figure has two of.
pub const sides: [F32; 2] = [-1, 1]

expect Placement.at(10, 20).scaled(2).moved(1, 1).point(3, 0) == vec2(18, 22)
