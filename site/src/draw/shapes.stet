// Distances and patterns that the shaders share. A distance is negative inside its shape.
import shading { Vec2, floor, noise, random, saturate, vec2 }

pub fn stroke(point: Vec2, from: Vec2, to: Vec2) -> F32 {
  span = to - from
  along = saturate((point - from).dot(span) / max(span.length_squared(), 0.0001))
  (point - from - span * along).length()
}

pub fn oval(point: Vec2, radii: Vec2) -> F32 {
  ((point / radii).length() - 1) * min(radii.x, radii.y)
}

// Noise from 0 to 1, with detail at three scales.
pub fn rough(point: Vec2) -> F32 {
  noise(point) * 0.57 + noise(point * 2.1 + 7) * 0.29 + noise(point * 4.3 + 3) * 0.14
}

// One of an endless scatter of dots. `offset` runs from the dot to the pixel, and `luck` is the
// dot's own number from 0 to 1.
pub data Dot { offset: Vec2, luck: F32 }

// The dot in the unit square that a point is in. It stays a quarter of a unit from the edges.
pub fn dot_near(point: Vec2) -> Dot { dot_in(point.map(floor), point, 0.5) }

fn dot_in(square: Vec2, point: Vec2, spread: F32) -> Dot {
  luck = random((square.x + square.y * 1013).to_int_clamped(-9_000_000, 9_000_000))
  jitter = vec2(luck * 37, luck * 911).map(shading.fract) - 0.5
  Dot { offset: point - square - 0.5 - jitter * spread, luck }
}

// Breaks the plane into stones. `edge` is how far the point is from a crack.
pub data Stone { middle: Dot, edge: F32 }

pub fn stone_at(point: Vec2) -> Stone {
  corner = (point - 0.5).map(floor)
  var nearest = Dot { offset: vec2(9, 9), luck: 0 }
  var runner_up: F32 = 9
  for step in [vec2(0, 0), vec2(1, 0), vec2(0, 1), vec2(1, 1)] {
    other = dot_in(corner + step, point, 0.66)
    runner_up = min(runner_up, max(other.offset.length(), nearest.offset.length()))
    if other.offset.length() < nearest.offset.length() { nearest = other }
  }

  Stone { middle: nearest, edge: runner_up - nearest.offset.length() }
}
