// Crabs face the viewer and walk sideways, as crabs should.
import shading {
  Quad, Rgb, Rgba, Vec2, abs, cos, direction, fract, gray, noise, rgb, sign, sin, smoothstep, step,
  vec2,
}
import ../life/crab { Crab, Species }
import ../life/huddle { Huddle }
import ./light { Light }
import ./shapes { oval, stroke }

table shell_color(species: Species) -> Rgb {
  :green  => rgb(0.25, 0.45, 0.04)
  :purple => rgb(0.36, 0.09, 0.55)
  :red    => rgb(0.9, 0.08, 0.03)
}

// `alarm` is 1 for a crab that's looking for a new pool, which waves its claws in the air. One
// that's drawn small in a crowd has a heavier `outline`.
pub data Figure {
  feet: Vec2,
  size: F32,
  outline: F32,
  tilt: F32,
  gait: F32,
  alarm: F32,
  phase: F32,
  shell: Rgb,
}

pub fn Figure.new(one: Crab, heap: Huddle) -> Figure {
  pose = heap.pose_of(one)
  Figure {
    feet: pose.feet,
    size: (0.92 + shading.random(one.id + 50) * 0.3) * pose.scale,
    outline: 0.06 + (1 - pose.scale) * 0.45,
    tilt: pose.tilt,
    gait: one.gait * 5,
    alarm: if one.legs.is_leaving { 1 } else { 0 },
    phase: F32(one.id) * 2.4,
    shell: shell_color(one.species),
  }
}

pub fn Figure.quad(self) -> Quad { Quad.square(@feet, @size * 2.8) }

pub fn Figure.color_at(self, point: Vec2, glow: Light) -> Rgba {
  // Only one half is worked out, and the other is its mirror image.
  own = (point - @feet).rotate(direction(-@tilt)) / @size
  (half, side) = (vec2(abs(own.x), own.y), sign(own.x))
  body = oval(half - vec2(0, 0.74), vec2(0.88, 0.5))
  stalk = stroke(half, vec2(0.24, 1.1), vec2(0.3, 1.4)) - 0.06
  eye = (half - vec2(0.31, 1.5)).length() - 0.19
  whole = min(min(body, eye), min(stalk, min(@legs(half, side), @claw(half, side, glow))))

  ink = @shell * 0.08
  is_awake = step(0.04, fract(glow.seconds * 0.27 + @phase))
  pupil = (half - vec2(0.3, 1.5)).length() - 0.1 + @alarm * 0.03
  smile = max(abs(half.y - 0.62 - half.x * half.x * (1.8 - @alarm * 3.6)) - 0.03, half.x - 0.22)
  paint = (@shell * (0.65 + half.y * 0.4 + noise(own * 6 + @phase) * 0.2))
    .mix(rgb(1, 0.75, 0.45), glow.cover(body) * smoothstep(0.62, 0.25, half.y) * 0.7)
    .mix(gray(1), glow.cover(eye) * is_awake)
    .mix(ink, max(glow.cover(pupil * 2) * is_awake, glow.cover(smile * 2)))
  lit = paint * glow.full().mix(gray(1), 0.4)
  ink.mix(lit, glow.cover(whole * 2)).with_alpha(glow.cover((whole - @outline) * 2))
}

fn Figure.legs(self, half: Vec2, side: F32) -> F32 {
  var nearest: F32 = 9
  for index in 0..3 {
    leg = F32(index)
    swing = @gait + leg * 2.1 + side * 1.6
    knee = vec2(0.85 + leg * 0.24, 0.36 + leg * 0.16 + sin(swing) * 0.07)
    foot = vec2(0.8 + leg * 0.38 - cos(swing) * 0.17 * side, max(sin(swing), 0) * 0.2)
    nearest = min(
      nearest,
      min(stroke(half, vec2(0.55, 0.55), knee) - 0.06, stroke(half, knee, foot) - 0.04),
    )
  }

  nearest
}

fn Figure.claw(self, half: Vec2, side: F32, glow: Light) -> F32 {
  wave = sin(glow.seconds * (1.7 + @alarm * 9) + @phase + side)
  hand = vec2(1.12, 1.3 + @alarm * 0.5 + wave * 0.13)
  gap = stroke(half, hand + vec2(-0.03, 0.1), hand + vec2(-0.2, 0.6)) - 0.07 - wave * 0.03
  min(
    max(oval(half - hand, vec2(0.29, 0.38)), -gap),
    stroke(half, vec2(0.7, 0.8), hand - vec2(0, 0.25)) - 0.08,
  )
}
