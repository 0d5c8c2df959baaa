// Boulders stand on the rim behind the pools, and shade the water under them.
import shading { Vec2, smoothstep, vec2 }
import ./slab
import ./weather { step_seconds }

// A boulder's height over its width.
pub const flatness: F32 = 0.6

pub data Boulder { at: Vec2, radius: F32, fall_speed: F32 = 0 }

pub fn Boulder.new(x: F32, radius: F32) -> Boulder {
  Boulder { at: vec2(x, resting_height(x, radius)), radius }
}

fn resting_height(x: F32, radius: F32) -> F32 { slab.rim(x) + radius * flatness * 0.55 }

pub fn Boulder.is_under(self, point: Vec2) -> Bool {
  ((point - @at) / vec2(1, flatness)).length() < @radius + 1.5
}

// Moves toward the hand, but not into the rock or off the slab.
pub fn Boulder.carry_toward(edit self, hand: Vec2) {
  to = @at.mix(hand, 0.3)
  x = shading.clamp(to.x, 2, F32(slab.width) - 2)
  @at = vec2(x, max(to.y, resting_height(x, @radius)))
  @fall_speed = 0
}

pub fn Boulder.fall(edit self) {
  rest = resting_height(@at.x, @radius)
  @fall_speed = if @at.y > rest { @fall_speed + 90 * step_seconds } else { 0 }
  @at.y = max(@at.y - @fall_speed * step_seconds, rest)
}

// How much of the sun it hides from a point, from 0 to 1. The shaders call this too, so the shadow
// that's drawn is the one that cools the water.
pub fn Boulder.shade(self, point: Vec2, toward_sun: Vec2) -> F32 {
  offset = @at - point
  smoothstep(@radius * 1.1, @radius * 0.8, offset.cross(toward_sun).abs())
    * smoothstep(-1, 0, offset.dot(toward_sun))
}
