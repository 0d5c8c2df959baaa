// Which part of the world the window shows.
import shading { Camera2d, Vec2, vec2 }
import ../life/slab

// A wide window shows at least this many cells from top to bottom, and a tall one at most this
// many.
const least_height: F32 = 58
const most_height: F32 = 96

// The camera's height is negative, since the world's y runs up. A narrow window shows part of the
// slab, and `pan` goes from 0 to 1 to choose which.
pub fn camera(aspect: F32, pan: F32) -> Camera2d {
  height = shading.clamp(F32(slab.width) / aspect, least_height, most_height)
  spare = F32(slab.width) - height * aspect
  left = spare * (if spare > 0 { pan } else { 0.5 })

  // A tall window stacks its controls, so it needs more rock under the pools.
  bottom = -5 - (height - least_height).powi(3) * 0.00044
  Camera2d { top_left: vec2(left, bottom + height), size: vec2(height * aspect, -height) }
}

// A place in the window runs from (0, 0) at its top left to (1, 1).
pub fn to_world(shown: Camera2d, place: Vec2) -> Vec2 { shown.top_left + place * shown.size }
pub fn to_window(shown: Camera2d, point: Vec2) -> Vec2 { (point - shown.top_left) / shown.size }
