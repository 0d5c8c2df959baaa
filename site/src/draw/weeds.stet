// Each plant is a fan of wavy blades, which stand up in the water and slump without it.
import shading { Quad, Rgba, Vec2, abs, clamp, gray, rgb, saturate, sin, smoothstep, vec2 }
import ../life/slab
import ../life/weed { Weed }
import ../rules/shore { Shore }
import ./light { Light }

// `spread` is how far the outer blades lean, and `sway` how far the water moves them.
pub data Tuft { root: Vec2, height: F32, spread: F32, sway: F32 }

pub fn Tuft.new(plant: Weed, coast: Shore) -> Tuft {
  stack = coast.columns[plant.column]
  depth = slab.to_cells(stack.depth)
  height = clamp(depth + 0.2, 1.1, plant.height)
  Tuft {
    root: vec2(slab.middle_of(plant.column), slab.to_cells(stack.floor) - 0.2),
    height,
    spread: plant.height * 0.25 + (plant.height - height) * 0.25,
    sway: min(depth * 0.11, 0.9),
  }
}

pub fn Tuft.quad(self) -> Quad { Quad.square(@root + vec2(0, 2.6), 3.4) }

pub fn Tuft.color_at(self, point: Vec2, glow: Light) -> Rgba {
  along = (point.y - @root.y) / @height
  var color = rgb(0.01, 0.06, 0.01).with_alpha(0)
  for index in 0..5 {
    lean = F32(index * 2 % 5) / 2 - 1
    grown = along / (1 - abs(lean) * 0.25)
    middle = @root.x
      + lean * @spread * grown
      + sin(glow.seconds * 1.5 - @root.x * 0.3 - grown * 2.5 + lean) * @sway * grown
    width =
      saturate(grown * (1 - grown)).sqrt() * (0.72 + sin(grown * @height * 5 + lean * 7) * 0.12)
    edge = abs(point.x - middle) - width + glow.pixel * (1 - saturate(width * 9))
    leaf =
      rgb(0.02, 0.16, 0.03).mix(rgb(0.2, 0.48, 0.03), saturate(grown) * (0.4 + F32(index) * 0.15))
    cover = glow.cover(edge)
    color = color.rgb()
      .mix(leaf * (0.4 + 0.6 * smoothstep(0, -0.16, edge)), cover)
      .with_alpha(max(color.a, cover))
  }

  (color.rgb() * glow.full().mix(gray(1), 0.25)).with_alpha(color.a * 0.92)
}
