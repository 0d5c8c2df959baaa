// The water, seen from the side as if through the glass of a tank.
import shading { Rgba, Vec2, abs, exp, gray, mix, noise, rgb, smoothstep, vec2 }
import ./light { Light }
import ./section { Outline }
import ./shapes

const shallows = rgb(0.008, 0.25, 0.5)
const deeps = rgb(0.004, 0.045, 0.2)

pub fn color_at(point: Vec2, line: Outline, dye: Rgba, sun: F32, glow: Light) -> Rgba {
  depth = line.level + ripple(point.x, line, glow) - point.y
  if depth < -0.2 or point.y < line.floor - 0.5 { return shading.transparent }

  // The dye glows a little, so that it can be read at night.
  lit = glow.ambient + glow.direct * sun
  sea = deeps.mix(shallows, exp(-depth * 0.15)) * (lit + 0.1)
  dyed = dye.rgb() * (0.2 + (1 - glow.day) * 0.22 + glow.cloud * 0.2 + lit.g * 0.7)
    * (0.65 + 0.35 * exp(-depth * 0.3))
  body = sea.mix(dyed, dye.a) * (1 + sunbeams(point, depth, glow) * sun * glow.sunshine)
    + plankton(point, glow) * (1 - dye.a)

  froth = line.foam * noise(vec2(point.x * 2.5 + glow.seconds * 3, glow.seconds * 4)) * 0.7
  skin = glow.cover(depth - 0.16 - froth) * 0.8
  opacity = mix(mix(0.93, 0.68, exp(-depth * 0.12)), 0.78, dye.a)
  body.mix(glow.full().mix(gray(1), 0.25), skin).with_alpha(max(opacity, skin) * glow.cover(-depth))
}

fn ripple(x: F32, line: Outline, glow: Light) -> F32 {
  breeze = (noise(vec2(x * 0.7 - glow.seconds, glow.seconds)) - 0.5) * 0.12
  patter = (noise(vec2(x * 2.2, glow.seconds * 9)) - 0.5) * 0.3 * glow.rain
  (breeze + patter) * smoothstep(0, 1, line.level - line.floor)
}

// Shafts of sunlight, and the net of bright lines that the ripples focus.
fn sunbeams(point: Vec2, depth: F32, glow: Light) -> F32 {
  shaft = noise(vec2(point.cross(glow.toward_sun) * 0.45, glow.seconds * 0.5)).powi(3)
  drift = vec2(glow.seconds * 0.3, glow.seconds * 0.2)
  net = smoothstep(0.09, 0, abs(noise(point * 0.6 + drift) - noise(point * 0.7 - drift + 5)))
  shaft * 0.8 * exp(-depth * 0.06) + net * 0.4 * exp(-depth * 0.22)
}

// Specks that drift in the open sea, and sparkle at night.
fn plankton(point: Vec2, glow: Light) -> shading.Rgb {
  speck = shapes.dot_near(
    (point + vec2(shading.sin(glow.seconds * 0.8 + point.y * 0.2), -glow.tide * 0.4)) * 0.5
  )
  flash = (0.5 + 0.5 * shading.sin(glow.seconds * 1.5 + speck.luck * 300)).powi(4)
  rgb(0.2, 0.9, 1)
    * (smoothstep(0.09, 0.01, speck.offset.length()) * flash * speck.luck * (1 - glow.day * 0.8))
}
