// All that's behind the slab: the sky, a headland with a lighthouse, and the open sea.
import shading {
  Rgb, Vec2, abs, cos, exp, fract, gray, noise, rgb, saturate, sin, smoothstep, step, vec2,
}
import ./light { Light }
import ./shapes { rough }

const horizon: F32 = 35
const lamp = vec2(17, 43.4)
const moonlight = rgb(0.85, 0.9, 1)

pub fn color_at(point: Vec2, glow: Light) -> Rgb {
  if point.y < horizon { return open_sea(point, glow) }
  sky = with_gulls(with_clouds(clear_sky(point, glow), point, glow), point, glow)
  with_headland(with_lighthouse(sky, point, glow), point, glow)
}

fn sun_place(glow: Light) -> Vec2 { vec2(58 + glow.sun.x * 27, horizon + glow.sun.y * 13) }
fn moon_place(glow: Light) -> Vec2 { vec2(58 - glow.sun.x * 24, horizon - glow.sun.y * 22) }
fn sun_color(glow: Light) -> Rgb { rgb(1, 0.9, 0.55).mix(rgb(1, 0.5, 0.16), glow.dusk) }

fn clear_sky(point: Vec2, glow: Light) -> Rgb {
  air = glow.zenith.mix(glow.haze, exp((horizon - point.y) * 0.13))
  from_sun = (point - sun_place(glow)).length()
  sun = sun_color(glow) * (glow.cover(from_sun - 2.1) * 1.5 + exp(-from_sun * 0.3) * 0.8)
    * smoothstep(-0.4, -0.1, glow.sun.y)

  from_moon = point - moon_place(glow)
  crescent = max(from_moon.length() - 1.8, 1.6 - (from_moon - vec2(0.85, 0.45)).length())
  moon = glow.cover(crescent) + exp(-from_moon.length() * 0.35) * 0.1
  star = shapes.dot_near(point * 0.4)
  twinkle = 0.7 + 0.3 * sin(glow.seconds * 2 + star.luck * 90)
  stars = smoothstep(0.07, 0.01, star.offset.length()) * star.luck.powi(4) * twinkle
  air + (sun + moonlight * (moon + stars) * (1 - glow.day).powi(2)) * (1 - glow.cloud)
}

fn with_clouds(sky: Rgb, point: Vec2, glow: Light) -> Rgb {
  place = vec2(point.x * 0.05 - glow.seconds * 0.018, point.y * 0.17)
  thickness = rough(place)
  cover = smoothstep(0.57, 0.66 + glow.cloud * 0.2, thickness + glow.cloud * 0.36)
  lit_side = saturate(0.6 + (thickness - rough(place + vec2(0, 0.16))) * 4)
  bright = glow.haze * 0.75 + glow.direct * 0.7
  color = glow.zenith
    .mix(glow.haze, 0.5 - glow.cloud * 0.6)
    .mix(bright, lit_side * (1 - glow.cloud * 0.5))
  sky.mix(color, cover * smoothstep(horizon, horizon + 7, point.y) * 0.9)
}

fn with_gulls(sky: Rgb, point: Vec2, glow: Light) -> Rgb {
  gull = shapes.dot_near(vec2(point.x + glow.seconds * 1.6, point.y - 40) / 7)
  if gull.luck < 0.8 or not (40 < point.y < 54) { return sky }
  (out, up) = (abs(gull.offset.x) * 7, gull.offset.y * 7)
  wing = sin(out * 3.2) * 0.22 + out * sin(glow.seconds * 4 + gull.luck * 200) * 0.3
  body = glow.cover(abs(up - wing) - 0.08 * (1 - out)) * step(out, 0.9)
  sky.mix(rgb(0.1, 0.13, 0.2), body * glow.day * (1 - glow.cloud))
}

fn with_lighthouse(sky: Rgb, point: Vec2, glow: Light) -> Rgb {
  (x, y) = (point.x - lamp.x, point.y - lamp.y)
  night = 1 - glow.day * (1 - glow.cloud * 0.5)
  (red, warm) = (rgb(0.7, 0.07, 0.05), rgb(1, 0.8, 0.4))
  tower = max(abs(x) - 0.5 + y * 0.06, y + 0.4)
  roof = min(max(abs(x) + y - 1.15, 0.4 - y), max(abs(x) - 0.85, abs(y + 0.5) - 0.1))
  stripes = gray(0.9).mix(red, step(fract(y * 0.45), 0.4)) * (0.85 - x * 0.25)
  paint = (stripes.mix(red * 0.4, glow.cover(roof)) * glow.full()).mix(glow.haze, 0.15)
  glass = sky.mix(warm * (0.7 + night), glow.cover(max(abs(x), abs(y)) - 0.42))

  reach = x * cos(glow.seconds * 0.7)
  beam = smoothstep(0.3 + abs(x) * 0.08, 0, abs(y)) * saturate(reach / (abs(x) + 1))
    * exp(-abs(x) * 0.06)
  glass.mix(paint, glow.cover(min(tower, roof)))
    + warm * (beam * 0.3 + exp(-vec2(x, y).length() * 1.2) * 0.6) * night
}

fn with_headland(sky: Rgb, point: Vec2, glow: Light) -> Rgb {
  height = point.y - horizon
  if height > 6 { return sky }
  bumps = rough(vec2(point.x * 0.16, 2.5))
  hills = smoothstep(72, 112, point.x) * (2.5 + bumps * 3.5)
  cliff = smoothstep(24, 20, point.x + bumps * 2 - 1) * (3 + bumps * 1.5)
    + smoothstep(1.1, 0.4, abs(point.x - 26.5)) * 1.8
  stone = rgb(0.26, 0.22, 0.22) * (0.55 + rough(point * vec2(0.9, 0.25)))
  turfed = stone.mix(rgb(0.12, 0.3, 0.09), glow.cover(1.6 + noise(point * 0.7) * 1.4 - height))
  sky
    .mix(glow.haze.mix(glow.zenith, 0.4) * 0.8, glow.cover(height - hills + 0.1))
    .mix(
      (turfed * glow.full()).mix(glow.haze, 0.2 + glow.rain * 0.3),
      glow.cover(height - cliff + 0.1),
    )
}

// The sea's surface, from the horizon down to the tide's height at the slab.
fn open_sea(point: Vec2, glow: Light) -> Rgb {
  below = horizon - point.y
  place = vec2((point.x - 56) / (2.2 + below * 0.16), shading.ln(below + 1.5) * 15)
  ripple = noise(place + vec2(glow.seconds * 0.25, -glow.seconds * 0.5)) * 0.6
    + noise(place * 1.9 - vec2(glow.seconds * 0.5, 0)) * 0.4
  deep = rgb(0.03, 0.25, 0.46) * glow.full() * (0.35 + 0.65 * glow.day)
  sea = deep.mix(glow.haze, 0.07 + exp(-below * 0.16) * 0.3 + smoothstep(0.58, 0.68, ripple) * 0.12)
  sparkle = smoothstep(0.56, 0.72, ripple) * (1 - glow.cloud) * exp(-below * 0.07)
  sun_path = exp(-((point.x - sun_place(glow).x) / (3 + below * 0.5)).powi(2))
    * smoothstep(-0.15, 0, glow.sun.y)
  moon_path = exp(-((point.x - moon_place(glow).x) / (2 + below * 0.4)).powi(2))
    * smoothstep(0, -0.15, glow.sun.y)
  surface = sea + (sun_color(glow) * sun_path * 0.8 + moonlight * moon_path * 0.4) * sparkle

  // The ripples stop at the waterline, or they would show through the water in front.
  surface.mix(deep, smoothstep(-0.3, -1.2, point.y - glow.tide))
}
