// The rock: the slab's cut face, the wall behind its hollows, and the boulders on top.
import gpu
import shading {
  Quad, Rgb, Rgba, Vec2, abs, floor, fract, gray, noise, rgb, saturate, sin, smoothstep, step, vec2,
}
import ../life/boulder { Boulder, flatness }
import ../life/weather { high_water }
import ./light { Light }
import ./section { Outline }
import ./shapes { rough }

const salt_white = rgb(1, 0.96, 0.95)

// How much of the sun gets past the boulders to a point.
pub fn sunlit(point: Vec2, boulders: gpu.Buffer<Boulder>, glow: Light) -> F32 {
  var share: F32 = 1
  for rock in boulders.items() { share *= 1 - rock.shade(point, glow.toward_sun) }
  share
}

// ## The back wall

pub fn wall_color(point: Vec2, line: Outline, sun: F32, glow: Light) -> Rgba {
  top = line.rim + 0.9 + rough(vec2(point.x * 0.2, 4.5)) * 2.6
  if point.y > top + 3 or point.y < line.floor - 1 { return shading.transparent }

  stone = shapes.stone_at(point * vec2(0.24, 0.55) + noise(point * 0.6) * 0.3)
  relief = (0.85 + stone.middle.offset.y * 0.4) * (0.62 + 0.38 * smoothstep(0, 0.09, stone.edge))
  bare = rgb(0.36, 0.29, 0.27).mix(rgb(0.56, 0.44, 0.33), stone.middle.luck) * relief
  hollowness = smoothstep(0.3, -0.5, point.y - line.rim)
  lit = with_barnacles(bare, point) * (1 - hollowness * 0.3) * (glow.ambient + glow.direct * sun)
  turf = thrift_color(vec2(point.x, point.y - top), top, glow)
  cover = glow.cover(point.y - top)
  lit.mix(turf.rgb(), turf.a * (1 - cover)).with_alpha(max(cover, turf.a))
}

fn with_barnacles(stone: Rgb, point: Vec2) -> Rgb {
  shell = shapes.dot_near(point * 1.3)
  size = shell.offset.length() / (0.13 + shell.luck * 0.12)
  colony = step(0.6, noise(point * 0.25 + 9)) * step(point.y, high_water - 2)
  stone.mix(rgb(0.85, 0.8, 0.68) * smoothstep(0.05, 0.5, size), smoothstep(1, 0.8, size) * colony)
}

// Sea pinks grow where the tide never comes. The point's y is its height above the rock.
fn thrift_color(point: Vec2, rock_height: F32, glow: Light) -> Rgba {
  vigor = smoothstep(high_water + 1.5, high_water + 4.5, rock_height)
  x = point.x + sin(glow.seconds * 1.6 + point.x * 0.5) * point.y * 0.1
  grass = glow.cover(point.y - noise(vec2(x * 4, 0.5)) * 1.3 * vigor)
  bloom = vec2(fract(x) - 0.5, point.y - (1.1 + noise(vec2(floor(x) * 3.3, 2)) * 1.4) * vigor)
  stalk = glow.cover(max(abs(bloom.x) - 0.03, bloom.y))
  petals = glow.cover(bloom.length() - 0.3)
  color = rgb(0.16, 0.38, 0.08).mix(rgb(1, 0.35, 0.55), petals) * glow.full()
  color.with_alpha(max(max(grass, stalk), petals) * step(0.1, vigor))
}

// ## The cut face

pub fn face_color(point: Vec2, line: Outline, glow: Light) -> Rgba {
  depth = line.floor + 0.1 - point.y + (noise(point * 1.1) - 0.5) * 0.22
  if depth < -0.3 { return shading.transparent }

  weathered = rgb(0.75, 0.56, 0.36)
  skin = with_fossils(strata(point), point, glow)
    .mix(weathered, glow.cover(depth - 0.45 - noise(point * 0.7) * 0.7))
    .mix(rgb(0.1, 0.06, 0.06), glow.cover(depth - 0.14) * 0.8)
    .mix(
      salt_white,
      glow.cover(depth - (0.3 + noise(point * 4) * 0.5) * line.crust) * saturate(line.crust * 4),
    )
  (skin * glow.full().mix(gray(0.8), 0.14)).with_alpha(glow.cover(-depth))
}

// Beds of sandstone, which dip toward the sea and darken with depth.
fn strata(point: Vec2) -> Rgb {
  height = point.y - point.x * 0.09 + rough(point * vec2(0.05, 0.12)) * 3.5
  place = height * 0.36 + noise(vec2(height * 0.3, 0.5)) * 0.9
  bed = rgb(0.56, 0.33, 0.17).mix(rgb(0.3, 0.13, 0.1), fract(floor(place) * 0.382))
  grain = 0.9 + noise(point * vec2(0.7, 5)) * 0.1 + fract(place) * 0.12
  pebble = shapes.dot_near(point * vec2(0.6, 0.9))
  fleck = smoothstep(0.02, -0.02, pebble.offset.length() - (pebble.luck - 0.78))
  (bed * (grain + fleck * 0.35)).mix(rgb(0.035, 0.022, 0.045), smoothstep(26, -9, point.y) * 0.94)
}

fn with_fossils(stone: Rgb, point: Vec2, glow: Light) -> Rgb {
  fossil = shapes.dot_near(point / 11)
  offset = fossil.offset * 11
  if fossil.luck < 0.72 or offset.length() > 2.2 { return stone }

  // An ammonite is a spiral that doubles in size with each turn.
  angle = offset.y.atan2(offset.x + 0.0001)
  turn = shading.log2(offset.length() + 0.01) - angle / 6.2832
  shell = smoothstep(0, 0.2, fract(turn)) * smoothstep(1, 0.85, fract(turn))
    * (0.8 + sin(angle * 20) * 0.2)
  stone.mix(stone * (0.6 + shell * 1.3) + gray(shell * 0.02), glow.cover(turn))
}

// ## Boulders

pub fn boulder_quad(rock: Boulder) -> Quad { Quad.square(rock.at, rock.radius * 1.2) }

pub fn boulder_color(point: Vec2, rock: Boulder, glow: Light) -> Rgba {
  place = (point - rock.at) / vec2(rock.radius, rock.radius * flatness)
  seed = rock.radius * 17
  reach = max(place.length() + (noise(place * 1.6 + seed) - 0.5) * 0.3, -place.y * 1.3)
  facet = shapes.stone_at(place * 1.4 + seed)
  facing = place - facet.middle.offset * 0.55
  sun = saturate(0.5 + facing.dot(glow.toward_sun) * 0.65)
  lichen = smoothstep(0.66, 0.7, rough(place * 3 + seed) + place.y * 0.12)
  stone = (rgb(0.4, 0.42, 0.48) * (0.85 + facet.middle.luck * 0.25)).mix(
    rgb(0.85, 0.55, 0.1),
    lichen * 0.85,
  )
  edge = (reach - 1) * rock.radius * flatness
  lit = stone * (glow.ambient * (0.6 + sun * 0.6) + glow.direct * sun)
  (lit * (0.4 + 0.6 * glow.cover(edge + 0.12))).with_alpha(glow.cover(edge))
}
