// Rain, steam, bubbles and flying chips. They have no state, since the time alone says where each
// is.
import shading { Quad, Rgba, Vec2, abs, fract, gray, random, rgb, sin, smoothstep, vec2 }
import ../life/slab { to_cells }
import ../life/world { World }
import ./light { Light }
import ./shapes

// A dot that's smeared along `trail`.
pub data Speck {
  at: Vec2,
  trail: Vec2 = vec2(0, 0.01),
  radius: F32,
  color: Rgba,
  is_hollow: Bool = false,
  blur: F32 = 0,
}

// `chisels` are the places where the rock is being chipped.
pub fn gather(seen: World, now: F32, chisels: [Vec2]) -> List<Speck> {
  rain(seen, now)
    + steam(seen, now)
    + bubbles(seen, now)
    + chisels.flat_map(at => chips(seen, now, at))
}

// Runs from 0 to 1 over and over, and each seed is out of step with the others.
fn age(now: F32, seed: Int, seconds: F32) -> F32 { fract(now / seconds + random(seed)) }

fn rain(seen: World, now: F32) -> List<Speck> {
  drops = List.filled_by((seen.sky.rain() * 800).to_int_clamped(0, 800), seed => {
    height = 90 * (1 - age(now, seed, 1.5 + random(seed + 2000) * 0.7))
    Speck {
      at: vec2(random(seed + 1000) * 170 - 35 + height * 0.14, height),
      trail: vec2(0.25, 1.8),
      radius: 0.04,
      color: rgb(0.8, 0.9, 1).with_alpha(0.55),
    }
  })

  drops.filter(drop => drop.at.y > to_cells(seen.coast.columns[slab.column_at(drop.at.x)].level()))
}

// Warm water steams.
fn steam(seen: World, now: F32) -> List<Speck> {
  var wisps = List<Speck>()
  for column, stack in seen.coast.columns {
    top = stack.cells[stack.cells.size - 1]
    warmth = smoothstep(24, 36, F32(top.heat) / F32(max(top.volume, 1)))
    if warmth == 0 { continue }
    risen = age(now, column, 3.5)
    wisps.push(Speck {
      at: vec2(
        slab.middle_of(column) + sin(risen * 5 + F32(column)) * risen,
        to_cells(stack.level()) + risen * 6,
      ),
      trail: vec2(0.2, 1),
      radius: 0.2 + risen * 0.5,
      color: gray(1).with_alpha(warmth * risen * (1 - risen) * 1.1),
      blur: 0.5,
    })
  }

  wisps
}

// Weed fizzes with oxygen by day.
fn bubbles(seen: World, now: F32) -> List<Speck> {
  var found = List<Speck>()
  for plant in seen.weeds {
    if not plant.is_wet(seen.coast) { continue }
    stack = seen.coast.columns[plant.column]
    for seed in plant.column * 4..plant.column * 4 + 4 {
      risen = age(now, seed, 3)
      x = slab.middle_of(plant.column) + random(seed + 500) * 2 - 1 + sin(risen * 12) * 0.15
      found.push(Speck {
        at: vec2(x, to_cells(stack.floor) + min(to_cells(stack.depth), 10) * (0.3 + risen * 0.7)),
        radius: 0.08 + risen * 0.16,
        color: gray(1).with_alpha(seen.sky.daylight() * smoothstep(1, 0.8, risen) * 0.9),
        is_hollow: true,
      })
    }
  }

  found
}

fn chips(seen: World, now: F32, chisel: Vec2) -> List<Speck> {
  ground = slab.ground(seen.coast, chisel.x)
  if chisel.y > ground + 2 { return [] }
  List.filled_by(22, seed => {
    flown = age(now, seed, 0.6)
    thrown = vec2(random(seed + 100) * 12 - 6, 8 + random(seed + 200) * 9)
    Speck {
      at: vec2(chisel.x, ground - flown * flown * 11) + thrown * flown,
      trail: shading.direction(flown * 9 + F32(seed)) * 0.25,
      radius: 0.08 + random(seed + 300) * 0.16,
      color: rgb(0.85, 0.62, 0.36).with_alpha(smoothstep(1, 0.7, flown)),
    }
  })
}

pub fn Speck.quad(self) -> Quad { Quad.stroke(@at, @at + @trail, @radius + @blur + 0.2) }

pub fn Speck.color_at(self, point: Vec2, glow: Light) -> Rgba {
  outside = shapes.stroke(point, @at, @at + @trail) - @radius
  edge = glow.pixel * 0.7 + @blur
  cover = smoothstep(edge, -edge, if @is_hollow { abs(outside) - 0.02 } else { outside })
  (@color.rgb() * glow.full().mix(gray(1), 0.4)).with_alpha(@color.a * cover)
}
