// The dye that shows what's in each cell.
import gpu
import graphics { Grid }
import shading { Rgb, Rgba, saturate, smoothstep, srgb }
import ../life/slab
import ../life/survey
import ../life/world { World }
import ../rules/shore
import ../rules/water { Water }

pub const rows = 36

pub table Lens | title: Str | low: Str | high: Str {
  refuges      | "Refuges"  | ""       | ""
  heat         | "Heat"     | "12°C"   | "36°C"
  salt         | "Salt"     | "10‰"    | "60‰"
  oxygen       | "Oxygen"   | "30%"    | "130%"
}

// The legend in style.css has the same colors.
data Ramp { low: Rgb, middle: Rgb, high: Rgb }

fn Ramp.new(low: u32, middle: u32, high: u32) -> Ramp {
  Ramp { low: srgb(low), middle: srgb(middle), high: srgb(high) }
}

fn Ramp.at(self, place: F32) -> Rgb {
  @low.mix(@middle, saturate(place * 2)).mix(@high, saturate(place * 2 - 1))
}

pub const refuge = srgb(0x0ae0c8)
const undyed = srgb(0x2b9bf0).with_alpha(0)
const hot = Ramp(0xffd23f, 0xff9a26, 0xf5541f)
const briny = Ramp(0xffa6d6, 0xff70bd, 0xeb3a9c)
const fresh = Ramp(0x9fd0ff, 0xc8e2ff, 0xf0f6ff)
const stale = Ramp(0xa48cf5, 0x7c55e0, 0x5527b0)
const heat = Ramp(0x2b7bf0, 0xf4f0e6, 0xf03a1a)
const salt = Ramp(0xf0f6ff, 0x2b9bf0, 0xeb3a9c)
const oxygen = Ramp(0x5527b0, 0x2b9bf0, 0xb4ff6b)

fn Lens.color(self, cell: Water) -> Rgb {
  volume = F32(max(cell.volume, 1))
  match self {
    :refuges => trouble_color(cell)
    :heat => heat.at((F32(cell.heat) / volume - 12) / 24)
    :salt => salt.at((F32(cell.salt) / volume - 10) / 50)
    :oxygen => oxygen.at((F32(cell.oxygen) / volume - 30) / 100)
  }
}

// A trouble's color deepens with each species that can't live in the cell.
fn trouble_color(cell: Water) -> Rgb {
  trouble = survey.trouble_in(cell)
  severity = F32(trouble.species_count - 1) / 2
  match trouble.verdict {
    :livable | :dry => refuge
    :hot => hot.at(severity)
    :briny => briny.at(severity)
    :fresh => fresh.at(severity)
    :stale => stale.at(severity)
  }
}

// The dye stays on the GPU, where it fades toward each new reading. Its alpha is its strength.
pub type Dye { pub readonly shown: Grid<Rgba> }

pub fn Dye.new() -> Dye {
  Dye { shown: Grid.filled(slab.width, rows, refuge.with_alpha(0)) }
}

// Where a column's cells are in a list of all the colors.
data Run { first: i32, bottom_row: i32, top_row: i32 }

pub fn Dye.follow(edit self, seen: World, lens: Lens, seconds: F32) {
  var colors = List<Rgba>(), runs = List<Run>()
  sea = seen.coast.sea()
  for x in 0..slab.width {
    source = wettest_near(seen, x)
    stack = seen.coast.columns[source]

    // The open sea is never dyed.
    if sea.has(source) {
      runs.push(Run { first: i32(colors.size), bottom_row: 0, top_row: 0 })
      colors.push(lens.color(stack.cells[0]).with_alpha(0))
      continue
    }

    runs.push(Run {
      first: i32(colors.size),
      bottom_row: i32(stack.bottom_row()),
      top_row: i32(stack.top_row()),
    })

    may_be_refuge = shore.is_pool_deep(stack) and not is_wall(seen, x)
    for cell in stack.cells {
      color = lens.color(cell)
      colors.push(if color == refuge and not may_be_refuge { undyed } else { color.opaque() })
    }
  }

  @fade_toward(gpu.Buffer.of(colors), gpu.Buffer.of(runs), saturate(seconds * 5))
}

fn Dye.fade_toward(edit self, colors: gpu.Buffer<Rgba>, runs: gpu.Buffer<Run>, amount: F32) {
  @shown.update((x, row, edit color) => {
    run = runs.items()[x]
    index =
      Int(run.first) + min(max(row, Int(run.bottom_row)), Int(run.top_row)) - Int(run.bottom_row)
    color = color.mix(colors.items()[index], amount)
  })
}

// A pool's edge is drawn over the dry column beside it, which has to have the pool's color too.
fn wettest_near(seen: World, x: Int) -> Int {
  if shore.is_pool_deep(seen.coast.columns[x]) { return x }
  [x, max(x - 1, 0), min(x + 1, slab.width - 1)].max_by(other => seen.coast.columns[other].depth)
    else x
}

// A column that parts two pools is drawn in the edges of both, and only one may have a refuge.
fn is_wall(seen: World, x: Int) -> Bool {
  around = seen.coast.columns[max(x - 1, 0)..min(x + 2, slab.width)]
  around.map(shore.is_pool_deep) == [true, false, true]
}
