// The outline of the rock and the water, in the form that shaders read.
import gpu
import graphics { Grid }
import shading { saturate, smoothstep, vec2 }
import ../life/slab { to_cells }
import ../rules/shore { Shore }

// `crust` is how much dry salt shows, and `foam` is how fast the water runs. Both go from 0 to 1.
pub data Outline { floor: F32 = 0, level: F32 = 0, rim: F32 = 0, crust: F32 = 0, foam: F32 = 0 }
pub Outline is vector

pub fn outlines(coast: Shore) -> Grid<Outline> {
  var grid = Grid.filled(slab.width, 1, Outline {})
  grid.cells = gpu.Buffer.of(List.filled_by(slab.width, column => outline_of(coast, column)))
  grid
}

pub fn outline_at(grid: Grid<Outline>, x: F32) -> Outline {
  grid.sample(vec2(x / F32(slab.width), 0.5), (a, b, t) => a + (b - a) * t)
}

fn outline_of(coast: Shore, column: Int) -> Outline {
  stack = coast.columns[column]
  Outline {
    floor: to_cells(stack.floor),
    level: surface(coast, column),
    rim: slab.rim(slab.middle_of(column)),
    crust: smoothstep(0.1, 2, to_cells(stack.cells[0].salt - stack.cells[0].volume * 110)),
    foam: saturate(to_cells(coast.currents[column].abs()) * 14),
  }
}

// A dry column borrows the level of the water beside it, so that a pool meets its wall lying flat.
fn surface(coast: Shore, column: Int) -> F32 {
  stack = coast.columns[column]
  if to_cells(stack.depth) > 0.02 { return to_cells(stack.level()) }
  beside = coast.columns[max(column - 1, 0)..min(column + 2, slab.width)]
  wet_levels = beside.filter_map(other => if other.depth > 0 { some(other.level()) } else { none })
  min(to_cells(wet_levels.max() else stack.floor), to_cells(stack.floor) - 0.1)
}
