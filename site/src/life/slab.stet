// The slab of coast as the children find it. Outside the rules, lengths are in cells, x runs up the
// shore from the sea, and y runs up.
import shading { mix, noise, smoothstep, vec2 }
import ../rules/shore { Shore }
import ../rules/water { Amount, cell_size }

pub const width = 112

data Ledge { from: F32, to: F32, rise: F32 }
data Hollow { center: F32, radius: F32, depth: F32 }

const ledges = [
  Ledge { from: 6, to: 22, rise: 13.5 },
  Ledge { from: 34, to: 45, rise: 3 },
  Ledge { from: 58, to: 66, rise: 2 },
  Ledge { from: 74, to: 80, rise: 1.2 },
  Ledge { from: 99, to: 109, rise: 8 },
]

const hollows = [
  Hollow { center: 31.5, radius: 9.5, depth: 8.5 },
  Hollow { center: 53.5, radius: 9, depth: 5.5 },
  Hollow { center: 88, radius: 9, depth: 2.3 },
]

pub fn to_cells(drops: Int) -> F32 { F32(drops) / F32(cell_size) }

pub fn to_drops(cells: F32) -> Amount {
  (cells * F32(cell_size)).to_int_clamped(0, 1000 * cell_size)
}

pub fn column_at(x: F32) -> Int { x.to_int_clamped(0, width - 1) }
pub fn middle_of(column: Int) -> F32 { F32(column) + 0.5 }

// The height of the uncut rock. It stays as the back wall of each hollow, and boulders stand on it.
pub fn rim(x: F32) -> F32 {
  var height = 2.5 + x * 0.035 + noise(vec2(x * 0.3, 0.5)) * 0.45
  for ledge in ledges { height += ledge.rise * smoothstep(ledge.from, ledge.to, x) }
  height
}

fn first_floor(x: F32) -> F32 {
  var height = rim(x)
  for hollow in hollows {
    bowl = smoothstep(hollow.radius, hollow.radius * 0.3, (x - hollow.center).abs())
    height -= hollow.depth * bowl * (0.85 + noise(vec2(x * 0.22, 7.5)) * 0.25)
  }

  height
}

// The slab as a falling tide leaves it, with each hollow full to its lip.
pub fn shore_at_tide(tide: F32) -> Shore {
  Shore(List.filled_by(width, column => to_drops(first_floor(middle_of(column)))), to_drops(tide))
}

// The height of the floor at any x, on a line between the middles of the columns.
pub fn ground(coast: Shore, x: F32) -> F32 {
  (left, right) = (column_at(x - 0.5), column_at(x + 0.5))
  mix(
    to_cells(coast.columns[left].floor),
    to_cells(coast.columns[right].floor),
    x - middle_of(left),
  )
}

pub fn slope(coast: Shore, x: F32) -> F32 { (ground(coast, x + 1) - ground(coast, x - 1)) / 2 }

// The columns that are cut more than a cell below the rim.
pub fn hollow_columns(coast: Shore) -> List<Int> {
  List
    .filled_by(width, column => column)
    .filter(column => rim(middle_of(column)) - to_cells(coast.columns[column].floor) > 1)
}
