import ../rules/sample
import ../rules/water { Water }

const noon = Exposure { daylight: 1, sunshine: 1 }

// The cells of a pool, from the floor up, after half a minute under this sky.
fn exposed(depth: Amount, sky: Exposure) -> List<Water> {
  var coast = sample.stranded([0, 9, 9 - depth, 9])
  for _ in 0..1800 { sky.apply(edit coast, 2) }
  coast.columns[2].cells
}

fn salinity(cell: Water) -> Int { cell.salt / cell.volume }
fn degrees(cell: Water) -> Int { cell.heat / cell.volume }

test "the sun turns a shallow pool hot and briny, and spares the bottom of a deep one" {
  (shallow, deep) = (exposed(2, noon), exposed(8, noon))
  expect salinity(shallow[0]) > 50 and degrees(shallow[0]) > 30
  expect salinity(deep[0]) < 40 and degrees(deep[0]) < 22
}

test "shade saves a shallow pool" {
  shaded = exposed(2, Exposure { daylight: 1 })
  expect salinity(shaded[0]) < 38 and degrees(shaded[0]) < 19
}

test "a shower lies fresh on top of a salty pool" {
  cells = exposed(6, Exposure { rain: 1 })
  expect salinity(cells[0]) >= 33 and salinity(cells[cells.size - 1]) < 14
}
