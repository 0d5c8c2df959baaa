import ./sample
import ./water { cell_size }

const picky = Limits { least_salt: 30, most_salt: 43, most_degrees: 26, least_oxygen: 45 }
const basin = Pool { from: 2, to: 5 }

// The basin has one cell in each of its end columns, and three in its middle one.
fn full_basin() -> Shore { sample.stranded([0, 6, 5, 3, 5, 6]) }

fn spoil(edit coast: Shore, x: Int, reason: Reason) {
  depth = coast.columns[x].depth
  if reason == :briny or reason == :fresh { coast.change(x, :evaporate(depth / 2)) }
  if reason == :fresh { coast.change(x, :rain(depth * 2)) }
  for _ in 0..200 { coast.change(x, :layer) }
  for row in 0..9 {
    if reason == :hot { coast.change(x, :warm(row, 27, cell_size)) }
    if reason == :stale { coast.change(x, :aerate(row, 44, cell_size)) }
  }
}

test "the reason is the limit that the most water breaks, and not the most columns" {
  (deep, shallow) = each((Reason.hot, Reason.stale), (:stale, :hot), (:fresh, :hot))
  var coast = full_basin()
  spoil(edit coast, 3, deep)
  for x in [2, 4] { spoil(edit coast, x, shallow) }
  expect why_lost(coast, basin, picky) == deep
}

test "a sliver counts for its volume, and not as a whole cell" {
  var coast = full_basin()
  coast.change(3, :evaporate(cell_size * 9 / 10))
  for x in [2, 4] { spoil(edit coast, x, :stale) }
  for row in [4, 5] { coast.change(3, :warm(row, 27, cell_size)) }
  expect why_lost(coast, basin, picky) == :stale
}

test "a cell that breaks two limits counts for both, and a tie goes to the earlier" {
  (first, second) = each((Reason.hot, Reason.briny), (:briny, :stale), (:hot, :stale))
  var coast = full_basin()
  spoil(edit coast, 2, second)
  spoil(edit coast, 2, first)
  expect why_lost(coast, basin, picky) == first
  spoil(edit coast, 4, second)
  expect why_lost(coast, basin, picky) == second
}

test "a pool is gone once no hollow has a quarter of a cell, whether it dried or was filled" {
  var coast = full_basin()
  for x in 2..5 {
    coast.change(x, :evaporate(coast.columns[x].depth - shore.least_depth))
  }

  expect why_lost(coast, basin, picky) == :briny
  for x in 2..5 { coast.change(x, :evaporate(1)) }
  expect why_lost(coast, basin, picky) == :gone

  var filled = full_basin()
  for x in 2..5 { filled.change(x, :reshape(6 * cell_size)) }
  expect why_lost(filled, basin, picky) == :gone
}
