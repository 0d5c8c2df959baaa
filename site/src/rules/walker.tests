import ./sample

const bounds = Limits { least_salt: 30, most_salt: 40, most_degrees: 25, least_oxygen: 50 }

// The sea is column 0, and the pools are columns 2 to 4, and 6 and 7.
fn two_pools() -> Shore { sample.stranded([0, 5, 2, 2, 2, 7, 5, 5, 8]) }

fn scald(edit coast: Shore, x: Int, from_row: Int = 0) {
  for row in from_row..9 { coast.change(x, :warm(row, 40, cell_size)) }
}

fn walk(coast: Shore, from: Int, wish: Spot) -> Walker {
  var crab = Walker(bounds, from * cell_size)
  for _ in 0..40 { crab.step(coast, wish, cell_size / 4) }
  crab
}

test "a crab follows a wish within its pool, but not into the next" {
  expect walk(two_pools(), 2, Spot { column: 4, row: 3 }).column() == 4
  expect walk(two_pools(), 2, Spot { column: 6, row: 5 }).column() == 2
}

test "a crab stays for one last cell, and leaves when that goes" {
  var coast = two_pools()
  scald(edit coast, 2, from_row: 3)
  for x in 3..5 { scald(edit coast, x) }
  next_pool = Spot { column: 6, row: 5 }
  var crab = walk(coast, 4, next_pool)
  expect crab.goal == Spot { column: 2, row: 2 } and crab.column() == 2 and not crab.is_leaving

  scald(edit coast, 2)
  crab.step(coast, next_pool, 1)
  expect crab.is_leaving and crab.goal == next_pool
}

test "a crab walks a stride at a time to the middle of its cell, and stops there" {
  var crab = Walker(bounds, 250_000), places = List<Int>()
  for _ in 0..4 {
    crab.step(two_pools(), Spot { column: 4, row: 3 }, 80_000)
    places.push(crab.x)
  }

  expect places == [330_000, 410_000, 450_000, 450_000]
}

test "a crab on bare rock walks to the nearest pool" {
  crab = walk(two_pools(), 8, Spot { column: 8, row: 8 })
  expect crab.column() == 7 and not crab.is_leaving
}

test "a crab with nowhere to go waits where it is" {
  crab = walk(Shore([0, 0, 0], 0), 1, Spot { column: -5, row: 0 })
  expect crab.column() == 1 and crab.is_leaving
}
