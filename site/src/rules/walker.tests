import ./sample

const bounds = Limits { least_salt: 30, most_salt: 40, most_degrees: 25, least_oxygen: 50 }

// The sea is column 0, and the pools are columns 2 to 4, and 6 and 7.
fn two_pools() -> Shore { sample.stranded([0, 5, 2, 2, 2, 7, 5, 5, 8]) }

fn scald(edit coast: Shore, x: Int, from_row: Int = 0) {
  for row in from_row..9 { coast.change(x, :warm(row, 40, cell_size)) }
}

fn walk(coast: Shore, from: Int, wish: Spot) -> Walker {
  var crab = Walker(bounds, from * cell_size)
  for _ in 0..40 { _ = crab.step(coast, wish, cell_size / 4) }
  crab
}

test "a crab follows a wish within its pool, but not into the next" {
  expect walk(two_pools(), 2, Spot { column: 4, row: 3 }).column() == 4
  expect walk(two_pools(), 2, Spot { column: 6, row: 5 }).column() == 2
}

test "a crab stays for one last cell, and leaves when that goes" {
  var coast = two_pools()
  scald(edit coast, 2, from_row: 3)
  for x in 3..5 { scald(edit coast, x) }
  next_pool = Spot { column: 6, row: 5 }
  var crab = walk(coast, 4, next_pool)
  expect crab.goal == Spot { column: 2, row: 2 } and crab.column() == 2 and not crab.is_leaving

  scald(edit coast, 2)
  _ = crab.step(coast, next_pool, 1)
  expect crab.is_leaving and crab.goal == next_pool
}

test "a crab walks a stride at a time to the middle of its cell, and stops there" {
  var crab = Walker(bounds, 250_000), places = List<Int>()
  for _ in 0..4 {
    _ = crab.step(two_pools(), Spot { column: 4, row: 3 }, 80_000)
    places.push(crab.x)
  }

  expect places == [330_000, 410_000, 450_000, 450_000]
}

test "a crab on bare rock walks to the nearest pool" {
  crab = walk(two_pools(), 8, Spot { column: 8, row: 8 })
  expect crab.column() == 7 and not crab.is_leaving
}

test "a crab that's left dry at the edge of its pool goes back in, though another is nearer" {
  var coast = sample.stranded([0, 9, 2, 2, 2, 7, 9, 7, 9])
  var crab = walk(coast, 5, Spot { column: 5, row: 7 })
  for x in 2..6 { coast.change(x, :evaporate(2 * cell_size)) }
  for x in 3..5 { scald(edit coast, x) }
  for _ in 0..40 { _ = crab.step(coast, crab.goal, cell_size / 4) }
  expect crab.column() == 2
}

test "a crab with nowhere to go waits where it is" {
  crab = walk(Shore([0, 0, 0], 0), 1, Spot { column: -5, row: 0 })
  expect crab.column() == 1 and crab.is_leaving
}

// How many times it's driven out in forty steps.
fn evictions(edit crab: Walker, coast: Shore) -> Int {
  var count = 0
  for _ in 0..40 {
    if crab.step(coast, crab.goal, cell_size / 4) { count += 1 }
  }

  count
}

test "a crab is driven out once when its home fails, and not by the pools that it then crosses" {
  var coast = two_pools()
  var crab = walk(coast, 7, Spot { column: 7, row: 5 })
  expect crab.home == Pool { from: 6, to: 8 } and evictions(edit crab, coast) == 0
  for x in 2..8 { scald(edit coast, x) }
  expect evictions(edit crab, coast) == 1
  expect crab.column() == 0 and crab.home is none
}

test "a crab that the ebb leaves on a ledge isn't driven out" {
  var coast = sample.stranded([0, 3, 3, 3, 3, 9])
  sample.hold_tide(edit coast, 6)
  var crab = walk(coast, 4, Spot { column: 4, row: 3 })
  for _ in 0..600 {
    _ = coast.wash(List.filled(6, cell_size))
    coast.trade()
    expect not crab.step(coast, crab.goal, 1)
  }

  expect crab.is_leaving
}
