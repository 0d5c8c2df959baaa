import ../rules/sample
import ../rules/water { Amount }

// The oxygen on the floor at each end of a long pool, after half a minute with weed at the first.
fn oxygen_at_ends(daylight: F32) -> (Int, Int) {
  var coast = sample.stranded([Amount(0), 6] + List.filled(16, Amount(2)))
  var plants = [2, 3].map(column => Weed { column, height: 4 })
  for _ in 0..1800 {
    for edit plant in plants { plant.step(edit coast, daylight) }
    coast.trade()
  }

  (near, far) = (coast.columns[2].cells[0], coast.columns[17].cells[0])
  (near.oxygen / near.volume, far.oxygen / far.volume)
}

test "a weedy corner is rich in oxygen by day" { expect oxygen_at_ends(1).0 > 115 }

test "a weedy corner grows stale at night, and the far end doesn't" {
  (near, far) = oxygen_at_ends(0)
  expect near < 45 and far > 90
}

test "weed grows in a pool, and withers to a stub on dry rock" {
  var coast = sample.stranded([0, 6, 2, 9])
  var wet = Weed { column: 2 }, dry = Weed { column: 3, height: full_height }
  for _ in 0..4000 {
    wet.step(edit coast, 1)
    dry.step(edit coast, 1)
  }

  expect (wet.height, dry.height) == (full_height, stub_height)
}
