// Small shores for tests.
import ./shore { Shore }
import ./water { Amount, cell_size }

// A shore with these floors, in cells, after the sea has covered it and fallen to one cell deep.
pub fn stranded(floors: [Amount]) -> Shore {
  Shore(floors.map(floor => Amount(floor * cell_size)), cell_size)
}

// Keeps the sea at a height, in cells, until the water is still.
pub fn hold_tide(edit coast: Shore, height: Int) {
  for _ in 0..600 {
    _ = coast.wash(List.filled(coast.columns.size, height * cell_size))
    coast.trade()
  }
}
