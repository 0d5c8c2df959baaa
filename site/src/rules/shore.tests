import ./sample

fn depths(coast: Shore) -> List<Int> {
  coast.columns.map(one => (one.depth + cell_size / 2) / cell_size)
}

fn after_a_tide(floors: [Amount]) -> Shore {
  var coast = sample.stranded(floors)
  sample.hold_tide(edit coast, 9)
  sample.hold_tide(edit coast, 1)
  coast
}

test "the ebb leaves each hollow full to its lip" {
  coast = after_a_tide([0, 4, 2, 1, 6, 4, 4, 8])
  expect depths(coast) == [1, 0, 2, 3, 0, 2, 2, 0]
  expect coast.sea() == Pool { from: 0, to: 1 }
  expect coast.pool_at(3) == Pool { from: 2, to: 4 }
  expect coast.pool_at(4) == Pool { from: 4, to: 5 }
}

test "a sea that's far below a hollow's lip doesn't draw it down past the lip" {
  var coast = Shore([0, 8 * cell_size, 7 * cell_size, 9 * cell_size], 830_000)
  expect coast.sea().has(2)
  sample.hold_tide(edit coast, 1)
  expect coast.columns[2].level() >= 8 * cell_size
}

test "a hollow needs a wall on each side, and a ledge or a slight dip isn't one" {
  floors =
    [0, 50, 20, 20, 60, 58, 60, 70, 70, 90, 80, 75, 90, 30].map(tenths => Amount(tenths * 10_000))
  coast = Shore(floors, 0)
  expect List.filled_by(14, x => x).filter(x => coast.is_hollow(x)) == [2, 3, 11, 13]
}

test "the flood doesn't reach a hollow until it tops the lip" {
  var coast = Shore([0, 4 * cell_size, cell_size, 9 * cell_size], 0)
  coast.change(2, :evaporate(9 * cell_size))
  sample.hold_tide(edit coast, 3)
  expect depths(coast) == [3, 0, 0, 0]
  sample.hold_tide(edit coast, 5)
  expect depths(coast) == [5, 1, 4, 0]
}

test "a pool knows nothing of its neighbor until the wall is chipped away" {
  var calm = sample.stranded([0, 6, 2, 2, 8, 2, 2, 9]), upset = copy calm
  for x in 5..7 { upset.change(x, :evaporate(2 * cell_size)) }
  sample.hold_tide(edit calm, 1)
  sample.hold_tide(edit upset, 1)
  expect upset.columns[..4] == calm.columns[..4]

  upset.change(4, :reshape(2 * cell_size))
  sample.hold_tide(edit upset, 1)
  bottom = upset.columns[2].cells[0]
  expect bottom.salt / bottom.volume >= 36
}

test "salt doesn't climb over a wall through the rain that's lying on it" {
  // Brine and fresh water lie just under the top of the wall between them.
  var coast = Shore([0, 2 * cell_size, 590_000, 4 * cell_size, 9 * cell_size], 0)
  coast.change(0, :reshape(9 * cell_size))
  coast.change(1, :rain(330_000))
  coast.change(3, :evaporate(60_000))
  brine = coast.columns[3].salt()
  for _ in 0..100 {
    coast.change(2, :rain(120))
    coast.trade()
  }

  expect coast.columns[2].depth > 0 and coast.columns[1].level() > 530_000
  expect coast.columns.map(one => one.salt()) == [0, 0, 0, brine, 0]
}

test "two pools that lie level don't mix through a film on the wall between them" {
  // Brine and fresh water both stand a tenth of a cell over the wall.
  var coast = Shore([0, 2 * cell_size, 590_000, 4 * cell_size, 9 * cell_size], 0)
  coast.change(0, :reshape(9 * cell_size))
  for (x, drops) in [(1, 400_000), (2, 10_000), (3, 10_000)] { coast.change(x, :rain(drops)) }
  expect coast.pool_at(1) != coast.pool_at(3)
  before = copy coast.columns
  for _ in 0..600 { coast.trade() }
  expect coast.columns.map(one => one.salt()) == before.map(one => one.salt())
  expect coast.columns == before
}

test "the returning sea rinses out a salt crust" {
  var coast = sample.stranded([0, 3, 2, 4])
  coast.change(2, :evaporate(9 * cell_size))
  expect coast.columns[2].depth == 0 and coast.columns[2].salt() > 0
  sample.hold_tide(edit coast, 5)
  expect coast.columns[2].cells[0].salt / cell_size == 35
}

test "on any shore, still water lies level in each pool" (heights: List<u8>) {
  floors = [Amount(0)] + heights[..min(heights.size, 8)].map(height => Amount(Int(height) % 8))
  coast = after_a_tide(floors)
  for x in 0..floors.size - 1 {
    drop = coast.columns[x].level() - coast.columns[x + 1].level()
    expect not coast.is_linked(x) or drop.abs() < cell_size / 50
  }
}
