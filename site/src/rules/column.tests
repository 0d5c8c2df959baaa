fn filled(floor: Amount, contents: Water) -> Column {
  var column = Column(floor)
  column.pour(contents)
  column
}

fn salinities(column: Column) -> List<Int> { column.cells.map(cell => cell.salt / cell.volume) }

test "water stacks up in rows, from a floor that cuts the lowest cell short" {
  column = filled(270_000, water.seawater(150_000))
  expect column.cells.map(cell => cell.volume) == [30_000, 100_000, 20_000]
  expect (column.bottom_row(), column.top_row(), column.level()) == (2, 4, 420_000)
  expect column.cell_at(1) is none and column.cell_at(5) is none
}

test "a drying column turns to brine, and then to a crust that rain dissolves" {
  var column = filled(0, water.seawater(80_000))
  column.evaporate(40_000)
  expect salinities(column) == [70]
  column.evaporate(cell_size)
  expect column.cells == [Water { salt: 80_000 * 35 }]
  column.pour(water.rainwater(80_000))
  expect salinities(column) == [35]
}

test "rain floats on seawater, and brine sinks through it" {
  var rained_on = filled(0, water.seawater(3 * cell_size)), salted = copy rained_on
  rained_on.pour(water.rainwater(cell_size))
  salted.pour(Water(cell_size, salinity: 73))
  for _ in 0..240 {
    rained_on.layer()
    salted.layer()
  }

  expect salinities(rained_on) == [34, 33, 27, 8]
  expect salinities(salted) == [44, 44, 44, 44]
}

test "neighbors trade only in the rows that they share" {
  var deep = filled(0, water.seawater(2 * cell_size))
  var ledge = filled(cell_size, water.rainwater(2 * cell_size))
  mingle(edit deep, edit ledge, cell_size / 5)
  expect salinities(deep) == [35, 28]
  expect salinities(ledge) == [7, 0]
}

test "a rising sea brings its own salt, and a falling one takes the column's" {
  var risen = filled(0, Water(50_000, salinity: 60)), fallen = copy risen

  // The 50,000 new drops make it 47.5 parts per thousand, and then 1,000 are swapped.
  flood = risen.wash(50_000, 1000)
  expect (flood.drops_in, flood.water_out.volume, flood.water_out.salt) == (51_000, 1000, 47_500)
  expect risen.salt() == 50_000 * 60 + 51_000 * 35 - 47_500

  ebb = fallen.wash(-10_000, 1000)
  expect ebb == Traffic { drops_in: 1000, water_out: Water(11_000, salinity: 60) }
  expect fallen.salt() == 39_000 * 60 + 1000 * 35
}

type Change = pour(u16) | skim(u16) | evaporate(u16) | reshape(u16)

test "every cell but the top one is always exactly full" (changes: List<Change>) {
  var column = Column(0)
  for change in changes {
    match change {
      :pour(size) => column.pour(water.seawater(Int(size) * 10))
      :skim(size) => _ = column.skim(Int(size) * 5)
      :evaporate(size) => column.evaporate(Int(size) * 5)
      :reshape(size) => column.reshape(Int(size) * 10)
    }

    for index, cell in column.cells {
      room = capacity(column.floor, index)
      expect cell.volume == room or (index == column.cells.size - 1 and cell.volume < room)
    }
  }
}
