test "water that's drawn off takes its share of everything" {
  var water = Water(100, salinity: 40, degrees: 20, oxygen: 80)
  expect water.draw_off(25) == Water(25, salinity: 40, degrees: 20, oxygen: 80)
  expect water == Water(75, salinity: 40, degrees: 20, oxygen: 80)
}

test "nothing can be drawn from a dry crust" {
  var crust = Water { salt: 500 }
  expect crust.draw_off(10) == Water {}
}

test "the largest trade leaves two cells alike" {
  var brine = Water(100, salinity: 60, degrees: 30, oxygen: 20), rain = rainwater(100)
  trade(edit brine, edit rain, 1000)
  expect brine == Water(100, salinity: 30, degrees: 21, oxygen: 60)
  expect rain == brine
}

test "only the drops in contact are warmed or aerated" {
  var water = seawater(100)
  water.warm_toward(34, 10)
  water.aerate_toward(0, 25)
  expect water == Water(100, degrees: 16, oxygen: 75)
}

expect seawater(10).is_denser_than(rainwater(900))
expect seawater(10).is_denser_than(Water(10, degrees: 25))
expect Water(10, salinity: 50, degrees: 35).is_denser_than(seawater(10))
expect not seawater(900).is_denser_than(seawater(10))
