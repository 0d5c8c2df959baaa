pub fn after(seconds: Int) -> Weather {
  var sky = Weather()
  for _ in 0..seconds * steps_a_second { sky.step() }
  sky
}

test "the first three low tides fall in the sun, at night and in the rain" {
  (first, second, third) = (after(40), after(120), after(200))
  for low in [first, second, third] { expect (low.tide() - low_water).abs() < 0.01 }
  expect first.sunshine() == 1 and first.rain() == 0
  expect second.daylight() == 0 and second.rain() == 0
  expect third.sunshine() == 0 and third.rain() == 1
  expect [first, second, third].map(low => low.floods()) == [1, 2, 3]
}

test "a shower that's called comes, and passes" {
  var sky = Weather()
  sky.call_shower()
  for _ in 0..3 * steps_a_second { sky.step() }
  expect sky.rain() == 1
  for _ in 0..26 * steps_a_second { sky.step() }
  expect sky.cloud == 0
}
