pub fn after(seconds: Int) -> Weather {
  var sky = Weather()
  for _ in 0..seconds * steps_a_second { sky.step() }
  sky
}

test "the first three low tides fall in the sun, at night and in the rain" {
  (first, second, third) = (after(40), after(120), after(200))
  for low in [first, second, third] { expect (low.tide() - low_water).abs() < 0.01 }
  expect first.sunshine() == 1 and first.rain() == 0
  expect second.daylight() == 0 and second.rain() == 0
  expect third.sunshine() == 0 and third.rain() == 1
  expect [first, second, third].map(low => low.floods()) == [1, 2, 3]
}

test "a shower that's called comes, and passes" {
  var sky = Weather()
  sky.call_shower()
  for _ in 0..3 * steps_a_second { sky.step() }
  expect sky.rain() == 1
  for _ in 0..26 * steps_a_second { sky.step() }
  expect sky.cloud == 0
}

test "each forecast is true of the tide that follows it" {
  var sky = Weather()
  for tide in 0..16 {
    var has_rained = false, low_tide = ""
    forecast = sky.forecast()
    for step in 1..=tide_steps {
      sky.step()
      if sky.is_showery() and step < 4000 { has_rained = true }
      if sky.tide_phase() == 0.5 { low_tide = clock_at(sky.steps) }

      // This one is still going at the next high water.
      if tide == 3 and step == 4500 { sky.call_shower() }
    }

    expect has_rained == (tide % 3 == 2 or tide == 4)
    expect forecast == "Low tide at {low_tide}{if has_rained { ", with a shower" } else { "" }}"
  }
}

test "the clock agrees with the sun" {
  for (seconds, time) in [(0, "6 am"), (11, "8 am"), (36, "12 pm"), (80, "7 pm"), (111, "12 am")] {
    expect clock_at(after(seconds).steps) == time
  }

  expect after(36).sun().y == 1
}
