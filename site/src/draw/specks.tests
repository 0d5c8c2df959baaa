import ../life/sample

test "rain falls only in a shower, and stops at the rock" {
  var seen = World()
  expect rain(seen).is_empty()
  seen.sky.call_shower()
  sample.run(edit seen, 3)
  expect rain(seen).size > 400
  expect rain(seen).all(drop => drop.at.y > slab.ground(seen.coast, drop.at.x) - 1.5)
}

test "the hot pool steams at noon, and the sea doesn't" {
  wisps = steam(sample.after(25))
  expect wisps.any(wisp => 84 < wisp.at.x < 92) and wisps.all(wisp => wisp.at.x > 14)
}
