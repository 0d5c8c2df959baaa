import ../life/sample

test "rain falls only in a shower, and stops at the rock" {
  var seen = World()
  expect rain(seen, 3).is_empty()
  seen.sky.call_shower()
  sample.run(edit seen, 3)
  expect rain(seen, 3).size > 400
  expect rain(seen, 3).all(drop => drop.at.y > slab.ground(seen.coast, drop.at.x) - 1.5)
}

test "the hot pool steams at noon, and the sea doesn't" {
  wisps = steam(sample.after(36), 25)
  expect wisps.any(wisp => 84 < wisp.at.x < 92) and wisps.all(wisp => wisp.at.x > 14)
}

// Whether a speck inks the pixel on its rim.
fn shows(speck: Speck, seen: World) -> Bool {
  speck.color_at(speck.at + vec2(speck.radius, 0), Light(seen.sky, 0, 0.1)).a > 0.05
}

test "steam, bubbles and chips are all among the specks that show" {
  noon = sample.after(36)
  drawn = gather(noon, 25, [vec2(43, 20)]).filter(speck => shows(speck, noon))
  expect drawn.any(speck => speck.blur > 0 and 84 < speck.at.x < 92)
  expect drawn.any(speck => speck.is_hollow and speck.at.x < 12)
  expect drawn.count(speck => speck.blur == 0 and not speck.is_hollow and 37 < speck.at.x < 49) > 10
  expect gather(noon, 25, []).all(speck => speck.blur > 0 or speck.is_hollow)
}
