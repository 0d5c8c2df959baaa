import ../life/hand
import ../life/sample
import ../life/slab
import ../life/world { World }
import ../life/weather

// Points on a crab's eyes and across its shell.
const features = [
  vec2(-0.31, 1.5), vec2(0.31, 1.5), vec2(0, 0.74), vec2(-0.5, 0.74), vec2(0.5, 0.74),
  vec2(0, 1.05), vec2(0, 0.45),
]

// For each crab, how many of its features no other crab is drawn over.
fn features_in_sight(seen: World) -> List<Int> {
  (figures, glow) = (
    seen.crabs.map(one => Figure(one, seen.heap)),
    Light(seen.sky, weather.ripple_seconds(seen.sky.steps), 0.05),
  )
  List.filled_by(figures.size, index => features.count(feature => {
    figure = figures[index]
    point = figure.feet + feature.rotate(direction(figure.tilt)) * figure.size
    figures[index + 1..].all(over => over.color_at(point, glow).a < 0.5)
  }))
}

test "each of the middle pool's seven crabs can be made out" {
  seen = sample.after(each(40, 51))
  expect seen.crabs.count(one => seen.coast.pool_at(52).has(one.legs.column())) == 7
  expect features_in_sight(seen).all(count => count >= 5)
}

test "through three tides, no crab is hidden for a third of a second, or shown far from its place" {
  set_time_limit(5m)
  var seen = World()
  for id in 12..each(12, hand.crab_supply) { seen.crabs.push(Crab(id, vec2(F32(id) * 2 + 20, 30))) }
  var looks_missed = List.filled(seen.crabs.size, 0)
  for _ in 0..2400 {
    for _ in 0..6 { seen.step() }
    for index, count in features_in_sight(seen) {
      looks_missed[index] = if count >= 5 { 0 } else { looks_missed[index] + 1 }
    }

    expect looks_missed.all(looks => looks <= 3)
    expect seen.crabs.all(one => (Figure(one, seen.heap).feet - one.at()).length() < 8)
  }
}

test "a whole bucketful can be counted in a pool of any width" {
  var seen = World {
    ..sample.calm_night(),
    crabs: List.filled_by(hand.crab_supply, id => Crab(id, vec2(31.5, 9))),
  }

  width = each(1, 3, 6)
  for wall in [30, 31 + width] { seen.coast.change(wall, :reshape(slab.to_drops(20))) }
  sample.run(edit seen, 3)
  expect features_in_sight(seen).all(count => count >= 5)
}

test "the bucket scoops up the very crab that's drawn under it" {
  var seen = sample.after(51)
  one = copy seen.crabs[each(0..12)]
  figure = Figure(one, seen.heap)
  _ = hand.press(
    edit seen,
    :bucket,
    figure.feet + vec2(0, 0.74).rotate(direction(figure.tilt)) * figure.size,
  )
  expect seen.crabs.size == 11 and seen.crabs.all(other => other.id != one.id)
}

test "a crab that's alone is drawn just where it is" {
  var seen = World { ..World(), crabs: [Crab(0, vec2(31, 40))] }
  sample.run(edit seen, 5)
  expect Figure(seen.crabs[0], seen.heap).feet == seen.crabs[0].at()
}

// ## Heaps and the surface

// Whether a crab is drawn well above both the rock and its true height, with its shell in the air.
fn is_held_out(seen: World, one: Crab) -> Bool {
  figure = Figure(one, seen.heap)
  level = slab.to_cells(seen.coast.columns[slab.column_at(figure.feet.x)].level())
  figure.feet.y > max(slab.ground(seen.coast, figure.feet.x), one.at().y) + 0.6
    and figure.feet.y + 1.24 * figure.size > level
}

test "from 1 to 3 am in the second tide, the shallow pool's three crabs stay in it and in sight" {
  set_time_limit(5m)
  var seen = sample.after(115), steps_out = List.filled(12, 0), steps_hidden = List.filled(12, 0)
  expect weather.clock_at(seen.sky.steps) == "12 am"
  while weather.clock_at(seen.sky.steps) != "4 am" {
    seen.step()
    expect seen.crabs.count(one => one.at().x > 80) == 3
    for index, count in features_in_sight(seen) {
      one = seen.crabs[index]
      if one.at().x <= 80 { continue }
      steps_out[index] = if is_held_out(seen, one) { steps_out[index] + 1 } else { 0 }
      steps_hidden[index] = if count < 5 { steps_hidden[index] + 1 } else { 0 }
      expect steps_out[index] <= 30 and steps_hidden[index] <= 20
    }
  }
}
