// A heap is only in the picture, so these go by the figures that are drawn.
import ../draw/crabs { Figure }
import ../draw/light { Light }
import ./hand
import ./sample
import ./weather
import ./world { World }

// Points on a crab's eyes and across its shell.
const features = [
  vec2(-0.31, 1.5), vec2(0.31, 1.5), vec2(0, 0.74), vec2(-0.5, 0.74), vec2(0.5, 0.74),
  vec2(0, 1.05), vec2(0, 0.45),
]

// For each crab, how many of its features no other crab is drawn over.
fn features_in_sight(seen: World) -> List<Int> {
  (figures, glow) = (
    seen.crabs.map(one => Figure(one, seen.heap)),
    Light(seen.sky, weather.ripple_seconds(seen.sky.steps), 0.05),
  )
  List.filled_by(figures.size, index => features.count(feature => {
    figure = figures[index]
    point = figure.feet + feature.rotate(direction(figure.tilt)) * figure.size
    figures[index + 1..].all(over => over.color_at(point, glow).a < 0.5)
  }))
}

test "each of the middle pool's seven crabs can be made out" {
  seen = sample.after(each(40, 51))
  expect seen.crabs.count(one => seen.coast.pool_at(52).has(one.legs.column())) == 7
  expect features_in_sight(seen).all(count => count >= 5)
}

test "through three tides, no crab is hidden for a third of a second, or shown far from its place" {
  set_time_limit(5m)
  var seen = World()
  for id in 12..each(12, hand.crab_supply) { seen.crabs.push(Crab(id, vec2(F32(id) * 2 + 20, 30))) }
  var looks_missed = List.filled(seen.crabs.size, 0)
  for _ in 0..2400 {
    for _ in 0..6 { seen.step() }
    for index, count in features_in_sight(seen) {
      looks_missed[index] = if count >= 5 { 0 } else { looks_missed[index] + 1 }
    }

    expect looks_missed.all(looks => looks <= 3)
    expect seen.crabs.all(one => (Figure(one, seen.heap).feet - one.at()).length() < 8)
  }
}

test "a whole bucketful can be counted in a pool of any width" {
  var seen = World {
    ..sample.calm_night(),
    crabs: List.filled_by(hand.crab_supply, id => Crab(id, vec2(31.5, 9))),
  }

  width = each(1, 3, 6)
  for wall in [30, 31 + width] { seen.coast.change(wall, :reshape(slab.to_drops(20))) }
  sample.run(edit seen, 3)
  expect features_in_sight(seen).all(count => count >= 5)
}

test "the bucket scoops up the very crab that's drawn under it" {
  var seen = sample.after(51)
  one = copy seen.crabs[each(0..12)]
  figure = Figure(one, seen.heap)
  _ = hand.press(
    edit seen,
    :bucket,
    figure.feet + vec2(0, 0.74).rotate(direction(figure.tilt)) * figure.size,
  )
  expect seen.crabs.size == 11 and seen.crabs.all(other => other.id != one.id)
}

test "a crab that's alone is drawn just where it is" {
  var seen = World { ..World(), crabs: [Crab(0, vec2(31, 40))] }
  sample.run(edit seen, 5)
  expect Figure(seen.crabs[0], seen.heap).feet == seen.crabs[0].at()
}

// ## Heaps and the surface

// Whether a crab is drawn well above both the rock and its true height, with its shell in the air.
fn is_held_out(seen: World, one: Crab) -> Bool {
  figure = Figure(one, seen.heap)
  level = slab.to_cells(seen.coast.columns[slab.column_at(figure.feet.x)].level())
  figure.feet.y > max(slab.ground(seen.coast, figure.feet.x), one.at().y) + 0.6
    and figure.feet.y + 1.24 * figure.size > level
}

test "from 1 to 3 am in the second tide, the shallow pool's three crabs stay in it and in sight" {
  set_time_limit(5m)
  var seen = sample.after(115), steps_out = List.filled(12, 0), steps_hidden = List.filled(12, 0)
  expect weather.clock_at(seen.sky.steps) == "12 am"
  while weather.clock_at(seen.sky.steps) != "4 am" {
    seen.step()
    expect seen.crabs.count(one => one.at().x > 80) == 3
    for index, count in features_in_sight(seen) {
      one = seen.crabs[index]
      if one.at().x <= 80 { continue }
      steps_out[index] = if is_held_out(seen, one) { steps_out[index] + 1 } else { 0 }
      steps_hidden[index] = if count < 5 { steps_hidden[index] + 1 } else { 0 }
      expect steps_out[index] <= 30 and steps_hidden[index] <= 20
    }
  }
}

// Whether all of a pool's crabs can be stood in a row, each in water that suits it. Each place goes
// to the crab that would soonest run out of such water. It may miss a way that's very tight.
fn can_stand_in_a_row(seen: World, pool: Pool) -> Bool {
  var waiting = seen.crabs.filter(one => pool.has(one.legs.column()))
  var edge = F32(pool.from)
  while not waiting.is_empty() and edge < F32(pool.to) {
    width = waiting.map(one => seen.heap.pose_of(one).scale * 2.6).max() else panic("there's one")
    column = slab.column_at(edge + width / 2)
    next = waiting
      .filter(one => column < pool.to and has_cell_for(seen, one, column))
      .min_by(one => last_suited(seen, one, pool))
    if next is some(placed) {
      waiting.retain(one => one.id != placed.id)
      edge += width
    } else {
      edge += 0.5
    }
  }

  waiting.is_empty()
}

fn has_cell_for(seen: World, one: Crab, column: Int) -> Bool {
  seen.coast.columns[column].cells.any(cell => one.legs.bounds.judge(cell) == :livable)
}

fn last_suited(seen: World, one: Crab, pool: Pool) -> Int {
  List.filled_by(pool.to, x => x).find_last_where(x => has_cell_for(seen, one, x))
    else panic("one suits")
}

// Runs the world, and expects no crab to be held out of the water for over half a second while
// there's room in its pool.
fn watch_heaps(edit seen: World, seconds: Int) {
  var steps_out = List.filled(seen.crabs.size, 0)
  for _ in 0..seconds * weather.steps_a_second {
    seen.step()
    for index, one in seen.crabs {
      is_wrong =
        is_held_out(seen, one) and can_stand_in_a_row(seen, seen.coast.pool_at(one.legs.column()))
      steps_out[index] = if is_wrong { steps_out[index] + 1 } else { 0 }
      expect steps_out[index] <= 30
    }
  }
}

test "through five tides, a heap stays out of the water only where there's no room in it" {
  set_time_limit(10m)
  var seen = World(), counts = List<Int?>()
  extra = each(0, 6, 12)
  for id in 12..12 + extra { seen.crabs.push(Crab(id, vec2(F32(id) * 2 + 20, 30))) }
  for _ in 0..5 {
    watch_heaps(edit seen, 80)
    counts.push(seen.last_driven_out?.size)
  }

  if extra == 0 {
    expect counts == [some(3), some(0), some(3), some(0), some(5)]
  }
}

test "crabs that are dropped together in a pool of any shape get down into it, if there's room" (
  crab_count: u8,
  width: u8,
  depth: u8,
  slope: u8,
  place: u8,
) {
  set_time_limit(10m)
  var seen = sample.calm_night()
  (from, to) = (64, 67 + Int(width) % 30)
  floors = List.filled_by(slab.width, x => {
    inside = F32(min(x + 1 - from, to - x))
    slab.to_drops(
      25 - shading.clamp(inside * (0.3 + F32(slope % 8) / 3), 0, 0.5 + F32(depth % 12) / 3)
    )
  })

  seen.coast = shore.Shore(floors, slab.to_drops(12))
  x = F32(from + Int(place) % (to - from)) + 0.5
  seen.crabs = List.filled_by(2 + Int(crab_count) % 11, id => Crab(id, vec2(x, 25)))
  watch_heaps(edit seen, 4)
}
