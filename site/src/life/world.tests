import ../rules/shore { Pool }
import ../rules/water
import ./sample
import ./survey

fn salt_between(world: World, from: Int, to: Int) -> Int {
  world.coast.columns[from..to].sum(stack => stack.salt())
}

test "the shallow pool shrinks in the sun, and keeps every unit of its salt" {
  var world = sample.after(31)
  (salt, depth) = (salt_between(world, 80, 96), world.coast.columns[88].depth)
  sample.run(edit world, 25)
  expect salt_between(world, 80, 96) == salt
  expect world.coast.columns[88].depth < depth * 2 / 3
}

// The world ten seconds on, if a cell's worth of water were boiled off each column in a stretch.
fn after_boiling(start: World, from: Int, to: Int) -> World {
  var world = World { ..start, crabs: [] }
  for x in from..to { world.coast.change(x, :evaporate(water.cell_size)) }
  sample.run(edit world, 10)
  world
}

test "in the rain, a pool overflows into the one below, and gets nothing back" {
  set_time_limit(120s)
  rainy = sample.after(200)
  expect rainy.coast.columns.all(stack => stack.depth > 0)
  pools = survey.signs(rainy).map(sign => sign.pool)
  expect pools.size == 3

  calm = after_boiling(rainy, 0, 0)
  for index in 1..3 {
    (lower, upper) = (pools[index - 1], pools[index])
    upset_below = after_boiling(rainy, lower.from, lower.to)
    expect upset_below.coast.columns[upper.from..] == calm.coast.columns[upper.from..]
    upset_above = after_boiling(rainy, upper.from, upper.to)
    expect salt_between(upset_above, lower.from, lower.to)
      != salt_between(calm, lower.from, lower.to)
  }
}

type Upset = warmed | boiled | diluted | stifled

// The world without its crabs, after something is done to all the water in a stretch.
fn upset(start: World, stretch: Pool, how: Upset) -> World {
  var world = World { ..start, crabs: [] }
  for x in stretch.from..stretch.to {
    if how == :boiled or how == :diluted { world.coast.change(x, :evaporate(water.cell_size / 4)) }
    if how == :diluted { world.coast.change(x, :rain(water.cell_size / 4)) }
  }

  if how == :warmed { sample.heat(edit world.coast, stretch.from, stretch.to, 40) }
  if how == :stifled { sample.stifle(edit world.coast, stretch.from, stretch.to) }
  world
}

test "by day or night, no heat, water, salt or oxygen passes up or down the shore through dry rock" {
  set_time_limit(5m)
  start = sample.after(each(40, 120))
  pools = survey.signs(start).map(sign => sign.pool)
  expect pools.size == 3
  var calm = World { ..start, crabs: [] }
  sample.run(edit calm, 10)

  // Each pool has the shore to itself between two of these.
  borders = [20, 43, 70, slab.width]
  for index, pool in pools {
    (from, to) = (borders[index], borders[index + 1])
    for how in Upset.all {
      var changed = upset(start, pool, how)
      sample.run(edit changed, 10)
      expect changed.coast.columns[..from] == calm.coast.columns[..from]
      expect changed.coast.columns[to..] == calm.coast.columns[to..]
      expect changed.coast.columns[from..to] != calm.coast.columns[from..to]
    }
  }
}

test "in any weather, what the sky, the weed and the crabs do to a column depends on no other" (
  how: Upset,
  second: u8,
  from: u8,
  width: u8,
  is_raining: Bool,
) {
  var calm = World { ..World(), coast: slab.shore_at_tide(12) }
  for _ in 0..Int(second) * weather.steps_a_second { calm.sky.step() }
  if is_raining { calm.sky.call_shower() }
  for _ in 0..180 { calm.sky.step() }

  start = Int(from) % slab.width
  stretch = Pool { from: start, to: min(start + 1 + Int(width) % 40, slab.width) }
  var changed = World { ..upset(calm, stretch, how), crabs: calm.crabs }
  calm.weather_water()
  changed.weather_water()
  expect changed.coast.columns[..stretch.from] == calm.coast.columns[..stretch.from]
  expect changed.coast.columns[stretch.to..] == calm.coast.columns[stretch.to..]
}

test "boulders over the shallow pool keep it cool" {
  var shaded = World { ..World(), boulders: [Boulder(84, 5), Boulder(92, 5)] }
  sample.run(edit shaded, 41)
  (cool, hot) = (shaded.coast.columns[88].cells[0], sample.after(41).coast.columns[88].cells[0])
  expect cool.heat / cool.volume < 22 and hot.heat / hot.volume > 32
}

test "through sun, night and rain, no crab walks out of a pool that it could live in" {
  set_time_limit(120s)
  var world = World(), departures = 0
  for _ in 0..231 * weather.steps_a_second {
    before = world.crabs.map(one => one.legs.column())
    world.step()
    for index, one in world.crabs {
      if one.legs.column() == before[index] { continue }
      pool = world.coast.pool_at(before[index])
      if pool.has(one.legs.column()) or pool.to - pool.from == 1 { continue }

      departures += 1
      for stack in world.coast.columns[pool.from..pool.to] {
        expect stack.cells.all(cell => one.species.bounds().judge(cell) != :livable)
      }
    }
  }

  expect departures >= 5
}

test "the first tide drives crabs out, unless the child shades their pools" {
  set_time_limit(120s)
  expect sample.after(41).driven_out.size == 3
  expect sample.after(81).driven_out.size == 0

  var shaded = World { ..World(), boulders: [Boulder(32, 9), Boulder(53, 9), Boulder(88, 9)] }
  sample.run(edit shaded, 81)
  expect shaded.last_driven_out?.size == 0
}

// The sign under the pool that a crab is in, if there is one, and whether it says that it can stay.
fn sign_lets_stay(signs: [survey.Sign], one: Crab) -> Bool? {
  signs
    .first_where(sign => sign.pool.has(one.legs.column()))
    .map(sign => sign.suits.has(one.species))
}

test "each tide's count is of the crabs whose sign has said for a second that they can't stay" {
  set_time_limit(120s)
  var world = World(), was_welcome = Set<Int>(), failed = Set<Int>(), counts = List<Int>()
  var unwelcome_since = Map<Int, Int>()
  while counts.size < 3 {
    before = copy world.crabs
    world.step()
    signs = survey.signs(world)
    for one in before {
      match sign_lets_stay(signs, one) {
        some(true) => {
          _ = was_welcome.add(one.id)
          _ = unwelcome_since.swap_remove(one.id)
        }
        some(false) => if was_welcome.swap_remove(one.id) {
          unwelcome_since[one.id] = world.sky.steps
        }
        none => if world.coast.sea().has(one.legs.column()) { _ = was_welcome.swap_remove(one.id) }
      }

      if unwelcome_since.get(one.id) == world.sky.steps - 60 { _ = failed.add(one.id) }
    }

    if world.sky.is_high_water() {
      expect world.last_driven_out?.size == failed.size
      counts.push(replace(edit failed, Set()).size)
    }

    expect Set.of(world.driven_out.keys()) == failed
  }

  expect counts == [3, 0, 3]
}

test "a crab whose pool fails it for a few steps, and that never leaves, isn't counted" {
  set_time_limit(120s)
  var world = sample.after(214)
  [green] = world.crabs.filter(one => one.legs.column() >= 80) else panic("one should be left")
  var steps_without = List<Int>()
  while not world.sky.is_high_water() {
    expect not world.driven_out.has(green.id)
    world.step()
    if world.crabs[green.id].legs.is_leaving { steps_without.push(world.sky.steps) }
  }

  expect steps_without == [12860, 12861, 12862, 12943, 12944, 12945, 12946, 12976, 12977, 12978]
  expect world.last_driven_out?.size == 3
}

test "through sun, night and a shower, every floor stays exactly where it began" {
  set_time_limit(120s)
  var world = World()
  floors = world.coast.columns.map(stack => stack.floor)
  for _ in 0..240 {
    sample.run(edit world, 1)
    expect world.coast.columns.map(stack => stack.floor) == floors
  }
}
