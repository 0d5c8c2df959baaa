import ../rules/water
import ./sample
import ./survey

fn salt_between(world: World, from: Int, to: Int) -> Int {
  world.coast.columns[from..to].sum(stack => stack.salt())
}

test "the shallow pool shrinks in the sun, and keeps every unit of its salt" {
  var world = sample.after(20)
  (salt, depth) = (salt_between(world, 80, 96), world.coast.columns[88].depth)
  sample.run(edit world, 25)
  expect salt_between(world, 80, 96) == salt
  expect world.coast.columns[88].depth < depth * 2 / 3
}

// The world ten seconds on, if a cell's worth of water were boiled off each column in a stretch.
fn after_boiling(start: World, from: Int, to: Int) -> World {
  var world = World { ..start, crabs: [] }
  for x in from..to { world.coast.change(x, :evaporate(water.cell_size)) }
  sample.run(edit world, 10)
  world
}

test "in the rain, a pool overflows into the one below, and gets nothing back" {
  set_time_limit(120s)
  rainy = sample.after(189)
  expect rainy.coast.columns.all(stack => stack.depth > 0)
  pools = survey.reports(rainy).map(report => report.pool)
  expect pools.size == 3

  calm = after_boiling(rainy, 0, 0)
  for index in 1..3 {
    (lower, upper) = (pools[index - 1], pools[index])
    upset_below = after_boiling(rainy, lower.from, lower.to)
    expect upset_below.coast.columns[upper.from..] == calm.coast.columns[upper.from..]
    upset_above = after_boiling(rainy, upper.from, upper.to)
    expect salt_between(upset_above, lower.from, lower.to)
      != salt_between(calm, lower.from, lower.to)
  }
}

test "boulders over the shallow pool keep it cool" {
  var shaded = World { ..World(), boulders: [Boulder(84, 5), Boulder(92, 5)] }
  sample.run(edit shaded, 30)
  (cool, hot) = (shaded.coast.columns[88].cells[0], sample.after(30).coast.columns[88].cells[0])
  expect cool.heat / cool.volume < 22 and hot.heat / hot.volume > 32
}

test "through sun, night and rain, no crab walks out of a pool that it could live in" {
  set_time_limit(120s)
  var world = World(), departures = 0
  for _ in 0..220 * weather.steps_a_second {
    before = world.crabs.map(one => one.legs.column())
    world.step()
    for index, one in world.crabs {
      if one.legs.column() == before[index] { continue }
      pool = world.coast.pool_at(before[index])
      if pool.has(one.legs.column()) or pool.to - pool.from == 1 { continue }

      departures += 1
      for stack in world.coast.columns[pool.from..pool.to] {
        expect stack.cells.all(cell => one.species.bounds().judge(cell) != :livable)
      }
    }
  }

  expect departures >= 5
}

test "the first tide drives crabs out, unless the child shades their pools" {
  set_time_limit(120s)
  expect sample.after(30).driven_out.size == 5
  expect sample.after(70).driven_out.size == 0

  var shaded = World { ..World(), boulders: [Boulder(32, 9), Boulder(53, 9), Boulder(88, 9)] }
  sample.run(edit shaded, 70)
  expect shaded.last_driven_out == 0
}

// The sign under the pool that a crab is in, if there is one, and whether it says that it can stay.
fn sign_lets_stay(signs: [survey.Report], one: Crab) -> Bool? {
  signs
    .first_where(sign => sign.pool.has(one.legs.column()))
    .map(sign => sign.suits.has(one.species))
}

test "each tide's count is of the crabs whose sign has said for a second that they can't stay" {
  set_time_limit(120s)
  var world = World(), was_welcome = Set<Int>(), failed = Set<Int>(), counts = List<Int>()
  var unwelcome_since = Map<Int, Int>()
  while counts.size < 3 {
    before = copy world.crabs
    world.step()
    signs = survey.reports(world)
    for one in before {
      match sign_lets_stay(signs, one) {
        some(true) => {
          _ = was_welcome.add(one.id)
          _ = unwelcome_since.swap_remove(one.id)
        }
        some(false) => if was_welcome.swap_remove(one.id) {
          unwelcome_since[one.id] = world.sky.steps
        }
        none => if world.coast.sea().has(one.legs.column()) { _ = was_welcome.swap_remove(one.id) }
      }

      if unwelcome_since.get(one.id) == world.sky.steps - 60 { _ = failed.add(one.id) }
    }

    if world.sky.is_high_water() {
      expect world.last_driven_out == failed.size
      counts.push(replace(edit failed, Set()).size)
    }

    expect world.driven_out == failed
  }

  expect counts == [5, 0, 3]
}

test "a crab whose pool fails it for three steps, and that never leaves, isn't counted" {
  set_time_limit(120s)
  var world = sample.after(203)
  [green] = world.crabs.filter(one => one.legs.column() >= 80) else panic("one should be left")
  var steps_without = List<Int>()
  while not world.sky.is_high_water() {
    expect not world.driven_out.has(green.id)
    world.step()
    if world.crabs[green.id].legs.is_leaving { steps_without.push(world.sky.steps) }
  }

  expect steps_without == [12201, 12202, 12203, 12317, 12318, 12319]
  expect world.last_driven_out == 3
}
