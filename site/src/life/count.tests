// The count of the crabs that are driven out, which gives each a second's grace.
import shading { vec2 }
import ../rules/column { Column }
import ../rules/shore { Pool }
import ../rules/water { cell_size }
import ../rules/reason { Reason }
import ./crab { Crab, Loss, Species }
import ./hand
import ./sample
import ./slab
import ./world { World }

fn run_to(edit world: World, step: Int) {
  while world.sky.steps < step { world.step() }
}

fn leavers(world: World) -> List<Crab> {
  world.crabs.filter(one => one.legs.is_leaving and one.legs.column() >= 80)
}

test "the first two crabs set off just before 20 seconds, and count a second later" {
  var world = sample.after_steps(1190)
  expect leavers(world).is_empty()
  run_to(edit world, 1191)
  expect leavers(world).map(one => one.species) == [:red, :red]
  run_to(edit world, 1250)
  expect world.driven_out.size == 0
  run_to(edit world, 1251)
  expect world.driven_out.size == 2
}

test "a crab that's scooped up within its second isn't counted, even if it's let out again" {
  var world = sample.after_steps(1220)
  pair = leavers(world)
  which = each(0, 1)
  (scooped, other) = (pair[which], pair[1 - which])
  _ = hand.press(edit world, :bucket, world.heap.pose_of(scooped).middle())
  expect world.crabs.all(one => one.id != scooped.id)
  _ = hand.press(edit world, :bucket, vec2(70, 30))
  expect world.crabs.any(one => one.id == scooped.id)
  run_to(edit world, 1290)
  expect world.driven_out.keys() == [other.id]
}

test "a crab keeps the step and reason of the loss that first counted it" {
  var world = World { ..sample.calm_night(), crabs: [Crab(0, vec2(88.5, 23))] }
  world.step()
  first_bad_step = world.sky.steps + 1
  for step in 0..61 {
    sample.heat(edit world.coast, 78, 98, if step == 0 { 40 } else { 14 })
    sample.stifle(edit world.coast, 78, 98)
    world.step()
  }

  first = copy world.driven_out
  expect first.values().map(loss => (loss.step, loss.why)) == [(first_bad_step, Reason.hot)]

  // It's scooped up, let out in the deep pool, and driven out of that too.
  _ = hand.press(edit world, :bucket, world.heap.pose_of(world.crabs[0]).middle())
  _ = hand.press(edit world, :bucket, vec2(31.5, 9))
  world.step()
  expect world.crabs.map(one => (one.id, one.legs.home is not none)) == [(0, true)]
  for _ in 0..61 {
    sample.stifle(edit world.coast, 20, 43)
    world.step()
  }

  expect world.crabs[0].legs.home is none and world.driven_out == first
}

test "a pool has to fail for more than 60 steps, and its crabs then count in the 61st" {
  bad_steps = each(1, 3, 30, 59, 60, 61, 62, 90)
  var world = sample.calm_night()
  for step in 1..=120 {
    sample.heat(edit world.coast, 78, 98, if step <= bad_steps { 40 } else { 14 })
    world.step()
    expect world.driven_out.size == (if bad_steps > 60 and step > 60 { 5 } else { 0 })
  }
}

test "a crab whose cut-off corner fails isn't counted if it's soon back in the rest of the pool" {
  var world = World { ..sample.calm_night(), crabs: [Crab(0, vec2(88.5, 23))] }
  world.coast.change(87, :reshape(26 * cell_size))
  world.coast.change(89, :reshape(26 * cell_size))
  sample.run(edit world, 3)
  expect world.crabs[0].legs.home == Pool { from: 88, to: 89 }

  is_rest_good = each(true, false)
  for _ in 0..120 {
    if is_rest_good {
      sample.heat(edit world.coast, 88, 89, 40)
    } else {
      sample.heat(edit world.coast, 78, 98, 40)
    }

    world.step()
  }

  expect world.crabs[0].legs.column() != 88
  expect world.driven_out.size == (if is_rest_good { 0 } else { 1 })
}

test "a crab's second runs on while it falls" {
  var world = World { ..sample.calm_night(), crabs: [Crab(0, vec2(88.5, 23))] }
  world.step()
  for step in 1..=61 {
    expect world.driven_out.size == 0
    if step == 50 {
      for column in 78..98 { world.coast.change(column, :reshape(5 * cell_size)) }
    }

    sample.heat(edit world.coast, 70, 105, 40)
    world.step()
  }

  expect world.crabs[0].is_falling() and world.driven_out.size == 1
}

test "a crab counts in the tide in which its second ends" {
  // High water is at step 4800. These walls keep it out of the deep pool.
  var world = sample.after(71)
  for wall in [22, 40] { world.coast.change(wall, :reshape(60 * cell_size)) }
  world.crabs = [Crab(0, vec2(31, 9))]
  first_bad_step = each(4739, 4740, 4799)
  run_to(edit world, first_bad_step - 1)
  before = copy world.driven_out
  for _ in 0..=60 {
    sample.heat(edit world.coast, 22, 41, 40)
    world.step()
  }

  run_to(edit world, 4860)
  expect not before.has(0)
  expect world.last_driven_out?.size == before.size + (if first_bad_step == 4739 { 1 } else { 0 })
  expect world.driven_out.has(0) == (first_bad_step != 4739)
}

// ## A slow model, from the rule's words

// A crab's second of grace: the step in which it last began, and what the report should then say.
data Grace { began: Int, loss: Loss }
data Tally { graces: Map<Int, Grace> = Map(), counted: Map<Int, Loss> = Map() }

// The columns of all the water that lies over any of these, or is joined to it.
fn water_over(world: World, from: Int, to: Int) -> List<Int> {
  var columns = List.filled_by(to - from, x => from + x)
  while columns[0] > 0 and world.coast.is_linked(columns[0] - 1) {
    columns.insert(0, columns[0] - 1)
  }

  for x in to..slab.width {
    if not world.coast.is_linked(x - 1) { break }
    columns.push(x)
  }

  columns
}

fn has_cell(stack: Column, one: Crab) -> Bool {
  stack.depth >= shore.least_depth
    and stack.cells.any(cell => one.species.bounds().judge(cell) == :livable)
}

fn reason_now(world: World, pool: Pool, kind: Species) -> Reason {
  var drops = [0; 4], has_hollow = false
  for x in pool.from..pool.to {
    if world.coast.columns[x].depth * 4 < cell_size { continue }
    if world.coast.is_hollow(x) { has_hollow = true }
    for cell in world.coast.columns[x].cells {
      if cell.heat > kind.most_degrees * cell.volume { drops[0] += cell.volume }
      if cell.salt > kind.most_salt * cell.volume { drops[1] += cell.volume }
      if cell.salt < kind.least_salt * cell.volume { drops[2] += cell.volume }
      if cell.oxygen < kind.least_oxygen * cell.volume { drops[3] += cell.volume }
    }
  }

  if not has_hollow { return :gone }
  first = drops.find_where(volume => drops.max() == volume) else panic("one is the most")
  [Reason.hot, :briny, :fresh, :stale][first]
}

// Steps the world, and expects it to count as the model does.
fn Tally.check_step(edit self, edit world: World) {
  homes = world.crabs.map(one => one.legs.home)
  world.step()
  if world.sky.is_high_water() { @counted = Map() }
  for index, one in world.crabs {
    if homes[index] is some(pool) and one.legs.home is none and one.legs.is_leaving {
      (species, step) = (one.species, world.sky.steps)
      loss = Loss { species, pool, step, why: reason_now(world, pool, species) }
      @graces[one.id] = Grace { began: step, loss }
    }

    grace = copy @graces.get(one.id) else continue
    var waters: List<List<Int>> = [water_over(world, grace.loss.pool.from, grace.loss.pool.to)]
    if not one.is_falling() {
      waters.push(water_over(world, one.legs.column(), one.legs.column() + 1))
    }

    waters.retain(columns => columns.any(x => has_cell(world.coast.columns[x], one)))
    if waters.any(columns => columns.any(x => x == 0 or world.coast.is_hollow(x))) {
      _ = @graces.swap_remove(one.id)
    } else if not waters.is_empty() {
      @graces[one.id] = Grace { ..grace, began: world.sky.steps + 1 }
    } else if world.sky.steps == grace.began + 60 {
      _ = @counted.get_or_insert(one.id, grace.loss)
      _ = @graces.swap_remove(one.id)
    }
  }

  expect world.driven_out == @counted
}

type Mishap = scald | cool | stifle | fill | chip
data Spell { mishap: Mishap, place: u8, reach: u8, steps: u8 }

test "whatever befalls the pools, and for however long, the count is the model's" (
  spells: [Spell; 4],
) {
  set_time_limit(5m)
  var world = sample.calm_night(), tally = Tally {}
  var trowel = hand.Grip.filling, chisel = hand.Grip.chipping
  for spell in spells {
    (middle, reach) = (20 + Int(spell.place) % 76, 1 + Int(spell.reach) % 16)
    for _ in 0..Int(spell.steps) % 80 {
      match spell.mishap {
        :scald => sample.heat(edit world.coast, middle - reach, middle + reach, 40)
        :cool => sample.heat(edit world.coast, middle - reach, middle + reach, 14)
        :stifle => sample.stifle(edit world.coast, middle - reach, middle + reach)
        :fill => trowel.work(edit world, vec2(F32(middle), 20))
        :chip => chisel.work(edit world, vec2(F32(middle), F32(reach + 5)))
      }

      tally.check_step(edit world)
    }
  }

  for _ in 0..61 { tally.check_step(edit world) }
}
