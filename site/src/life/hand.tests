import shading { vec2 }
import ./sample
import ./survey
import ./weather

test "a hollow that's chipped before the tide goes out becomes a refuge" {
  var seashore = World()
  sample.hold(edit seashore, World.step, :chisel, vec2(70, 19), 1s)
  sample.run(edit seashore, 46)
  [_, _, made, _] = survey.signs(seashore) else panic("there should be four pools")
  expect made.pool.has(70) and made.verdict == :livable and made.crab_count >= 5
}

test "Chip waits in the sea until it's dragged down to the rock" {
  var seashore = World()
  var grip = press(edit seashore, :chisel, vec2(88, each(24, 27)))
  expect sample.floors(seashore) == sample.floors(World())
  for _ in 0..120 { grip.work(edit seashore, vec2(88, 17)) }
  expect (slab.to_cells(seashore.coast.columns[88].floor) - 15.2).abs() < 0.05
}

test "Fill raises a floor by two cells in a fifth of a second from its pool, but not from the sky" {
  (height, rise) = each((F32(20), F32(2.1)), (F32(45), F32(0)))
  var seashore = World()
  sample.hold(edit seashore, World.step, :mortar, vec2(53, height), 200ms)
  raised = seashore.coast.columns[53].floor - World().coast.columns[53].floor
  expect (slab.to_cells(raised) - rise).abs() < 0.1
}

test "mortar divides a pool in two" {
  var seashore = World()
  sample.hold(edit seashore, World.step, :mortar, vec2(31, 12), 1500ms)
  sample.run(edit seashore, 36)
  expect survey.signs(seashore).count(sign => sign.pool.to < 42) == 2
}

fn crabs_between(seashore: World, from: Int, to: Int) -> List<Int> {
  seashore.crabs.filter(one => from <= one.legs.column() < to).map(one => one.id).sorted()
}

fn counted(seashore: World) -> List<Int> {
  List.filled_by(crab_supply, id => id).filter(id => seashore.driven_out.has(id))
}

test "filling in the shallow pool at the second low tide counts its three crabs" {
  set_time_limit(120s)
  var seashore = sample.after(111)
  residents = crabs_between(seashore, 80, 96)
  expect residents.size == 3 and counted(seashore) == []
  for x in [83, 86, 89, 92, 95, 81] {
    sample.hold(edit seashore, World.step, :mortar, vec2(F32(x), 24), 1s)
  }

  sample.run(edit seashore, 12)
  expect crabs_between(seashore, 80, 96) == []
  expect counted(seashore) == residents
}

// Drags a chisel that has already been on the rock from one place to another, and waits for the
// water and the crabs to follow. It stops in eleven places, and at each it cuts as much as a press
// that's held for a third of a second.
fn after_channel(start: World, from: Vec2, to: Vec2) -> World {
  var seashore = start, chisel = Grip.chipping
  for tenths in 0..=10 {
    at = from.mix(to, F32(tenths) / 10)
    for _ in 0..strokes_a_tap { chisel.work(edit seashore, at) }
    for _ in 0..weather.steps_a_second / 3 {
      seashore.step()
      chisel.work(edit seashore, at)
    }
  }

  sample.run(edit seashore, 8)
  seashore
}

test "draining a pool counts its crabs, unless it's joined to another that they can stay in" {
  set_time_limit(120s)
  var night = sample.after(111)
  residents = crabs_between(night, 80, 96)
  joined = after_channel(night, vec2(60, 22.6), vec2(90, 24.7))
  expect crabs_between(joined, 80, 96) == [] and counted(joined) == []

  sample.hold(edit night, World.step, :chisel, vec2(75, 12), 1500ms)
  drained = after_channel(night, vec2(78, 22.6), vec2(92, 24.7))
  expect crabs_between(drained, 83, 96) == [] and counted(drained) == residents
}

test "deepening a pool or walling it in two drives nobody out" {
  set_time_limit(120s)
  var seashore = sample.after(111)
  expect not crabs_between(seashore, 28, 35).is_empty()
  sample.hold(edit seashore, World.step, :chisel, vec2(88, 18), 1s)
  sample.hold(edit seashore, World.step, :mortar, vec2(31, 12), 1500ms)
  sample.run(edit seashore, 10)
  expect survey.signs(seashore).size == 4 and counted(seashore) == []
}

test "a crab that only walks through the briny pool isn't counted" {
  var seashore = sample.after(41)
  before = counted(seashore)
  _ = press(edit seashore, :bucket, vec2(102, 32))
  var has_waded = false
  for _ in 0..900 {
    seashore.step()
    if crab.verdict(seashore.crabs[12], seashore.coast) == :briny { has_waded = true }
  }

  expect has_waded and seashore.crabs[12].legs.column() < 62
  expect counted(seashore) == before
}

test "a boulder is moved only by a press that lands on it" {
  var seashore = World()
  expect press(edit seashore, :boulders, vec2(55, 40)) == :idle
  sample.drag_boulder(edit seashore, World.step, 73, vec2(88, 35))
  expect seashore.boulders.map(rock => rock.at.x.round()) == [38, 88, 100]
}

test "one press plants weed, and the next pulls it up" {
  var seashore = World()
  _ = press(edit seashore, :weed, vec2(88.2, 24))
  expect seashore.weeds.last() == Weed { column: 88, touch: 1 }
  _ = press(edit seashore, :weed, vec2(88.2, 24))
  expect seashore.weeds == World().weeds
}

test "a press at the edge of a plant pulls it up" {
  var seashore = World()
  _ = press(edit seashore, :weed, vec2(28.8, 12))
  expect seashore.weeds.map(plant => plant.column) == [3, 6, 10, 54, 56, 58]
}

test "wherever it lands, a press plants one weed or pulls up some" (places: List<u8>) {
  var seashore = World()
  for place in places {
    before = copy seashore.weeds
    grip = press(edit seashore, :weed, vec2(F32(place) * 0.47 - 4, 20))
    if grip == :planting {
      expect seashore.weeds.size == before.size + 1 and seashore.weeds[..before.size] == before
    } else {
      expect seashore.weeds.size < before.size and seashore.weeds.all(plant => before.has(plant))
    }
  }
}

test "the bucket runs out, and a crab can be scooped back into it" {
  var seashore = World()
  for turn in 0..15 { _ = press(edit seashore, :bucket, vec2(F32(turn) * 5, 50)) }
  expect seashore.crabs.size == 24 and crabs_in_bucket(seashore) == 0
  _ = press(edit seashore, :bucket, vec2(10, 51))
  expect crabs_in_bucket(seashore) == 1
}

data Stroke { tool: Tool, from: (i8, i8), to: (i8, i8) }

test "no use of the tools cuts through the slab or builds above it" (strokes: List<Stroke>) {
  set_time_limit(120s)
  var seashore = World()
  for stroke in strokes[..min(strokes.size, 6)] {
    from = vec2(F32(stroke.from.0), F32(stroke.from.1))
    to = vec2(F32(stroke.to.0), F32(stroke.to.1))
    sample.hold(edit seashore, World.step, stroke.tool, from, 1s / 3, to: to)
  }

  for column, stack in seashore.coast.columns {
    expect 2 < slab.to_cells(stack.floor) < slab.rim(slab.middle_of(column)) + 0.01
  }
}

// A place along the shore, from 2 cells under the height at which a tool starts to 6 cells over it.
fn near_start(seashore: World, tool: Tool, along: u8, up: u8) -> Vec2 {
  x = F32(along) * 0.47 - 4
  floor = slab.to_cells(seashore.coast.columns[slab.column_at(x)].floor)
  vec2(x, (if tool == :chisel { floor } else { slab.rim(x) + 3 }) + (F32(up % 33) / 4 - 2))
}

test "along any path, Chip and Fill do nothing until they've come low enough, and then never stop" (
  path: [(u8, u8); 8],
) {
  (tool, working) = each((Tool.chisel, Grip.chipping), (Tool.mortar, Grip.filling))
  var seashore = World(), model = World(), grip = Grip.idle, has_started = false
  for index, (along, up) in path {
    at = near_start(seashore, tool, along, up)
    if index == 0 { grip = press(edit seashore, tool, at) } else { grip.work(edit seashore, at) }

    if up % 33 <= 8 { has_started = true }
    if has_started {
      var steady = copy working
      for _ in 0..(if index == 0 { 6 } else { 1 }) { steady.work(edit model, at) }
    }

    expect sample.are_alike(seashore, model)
  }
}
