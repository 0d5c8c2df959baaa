// What happens when a later world's building is put on an earlier one.
import shading { vec2 }
import ../rules/shore
import ./hand
import ./sample
import ./slab
import ./weed
import ./world { World }

test "the sea fills a kept hollow, and the crabs that stood over it sink to its floor" {
  var later = sample.after(80), seashore = World()
  sample.hold(edit later, World.wait, :chisel, vec2(88.5, each(17.3, 0)), 3s)
  hand.rebuild(edit seashore, later)
  expect sample.floors(seashore) == sample.floors(later)
  sample.wait(edit seashore, 3)
  sample.expect_level_sea(seashore)
  sample.wait(edit seashore, 7)
  expect seashore.crabs.map(one => one.legs) == World().crabs.map(one => one.legs)
  for one in seashore.crabs {
    expect (one.at().y - slab.ground(seashore.coast, one.at().x)).abs() < 0.01
  }
}

test "a kept boulder stirs nothing, just as one that's dragged in the wait" {
  var later = sample.after(20), kept = World(), dragged = World()
  sample.drag_boulder(edit later, World.wait, 73, vec2(88, 50))
  sample.drag_boulder(edit dragged, World.wait, 73, vec2(88, 50))
  hand.rebuild(edit kept, later)
  expect sample.are_alike(kept, dragged)
}

test "kept weed is as tall as it was, and what was planted since is a stub, even in an old spot" {
  var seashore = World()
  _ = hand.press(edit seashore, :weed, vec2(40, 20))
  sample.run(edit seashore, 2)
  young = seashore.weeds[7].height

  var later = copy seashore
  for x in [27.5, 27.5, 54.5, 48.5] { _ = hand.press(edit later, :weed, vec2(F32(x), 20)) }
  sample.run(edit later, 10)
  expect weed.stub_height < young < weed.full_height
  expect later.weeds.all(plant => plant.height == weed.full_height)

  hand.rebuild(edit seashore, later)
  expect seashore.weeds.map(plant => plant.column) == [3, 6, 10, 56, 58, 40, 27, 48]
  expect seashore.weeds.map(plant => plant.height) == [5, 5, 5, 5, 5, young, 1.5, 1.5]
}

test "the sea takes the water off a kept filling, and even a pit's leaves no pool above the tide" {
  var seashore = World()
  for x in [91, 94, 97] {
    sample.hold(edit seashore, World.wait, :chisel, vec2(F32(x), 5), 3s)
  }

  sample.hold(edit seashore, World.wait, :chisel, vec2(111, 32), 1s)
  sample.wait(edit seashore, 10)

  var later = copy seashore
  for x in 82..=104 {
    sample.hold(edit later, World.wait, :mortar, vec2(F32(x), 24), 2s)
  }

  hand.rebuild(edit seashore, later)
  sample.wait(edit seashore, 3)
  sample.expect_level_sea(seashore)
  expect seashore.coast.columns[106..].all(stack => stack.depth < shore.least_depth)
}

test "the whole slab can be dug out, or filled back in, and the sea is level in three seconds" {
  set_time_limit(2m)
  var dug = World()
  for x in 8..slab.width by 4 {
    sample.hold(edit dug, World.wait, :chisel, vec2(F32(x), 0), 4s)
  }

  sample.wait(edit dug, 10)

  var (seashore, later) = each((World(), copy dug), (copy dug, World()))
  hand.rebuild(edit seashore, later)
  expect sample.floors(seashore) == sample.floors(later)
  sample.wait(edit seashore, 3)
  sample.expect_level_sea(seashore)
}
