// What happens while the world waits at high water.
import shading { vec2 }
import ../rules/shore { Pool }
import ../rules/water { cell_size }
import ./hand { Tool }
import ./sample
import ./slab
import ./world { World }
import ./weed

test "left alone for five minutes, at any high water, nothing changes" {
  before = sample.after(each(0, 80, 160))
  var waited = copy before
  sample.wait(edit waited, 300)
  expect sample.are_alike(waited, before)
}

test "the sea fills a new hollow within three seconds, give or take its swell" {
  var seashore = sample.after(each(0, 80))
  sample.hold(edit seashore, World.wait, :chisel, vec2(88.5, 17.3), 2s)
  expect seashore.coast.columns[88].floor < 17 * cell_size
  sample.wait(edit seashore, 3)
  sample.expect_level_sea(seashore)
}

test "a crab lands on the floor, whether it's dropped from the sky or the floor is chipped away" {
  var seashore = sample.after(each(0, 80))
  places = seashore.crabs.map(one => one.legs.x)
  sample.hold(edit seashore, World.wait, :chisel, vec2(seashore.crabs[0].at().x, 5), 3s)
  for x in [1, 60, 110] { _ = hand.press(edit seashore, :bucket, vec2(F32(x), 91)) }
  sample.wait(edit seashore, 10)
  expect seashore.crabs.size == 15 and seashore.crabs[..12].map(one => one.legs.x) == places
  for one in seashore.crabs {
    expect (one.at().y - slab.ground(seashore.coast, one.at().x)).abs() < 0.01
  }
}

test "a rock falls, weed doesn't grow, and neither stirs the water or the crabs" {
  before = sample.after(80)
  var seashore = copy before
  sample.drag_boulder(edit seashore, World.wait, 73, vec2(88, 50))
  expect seashore.boulders[1].at.y > 49
  _ = hand.press(edit seashore, :weed, vec2(88, 24))
  sample.wait(edit seashore, 60)
  expect seashore.boulders[1].at.y < 28 and seashore.weeds.last()?.height == weed.stub_height
  expect seashore.coast == before.coast and seashore.crabs == before.crabs
}

test "pools that the sea can't reach keep all that they have while it fills a hollow" {
  var seashore = World { ..World(), coast: slab.shore_at_tide(12) }
  seashore.coast.change(20, :reshape(60 * cell_size))
  for x in 46..60 { seashore.coast.change(x, :evaporate(cell_size / 2)) }
  for x in 80..96 { seashore.coast.change(x, :warm(24, 40, cell_size)) }
  seashore.unsettled_steps = 1
  sample.wait(edit seashore, 1)
  stretches = [Pool { from: 21, to: 43 }, Pool { from: 43, to: 70 }, Pool { from: 70, to: 112 }]
  before = stretches.map(stretch => contents(seashore, stretch))
  sample.hold(edit seashore, World.wait, :chisel, vec2(12, 5), 1s)
  sample.wait(edit seashore, 10)
  expect slab.to_cells(seashore.coast.columns[12].level()) > 29
  expect stretches.map(stretch => contents(seashore, stretch)) == before
}

fn contents(seashore: World, stretch: Pool) -> water.Water {
  var whole = water.Water {}
  for stack in seashore.coast.columns[stretch.from..stretch.to] {
    for cell in stack.cells { whole.add(cell) }
  }

  whole
}

test "a press counts as a touch just when it changes something" (tool: Tool, x: u8, y: u8) {
  var seashore = World()
  _ = hand.press(edit seashore, tool, vec2(F32(x % 112), F32(y % 64)))
  expect (seashore.touches > 0)
    == not sample.are_alike(World { ..seashore, touches: 0, unsettled_steps: 0 }, World())
}

test "a press that leaves a boulder where it lies isn't a touch" {
  var seashore = World()
  expect hand.press(edit seashore, :boulders, vec2(100, 25)) == :carrying(2)
  expect seashore.touches == 0
}
