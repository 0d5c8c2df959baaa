import shading { vec2 }
import ./sample
import ./survey

fn hold(edit seashore: World, tool: Tool, from: Vec2, to: Vec2, steps: Int = 60) {
  grip = press(edit seashore, tool, from)
  for _ in 0..steps {
    seashore.step()
    grip.work(edit seashore, to)
  }
}

test "a hollow that's chipped before the tide goes out becomes a refuge" {
  var seashore = World()
  hold(edit seashore, :chisel, vec2(70, 19), vec2(70, 19))
  sample.run(edit seashore, 35)
  [_, _, made, _] = survey.reports(seashore) else panic("there should be four pools")
  expect made.pool.has(70) and made.verdict == :livable and made.crab_count >= 5
}

test "mortar divides a pool in two" {
  var seashore = World()
  hold(edit seashore, :mortar, vec2(31, 12), vec2(31, 12), steps: 90)
  sample.run(edit seashore, 25)
  expect survey.reports(seashore).count(report => report.pool.to < 42) == 2
}

test "a boulder is moved only by a press that lands on it" {
  var seashore = World()
  expect press(edit seashore, :boulders, vec2(55, 40)) == :idle
  hold(edit seashore, :boulders, vec2(73, 25), vec2(88, 35))
  expect seashore.boulders.map(rock => rock.at.x.round()) == [38, 88, 100]
}

test "one press plants weed, and the next pulls it up" {
  var seashore = World()
  _ = press(edit seashore, :weed, vec2(88.2, 24))
  expect seashore.weeds.last() == Weed { column: 88 }
  _ = press(edit seashore, :weed, vec2(88.2, 24))
  expect seashore.weeds == World().weeds
}

test "the bucket runs out, and a crab can be scooped back into it" {
  var seashore = World()
  for turn in 0..15 { _ = press(edit seashore, :bucket, vec2(F32(turn) * 5, 50)) }
  expect seashore.crabs.size == 24 and crabs_in_bucket(seashore) == 0
  _ = press(edit seashore, :bucket, vec2(10, 51))
  expect crabs_in_bucket(seashore) == 1
}

data Stroke { tool: Tool, from: (i8, i8), to: (i8, i8) }

test "no use of the tools cuts through the slab or builds above it" (strokes: List<Stroke>) {
  set_time_limit(120s)
  var seashore = World()
  for stroke in strokes[..min(strokes.size, 6)] {
    (from, to) = (stroke.from, stroke.to)
    hold(
      edit seashore,
      stroke.tool,
      vec2(F32(from.0), F32(from.1)),
      vec2(F32(to.0), F32(to.1)),
      steps: 20,
    )
  }

  for column, stack in seashore.coast.columns {
    expect 2 < slab.to_cells(stack.floor) < slab.rim(slab.middle_of(column)) + 0.01
  }
}
