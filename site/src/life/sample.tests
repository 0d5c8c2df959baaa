// Worlds for tests.
import shading { Vec2 }
import ./hand { Tool }
import ./slab
import ./weather
import ./world { World }

pub fn run(edit running: World, seconds: Int) {
  for _ in 0..seconds * weather.steps_a_second { running.step() }
}

// The world when it has been left alone for a while.
pub fn after(seconds: Int) -> World { after_steps(seconds * weather.steps_a_second) }

pub fn after_steps(steps: Int) -> World {
  var untouched = World()
  for _ in 0..steps { untouched.step() }
  untouched
}

// A new shore, on the ebb of the second night. All of its water suits every crab, and five have
// settled in the shallow pool.
pub fn calm_night() -> World {
  var night = World { ..World(), coast: slab.shore_at_tide(12) }
  for _ in 0..111 * weather.steps_a_second { night.sky.step() }
  night.step()
  night
}

// Lets the world wait.
pub fn settle(edit waiting: World, seconds: Int) {
  for _ in 0..seconds * weather.steps_a_second { waiting.settle() }
}

// Holds a tool in one place while the world waits.
pub fn hold(edit waiting: World, tool: Tool, at: Vec2, seconds: Int) {
  var grip = hand.press(edit waiting, tool, at)
  for _ in 0..seconds * weather.steps_a_second {
    waiting.settle()
    grip.work(edit waiting, at)
  }
}

// Carries a boulder to a place, and lets go of it.
pub fn drag(edit waiting: World, from: Vec2, to: Vec2) {
  var grip = hand.press(edit waiting, :boulders, from)
  for _ in 0..weather.steps_a_second { grip.work(edit waiting, to) }
}

// Whether two worlds are exactly the same. Random numbers can only be compared by drawing one.
pub fn are_alike(take a: World, take b: World) -> Bool {
  (a.coast, a.sky, a.crabs, a.weeds, a.boulders, a.heap)
      == (b.coast, b.sky, b.crabs, b.weeds, b.boulders, b.heap)
    and (a.driven_out, a.last_driven_out) == (b.driven_out, b.last_driven_out)
    and (a.touches, a.unsettled_steps) == (b.touches, b.unsettled_steps)
    and a.rng.float() == b.rng.float()
}

pub fn floors(seashore: World) -> List<Int> {
  seashore.coast.columns.map(stack => Int(stack.floor))
}
