// Worlds for tests.
import ./slab
import ./weather
import ./world { World }

pub fn run(edit running: World, seconds: Int) {
  for _ in 0..seconds * weather.steps_a_second { running.step() }
}

// The world when it has been left alone for a while.
pub fn after(seconds: Int) -> World { after_steps(seconds * weather.steps_a_second) }

pub fn after_steps(steps: Int) -> World {
  var untouched = World()
  for _ in 0..steps { untouched.step() }
  untouched
}

// A new shore, on the ebb of the second night. All of its water suits every crab, and five have
// settled in the shallow pool.
pub fn calm_night() -> World {
  var night = World { ..World(), coast: slab.shore_at_tide(12) }
  for _ in 0..111 * weather.steps_a_second { night.sky.step() }
  night.step()
  night
}
