// Worlds for tests.
import ./weather
import ./world { World }

pub fn run(edit running: World, seconds: Int) {
  for _ in 0..seconds * weather.steps_a_second { running.step() }
}

// The world when it has been left alone for a while.
pub fn after(seconds: Int) -> World {
  var untouched = World()
  run(edit untouched, seconds)
  untouched
}
