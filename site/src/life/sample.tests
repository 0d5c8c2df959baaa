// Worlds for tests, and what tests do to them.
import shading { Vec2, vec2 }
import ../rules/shore { Shore }
import ../rules/water { Amount, cell_size }
import ./hand { Grip, Tool }
import ./session { Session }
import ./slab
import ./weather
import ./world { World }

pub fn run(edit running: World, seconds: Int) {
  for _ in 0..seconds * weather.steps_a_second { running.step() }
}

// The world when it has been left alone for a while.
pub fn after(seconds: Int) -> World { after_steps(seconds * weather.steps_a_second) }

pub fn after_steps(steps: Int) -> World {
  var untouched = World()
  for _ in 0..steps { untouched.step() }
  untouched
}

// A new shore, on the ebb of the second night. All of its water suits every crab, and five have
// made their home in the shallow pool.
pub fn calm_night() -> World {
  var night = World { ..World(), coast: slab.shore_at_tide(12) }
  for _ in 0..111 * weather.steps_a_second { night.sky.step() }
  night.step()
  night
}

pub fn wait(edit waiting: World, seconds: Int) {
  for _ in 0..seconds * weather.steps_a_second { waiting.wait() }
}

// ## Upsetting the water

// Brings all the water in a stretch to a temperature.
pub fn heat(edit coast: Shore, from: Int, to: Int, degrees: Amount) {
  for (x, row) in cells_in(coast, from, to) { coast.change(x, :warm(row, degrees, cell_size)) }
}

// Takes the oxygen out of all the water in a stretch, or out of the rows that are `under` one.
pub fn stifle(edit coast: Shore, from: Int, to: Int, under: Int = Int.max_value()) {
  for (x, row) in cells_in(coast, from, to) {
    if row < under { coast.change(x, :aerate(row, 0, cell_size)) }
  }
}

// The column and the row of each cell in a stretch.
fn cells_in(coast: Shore, from: Int, to: Int) -> List<(Int, Int)> {
  var cells = List<(Int, Int)>()
  for x in from..to {
    for row in coast.columns[x].bottom_row()..=coast.columns[x].top_row() { cells.push((x, row)) }
  }

  cells
}

// ## Using the tools

// What a child's hand can work on.
pub trait Workplace {
  begin(edit self, tool: Tool, at: Vec2) -> Grip
  go_on(edit self, edit grip: Grip, at: Vec2)
}

World is Workplace {
  fn begin(edit self, tool: Tool, at: Vec2) -> Grip { hand.press(edit self, tool, at) }
  fn go_on(edit self, edit grip: Grip, at: Vec2) { grip.work(edit self, at) }
}

Session is Workplace {
  fn begin(edit self, tool: Tool, at: Vec2) -> Grip { @press(tool, at) }
  fn go_on(edit self, edit grip: Grip, at: Vec2) { @work(edit grip, at) }
}

// Presses with a tool, and holds it there, or at `to`. Meanwhile time passes by `step`, which for a
// World is `World.step` in a tide and `World.wait` in a wait.
pub fn hold<T: Workplace>(
  edit place: T,
  step: fn(edit T),
  tool: Tool,
  at: Vec2,
  time: Duration,
  to: Vec2? = none,
) {
  var grip = place.begin(tool, at)
  for _ in 0..(time.ms() * weather.steps_a_second).ceil_div(1000) {
    step(edit place)
    place.go_on(edit grip, to else at)
  }
}

// Carries the boulder that stands at `from` along the shore to a place, and lets go of it.
pub fn drag_boulder<T: Workplace>(edit place: T, step: fn(edit T), from: F32, to: Vec2) {
  hold(edit place, step, :boulders, vec2(from, 26), 1s, to: to)
}

// ## Checks

// Expects the sea to stand at high water over all that it can reach, give or take its swell.
pub fn expect_level_sea(seashore: World) {
  for stack in seashore.coast.columns[..100] {
    expect (slab.to_cells(stack.level()) - 30).abs() < 0.5
  }
}

// Whether two worlds are exactly the same. Random numbers can only be compared by drawing one.
pub fn are_alike(take a: World, take b: World) -> Bool {
  (a.coast, a.sky, a.crabs, a.weeds, a.boulders, a.heap)
      == (b.coast, b.sky, b.crabs, b.weeds, b.boulders, b.heap)
    and (a.driven_out, a.last_driven_out) == (b.driven_out, b.last_driven_out)
    and (a.touches, a.unsettled_steps) == (b.touches, b.unsettled_steps)
    and a.rng.float() == b.rng.float()
}

pub fn floors(seashore: World) -> List<Int> {
  seashore.coast.columns.map(stack => Int(stack.floor))
}
