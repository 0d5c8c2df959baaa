// A crab's whims, and how its body follows them. Its Walker decides where it may really go.
import random { Rng }
import shading { Vec2, clamp, mix, vec2 }
import ../rules/limits { Limits }
import ../rules/reason { Reason }
import ../rules/shore { Pool, Shore }
import ../rules/walker { Spot, Walker }
import ../rules/water { cell_size }
import ./slab
import ./weather { Weather, step_seconds }

pub table Species | title: Str | least_salt: u8 | most_salt: u8 | most_degrees: u8
    | least_oxygen: u8 {
  green  | "Green crab"  | 18 | 52 | 32 | 30
  purple | "Purple crab" | 24 | 47 | 29 | 60
  red    | "Red crab"    | 30 | 43 | 26 | 45
}

pub fn Species.bounds(self) -> Limits {
  Limits {
    least_salt: @least_salt,
    most_salt: @most_salt,
    most_degrees: @most_degrees,
    least_oxygen: @least_oxygen,
  }
}

// How many drops a crab strips of oxygen in each step.
const breath = 25

// How many drops it walks in a step, from the steepest climb to the greatest hurry.
const shortest_stride = cell_size / 1000
const longest_stride = cell_size / 10

// How long a crab has to be without its pool before it counts as driven out.
const grace_steps = weather.steps_a_second

// The pool that a crab has lost, in which step of the world, and why.
pub data Loss { species: Species, pool: Pool, step: Int, why: Reason }

// `y` is the height of its feet. `gait` grows as it moves, and swings its legs. It has a `loss`
// only while its grace lasts, and has then had no cell for `steps_without` steps in a row.
pub type Crab {
  pub readonly id: Int,
  pub readonly species: Species,
  pub readonly legs: Walker,
  pub readonly loss: Loss? = none,
  pub readonly steps_without: Int = 0,
  y: F32,
  pub readonly tilt: F32 = 0,
  pub readonly gait: F32 = 0,
  fall_speed: F32 = 0,
  steps_to_whim: Int = 0,
}
  // A crab walks by its own species' limits.
  claim @legs.bounds.least_salt == @species.least_salt
    and @legs.bounds.most_salt == @species.most_salt
  claim @legs.bounds.most_degrees == @species.most_degrees
  claim @legs.bounds.least_oxygen == @species.least_oxygen

pub fn Crab.new(id: Int, at: Vec2) -> Crab {
  claim result.id == id and result.legs.home is none and result.loss is none

  species = Species.all[id % Species.all.size]
  x = slab.to_drops(clamp(at.x, 0.5, F32(slab.width) - 0.5))
  Crab { id, species, legs: Walker(species.bounds(), x), y: at.y }
}

pub fn Crab.at(self) -> Vec2 { vec2(slab.to_cells(@legs.x), @y) }
pub fn Crab.is_falling(self) -> Bool { @fall_speed > 0 }
fn Crab.row(self) -> Int { (@y + 0.5).to_int_clamped(0, 1000) }

pub fn Crab.breathe(self, edit coast: Shore) {
  claim shore.keeps_salt(old coast, coast) and shore.keeps_rock(old coast, coast)
  claim shore.keeps_others(old coast, coast, @legs.x / cell_size)

  coast.change(@legs.column(), :aerate(@row(), 0, breath))
}

// The crab's rule, for one step on this coast. It stays in a pool that has a cell for its species,
// and it walks nearer to such a cell without leaping. While it's in the air it only drops.
pub spec fn is_fair_step(before: Crab, after: Crab, coast: Shore) -> Bool {
  if after.id != before.id or after.species != before.species { return false }
  if after.is_falling() { return after.legs == before.legs }
  if before.legs.x / cell_size >= coast.columns.size { return false }

  (bounds, legs) = (before.species.bounds(), after.legs)
  pool = coast.pool_at(before.legs.x / cell_size)
  can_stay = walker.has_refuge(coast, bounds, pool)
  legs.is_leaving == not can_stay
    and legs.home == before.legs.next_home(coast, pool)
    and (if can_stay { pool.has(legs.x / cell_size) and pool.has(legs.goal.column) })
    and (if not can_stay
        and before.legs.home is some(home)
        and walker.has_refuge(coast, bounds, home) {
          home.has(legs.goal.column)
        })
    and (if walker.has_refuge(coast, bounds, Pool { from: 0, to: coast.columns.size }) {
      walker.is_refuge(coast, bounds, legs.goal)
    })
    and legs.distance_to(legs.goal) <= max(before.legs.distance_to(legs.goal) - shortest_stride, 0)
    and (legs.x - before.legs.x).abs() <= longest_stride
}

// Whether it loses its pool in this step.
spec fn is_new_loss(before: Crab, after: Crab, coast: Shore) -> Bool {
  not after.is_falling() and before.legs.is_driven_out(coast)
}

// The pool whose loss a step has to judge, and how many steps the crab has been without a cell. The
// loss is a new one, or the one that the crab already had.
spec fn loss_to_judge(before: Crab, after: Crab, coast: Shore) -> (Pool, Int)? {
  if is_new_loss(before, after, coast) and before.legs.home is some(pool) { return (pool, 0) }
  if before.loss is some(loss) { (loss.pool, before.steps_without) } else { none }
}

// A new loss notes the crab's kind and pool, this step, and the reason as it is now. An old one is
// never rewritten.
pub spec fn is_true_loss(loss: Loss, before: Crab, after: Crab, coast: Shore, now: Int) -> Bool {
  if not is_new_loss(before, after, coast) { return before.loss == loss }
  loss.species == before.species
    and before.legs.home == loss.pool
    and loss.step == now
    and reason.is_why(loss.why, coast, loss.pool, before.legs.bounds)
}

// Whether there's a cell for it in the pool that it lost, with all that's now joined to that, or in
// water that it has reached.
spec fn has_shelter(one: Crab, lost: Pool, coast: Shore, must_last: Bool) -> Bool {
  if not (0 <= lost.from < lost.to <= coast.columns.size) { return false }
  joined = Pool { from: coast.pool_at(lost.from).from, to: coast.pool_at(lost.to - 1).to }
  is_shelter(one, joined, coast, must_last)
    or (not one.is_falling()
      and one.legs.x / cell_size < coast.columns.size
      and is_shelter(one, coast.pool_at(one.legs.x / cell_size), coast, must_last))
}

spec fn is_shelter(one: Crab, pool: Pool, coast: Shore, must_last: Bool) -> Bool {
  walker.has_refuge(coast, one.species.bounds(), pool) and (if must_last { coast.is_lasting(pool) })
}

// A crab counts 60 steps after it loses its pool, if it has had no cell in any of them.
pub spec fn is_counted(before: Crab, after: Crab, coast: Shore) -> Bool {
  loss_to_judge(before, after, coast) is some((pool, steps))
    and steps == 60
    and not has_shelter(after, pool, coast, false)
}

// Its second runs on in each step, even while it falls. A cell in a pool or the sea ends that. One
// in water that's only running off starts it again, since the crab is about to lose that too.
pub spec fn is_fair_grace(before: Crab, after: Crab, coast: Shore, now: Int) -> Bool {
  (pool, steps) = loss_to_judge(before, after, coast) else return after.loss is none
  if has_shelter(after, pool, coast, true) or is_counted(before, after, coast) {
    return after.loss is none
  }

  after.loss is some(kept)
    and is_true_loss(kept, before, after, coast, now)
    and after.steps_without == (if has_shelter(after, pool, coast, false) { 0 } else { steps + 1 })
}

// `taken` has the spots that crabs have chosen. Returns its loss at the moment when it counts as
// driven out.
pub fn Crab.step(edit self, coast: Shore, sky: Weather, taken: [Spot], edit rng: Rng) -> Loss? {
  claim is_fair_step(old self, self, coast) and is_fair_grace(old self, self, coast, sky.steps)
  claim (result is not none) == is_counted(old self, self, coast)
  claim if result is some(counted) { is_true_loss(counted, old self, self, coast, sky.steps) }

  home = copy @legs.home
  if @walk(coast, sky.floods(), taken, edit rng) and home is some(pool) {
    why = reason.why_lost(coast, pool, @legs.bounds)
    @loss = Loss { species: @species, pool, step: sky.steps, why }
    @steps_without = 0
  }

  loss = @loss.take() else return none
  if @finds_shelter(coast, loss.pool, true) { return none }
  @steps_without = if @finds_shelter(coast, loss.pool, false) { 0 } else { @steps_without + 1 }
  if @steps_without == grace_steps + 1 { return loss }
  @loss = loss
  none
}

fn Crab.finds_shelter(self, coast: Shore, lost: Pool, must_last: Bool) -> Bool {
  require 0 <= lost.from < lost.to <= coast.columns.size
  claim result == has_shelter(self, lost, coast, must_last)

  joined = Pool { from: coast.pool_at(lost.from).from, to: coast.pool_at(lost.to - 1).to }
  @can_shelter_in(coast, joined, must_last)
    or (not @is_falling() and @can_shelter_in(coast, coast.pool_at(@legs.column()), must_last))
}

fn Crab.can_shelter_in(self, coast: Shore, pool: Pool, must_last: Bool) -> Bool {
  claim result == is_shelter(self, pool, coast, must_last)

  walker.can_live_in(coast, @legs.bounds, pool) and (not must_last or coast.is_lasting(pool))
}

// Returns true at the moment when it loses its home.
fn Crab.walk(edit self, coast: Shore, flood: Int, taken: [Spot], edit rng: Rng) -> Bool {
  claim is_fair_step(old self, self, coast)
  claim @loss == old @loss and @steps_without == old @steps_without
  claim result == (not @is_falling() and (old @legs).is_driven_out(coast))

  @move_body(coast, true)
  if @is_falling() { return false }

  var wish = @legs.goal
  @steps_to_whim -= 1
  if @steps_to_whim <= 0 and not @legs.is_leaving {
    @steps_to_whim = rng.between(60, 240)
    wish = @whim(coast, flood, taken, edit rng)
  }

  before = @at().x
  stride = slab.to_drops(@pace(coast) * step_seconds).clamp(shortest_stride, longest_stride)
  is_driven_out = @legs.step(coast, wish, stride)
  @gait += (@at().x - before) * (1 + @tilt.abs())
  is_driven_out
}

// ## Whims

// In the sea it follows the tide toward its haunt. In a pool it looks nearby for elbow room.
fn Crab.whim(self, coast: Shore, flood: Int, taken: [Spot], edit rng: Rng) -> Spot {
  pool = coast.pool_at(@legs.column())
  around = if pool.from == 0 { min(@haunt(coast, flood), pool.to - 4) } else { @legs.column() }
  var choices = List<Spot>()
  for _ in 0..5 {
    column = (around + rng.between(-5, 5)).clamp(pool.from, pool.to - 1)
    if @lowest_refuge(coast, column) is some(spot) { choices.push(spot) }
  }

  choices.min_by(spot => discomfort(coast, spot, taken)) else @legs.goal
}

// With each flood it takes a fancy to a different hollow, which may be one that a child has made.
fn Crab.haunt(self, coast: Shore, flood: Int) -> Int {
  hollows = slab.hollow_columns(coast)
  if hollows.is_empty() { return @legs.column() }
  fancy = shading.fract(F32(@id) * 0.618 + F32(flood) * 0.37)
  hollows[(fancy * F32(hollows.size)).to_int_clamped(0, hollows.size - 1)]
}

fn Crab.lowest_refuge(self, coast: Shore, column: Int) -> Spot? {
  stack = coast.columns[column]
  for row in stack.bottom_row()..=stack.top_row() {
    spot = Spot { column, row }
    if walker.is_refuge(coast, @legs.bounds, spot) { return spot }
  }

  none
}

// A crab would rather not be crowded, or have its back out of the water.
fn discomfort(coast: Shore, spot: Spot, taken: [Spot]) -> Int {
  crowding = taken.sum(other => max(3 - (other.column - spot.column).abs(), 0))
  crowding + (if coast.columns[spot.column].depth < 3 * cell_size / 2 { 5 } else { 0 })
}

// ## The body

// In cells a second. It hurries when it has far to go, and slows down on a slope.
fn Crab.pace(self, coast: Shore) -> F32 {
  is_hurrying = @legs.is_leaving or (@legs.goal.column - @legs.column()).abs() > 4
  speed: F32 = if is_hurrying { 4.6 } else { 1.7 }
  speed * (0.8 + shading.random(@id) * 0.5) / vec2(1, slab.slope(coast, @at().x)).length()
}

// Whether it's the same crab, in the same place along the shore, with the same home and loss.
pub spec fn stays_put(before: Crab, after: Crab) -> Bool {
  after.id == before.id
    and after.legs == before.legs
    and after.loss == before.loss
    and after.steps_without == before.steps_without
}

// While the world waits, it only drops to the floor.
pub fn Crab.land(edit self, coast: Shore) {
  claim stays_put(old self, self)

  @move_body(coast, false)
}

// It walks on the floor, paddles up to a goal that's above the floor, and falls through the air.
fn Crab.move_body(edit self, coast: Shore, may_paddle: Bool) {
  ground = slab.ground(coast, @at().x)
  surface = max(slab.to_cells(coast.columns[@legs.column()].level()), ground)
  if @y > surface + 1.5 or (@fall_speed > 0 and @y > surface) {
    @fall_speed += 70 * step_seconds
    @y = max(@y - @fall_speed * step_seconds, ground)
    return
  }

  is_paddling = may_paddle
    and @legs.goal.row > coast.columns[@legs.goal.column].bottom_row()
    and not @legs.is_leaving
  wanted = if is_paddling { max(min(F32(@legs.goal.row), surface - 0.9), ground) } else { ground }
  @fall_speed = 0
  @y = max(@y + clamp((wanted - @y) * 0.5, -0.11, 0.05), ground)

  is_afloat = @y > ground + 0.6
  if is_afloat { @gait += 2 * step_seconds }
  @tilt = mix(@tilt, if is_afloat { 0 } else { slab.slope(coast, @at().x).atan() }, 0.15)
}
