// Crabs that share a spot are shown in a heap, so that a child can count them and pick one out.
// Only the picture and the bucket go by this. The crabs themselves walk through each other.
import shading { Vec2, clamp, direction, mix, saturate, smoothstep, vec2 }
import ../rules/column { Column }
import ../rules/shore { Pool, Shore }
import ./crab { Crab }
import ./slab

// How far apart the middles of two full-sized crabs are kept, in cells.
const elbow_room: F32 = 2.6

// A crowd is drawn smaller, so that it fits in its pool.
const least_scale: F32 = 0.72

// From a full-sized crab's feet to the top of its eyes.
const crab_height: F32 = 1.7

// How much of the way back to its true place a crab is drawn in a step, before it's shoved again.
const pull: F32 = 0.1
const shoves_a_step = 16

// Two crabs aren't shoved if their feet are so far apart that they can't touch, however they lean,
// or if they overlap too little to see.
const out_of_reach = elbow_room + 2
const least_overlap: F32 = 0.01

// Two that are shown on the wrong sides of each other slip past once their true places are this far
// apart. That's sooner if there's no room to climb over.
const slip_distance = elbow_room * 1.5
const cramped_slip_distance = elbow_room * 1.25

// A shove leans up or down, so that a row can become a heap, and a little to one side, so that two
// in the very same place can part. Heights that are `level_within` of each other count as level.
const climb: F32 = 0.3
const sidestep: F32 = 0.01
const level_within: F32 = 0.1

// How a crab is shown.
pub data Pose { feet: Vec2, tilt: F32, scale: F32 }

pub fn Pose.middle(self) -> Vec2 { @feet + vec2(0, @scale).rotate(direction(@tilt)) }

// How a pose differs from the truth.
data Nudge { by: Vec2 = vec2(0, 0), turn: F32 = 0, scale: F32 = 1 }

// Each crab's nudge, by its id.
pub type Huddle { nudges: Map<Int, Nudge> = Map() }

pub fn Huddle.new() -> Huddle { Huddle {} }
pub fn Huddle.forget(edit self, id: Int) { _ = @nudges.swap_remove(id) }

pub fn Huddle.pose_of(self, one: Crab) -> Pose {
  nudge = @nudges.get(one.id) else Nudge {}
  Pose { feet: one.at() + nudge.by, tilt: one.tilt + nudge.turn, scale: nudge.scale }
}

pub fn Huddle.step(edit self, crabs: [Crab], coast: Shore) {
  lodgers = crabs.map(one => Lodger(one, @pose_of(one), crabs, coast))
  var bodies =
    List.filled_by(crabs.size, index => Body(crabs[index], lodgers[index], lodgers, coast))

  // The last rounds lift a tall heap off those at its bottom, which it would otherwise squash.
  for round in 0..shoves_a_step {
    if not shove_apart(edit bodies, coast, round >= shoves_a_step / 2) { break }
  }

  for index, one in crabs {
    pose = bodies[index].pose
    @nudges[one.id] = Nudge {
      by: pose.feet - one.at(),
      turn: pose.tilt - one.tilt,
      scale: pose.scale,
    }
  }
}

// ## Who has room

// From the first column of a pool that has a cell for some crab, to the last.
data Haven { first: Int, last: Int }

// A crab before any shoving, and the water that it has to share.
data Lodger { pose: Pose, pool: Pool, haven: Haven? }

fn Lodger.new(one: Crab, last: Pose, crabs: [Crab], coast: Shore) -> Lodger {
  pool = coast.pool_at(one.legs.column())
  Lodger { pose: eased(one, last, crabs, coast), pool, haven: haven_in(pool, one, coast) }
}

// Eases a crab from how it was last shown toward how it should be.
fn eased(one: Crab, last: Pose, crabs: [Crab], coast: Shore) -> Pose {
  var crowd: F32 = -1
  for other in crabs { crowd += smoothstep(5, 2, (other.at() - one.at()).length()) }

  // Away from its true place it leans with the rock that's under it, or stands upright on a heap.
  ground = slab.ground(coast, last.feet.x)
  lean = slab.slope(coast, last.feet.x).atan() * smoothstep(1.5, 0.5, last.feet.y - ground)
  tilt = mix(one.tilt, lean, saturate((last.feet - one.at()).length()))

  Pose {
    feet: last.feet.mix(one.at(), pull),
    tilt: mix(last.tilt, tilt, pull),
    scale: mix(last.scale, mix(1, least_scale, smoothstep(0, 3, crowd)), pull),
  }
}

fn haven_in(pool: Pool, one: Crab, coast: Shore) -> Haven? {
  columns = coast.columns[pool.from..pool.to]
  first = try columns.find_where(stack => suits(stack, one))
  last = try columns.find_last_where(stack => suits(stack, one))
  Haven { first: pool.from + first, last: pool.from + last }
}

fn suits(stack: Column, one: Crab) -> Bool {
  stack.cells.any(cell => one.legs.bounds.judge(cell) == :livable)
}

// Whether its pool is wide enough for all the crabs in it, and its haven for those that have no
// other water to go to.
fn Lodger.has_room(self, lodgers: [Lodger]) -> Bool {
  haven = @haven else return false
  var in_pool: F32 = 0, in_haven: F32 = 0
  for other in lodgers {
    if other.pool != @pool { continue }
    in_pool += other.pose.scale
    if other.haven is some(own) and haven.first <= own.first and own.last <= haven.last {
      in_haven += other.pose.scale
    }
  }

  // A row is measured between the middles of the crabs at its two ends.
  (in_pool - @pose.scale) * elbow_room <= F32(@pool.to - @pool.from - 1)
    and (in_haven - @pose.scale) * elbow_room <= F32(haven.last + 1 - haven.first)
}

// ## One body

// A crab as it's shoved about. Its feet stay from `left` to `right`, which are the ends of its
// pool, and under its `ceiling`, which is infinite if it may climb out of the water.
data Body { pose: Pose, true_x: F32, left: F32, right: F32, ceiling: F32 }

fn Body.new(one: Crab, lodger: Lodger, lodgers: [Lodger], coast: Shore) -> Body {
  (pose, pool) = (lodger.pose, lodger.pool)
  (from, to) = if one.legs.is_leaving { (0, slab.width) } else { (pool.from, pool.to) }

  // Crabs that have room side by side don't climb out of the water. One that's already out sinks
  // back as it's pulled toward its true place.
  surface = slab.to_cells(coast.columns[one.legs.column()].level())
  highest = max(surface - crab_height * pose.scale, pose.feet.y)

  Body {
    pose,
    true_x: one.at().x,
    left: min(F32(from) + 0.5, pose.feet.x),
    right: max(F32(to) - 0.5, pose.feet.x),
    ceiling: if lodger.has_room(lodgers) { highest } else { F32.infinity() },
  }
}

// In a crowd it stands a little clear of the rock, so that a refuge's mark doesn't hide it.
fn Body.floor_at(self, x: F32, coast: Shore) -> F32 { slab.ground(coast, x) + (1 - @pose.scale) }

fn Body.has_headroom(self) -> Bool { @ceiling > @pose.feet.y + 1 }

fn Body.shove(edit self, by: Vec2, coast: Shore) {
  @glide(by)
  @rise_from_rock(coast)
  @keep_in_bounds(coast)
}

// As much of a lift as would pass the ceiling goes sideways instead, so that a heap spreads out.
fn Body.glide(edit self, by: Vec2) {
  @pose.feet += by
  excess = min(@pose.feet.y - @ceiling, by.y)
  if excess > 0 { @pose.feet += vec2(shading.sign(by.x), -1) * excess }
}

// It comes out square to the slope, and so slides along rock that it's shoved into.
fn Body.rise_from_rock(edit self, coast: Shore) {
  sunk = @floor_at(@pose.feet.x, coast) - @pose.feet.y
  if sunk > 0 {
    outward = vec2(-slab.slope(coast, @pose.feet.x), 1)
    @pose.feet += outward * (sunk / outward.length_squared())
  }
}

// Only the rock that it ends up on may hold it above its ceiling. The rock beyond its pool's end
// mustn't lever it up.
fn Body.keep_in_bounds(edit self, coast: Shore) {
  @pose.feet.x = clamp(@pose.feet.x, @left, @right)
  if @pose.feet.y <= @ceiling { return }
  @pose.feet.y = min(@pose.feet.y, max(@ceiling, @floor_at(@pose.feet.x, coast)))
}

// ## Two bodies

// Returns whether any two were shoved. If it `only_lifts`, the upper of two gives way.
fn shove_apart(edit bodies: List<Body>, coast: Shore, only_lifts: Bool) -> Bool {
  var is_crowded = false
  for later in 1..bodies.size {
    for earlier in 0..later {
      (a, b) = (bodies[earlier].pose, bodies[later].pose)
      if (b.feet.x - a.feet.x).abs() > out_of_reach { continue }
      gap = b.middle() - a.middle()
      overlap = elbow_room * (a.scale + b.scale) / 2 - gap.length()
      if overlap < least_overlap or slip_past(bodies[earlier], bodies[later], gap) { continue }

      way = way_out(gap)
      later_share = if only_lifts { (1 + way.y) / 2 } else { 0.5 }
      bodies[earlier].shove(way * (overlap * (later_share - 1)), coast)
      bodies[later].shove(way * (overlap * later_share), coast)
      is_crowded = true
    }
  }

  is_crowded
}

// Whether two that block each other's way are let through. `gap` runs from a to b, as shown.
fn slip_past(a: Body, b: Body, gap: Vec2) -> Bool {
  can_climb = a.has_headroom() and b.has_headroom()
  true_gap = b.true_x - a.true_x
  true_gap * gap.x < 0
    and true_gap.abs() > (if can_climb { slip_distance } else { cramped_slip_distance })
}

// The way that the later of two is shoved. If they're about level, it's the one that climbs.
fn way_out(gap: Vec2) -> Vec2 {
  is_lower = gap.y < -level_within
  (gap + vec2(sidestep, if is_lower { -climb } else { climb })).normalize_or_zero()
}
