// Crabs that share a spot are shown in a heap, so that a child can count them and pick one out.
// Only the picture and the bucket go by this. The crabs themselves walk through each other.
import shading { Vec2, clamp, direction, mix, saturate, smoothstep, vec2 }
import ../rules/column { Column }
import ../rules/shore { Pool, Shore }
import ./crab { Crab }
import ./slab

// How far apart the middles of two full-sized crabs are kept, in cells.
const elbow_room: F32 = 2.6

// A crowd is drawn smaller, so that it fits in its pool.
const least_scale: F32 = 0.72

// From a full-sized crab's feet to the top of its eyes.
const crab_height: F32 = 1.7

// How much of the way back to its true place a crab is drawn in a step, before it's shoved again.
const pull: F32 = 0.1
const shoves_a_step = 16

// How a crab is shown.
pub data Pose { feet: Vec2, tilt: F32, scale: F32 }

pub fn Pose.middle(self) -> Vec2 { @feet + vec2(0, @scale).rotate(direction(@tilt)) }

// How a pose differs from the truth.
data Nudge { by: Vec2 = vec2(0, 0), turn: F32 = 0, scale: F32 = 1 }

// Each crab's nudge, by its id.
pub type Huddle { nudges: Map<Int, Nudge> = Map() }

pub fn Huddle.new() -> Huddle { Huddle {} }
pub fn Huddle.forget(edit self, id: Int) { _ = @nudges.swap_remove(id) }

pub fn Huddle.pose_of(self, one: Crab) -> Pose {
  nudge = @nudges.get(one.id) else Nudge {}
  Pose { feet: one.at() + nudge.by, tilt: one.tilt + nudge.turn, scale: nudge.scale }
}

pub fn Huddle.step(edit self, crabs: [Crab], coast: Shore) {
  var bodies = crabs.map(one => Body(one, @pose_of(one), crabs, coast))

  // Crabs that have room side by side don't climb out of the water. One that's already out sinks
  // back as it's pulled toward its true place.
  for index, one in crabs {
    if not has_room(bodies[index], bodies) { continue }
    pose = bodies[index].pose
    surface = slab.to_cells(coast.columns[one.legs.column()].level())
    bodies[index].ceiling = max(surface - crab_height * pose.scale, pose.feet.y)
  }

  // The last rounds lift a tall heap off those at its bottom, which it would otherwise squash.
  for round in 0..shoves_a_step {
    if not shove_apart(edit bodies, coast, round >= shoves_a_step / 2) { break }
  }

  for index, one in crabs {
    pose = bodies[index].pose
    @nudges[one.id] = Nudge {
      by: pose.feet - one.at(),
      turn: pose.tilt - one.tilt,
      scale: pose.scale,
    }
  }
}

// It isn't shoved past `left` or `right`, which are the ends of its pool, or lifted past any
// `ceiling`. `haven` is the stretch of its pool that suits it.
data Body {
  pose: Pose,
  true_x: F32,
  left: F32,
  right: F32,
  pool: Pool,
  haven: Pool?,
  ceiling: F32? = none,
}

// Eases a crab from how it was last shown toward how it should be.
fn Body.new(one: Crab, last: Pose, crabs: [Crab], coast: Shore) -> Body {
  var crowd: F32 = -1
  for other in crabs { crowd += smoothstep(5, 2, (other.at() - one.at()).length()) }

  // Away from its true place it leans with the rock that's under it, or stands upright on a heap.
  ground = slab.ground(coast, last.feet.x)
  lean = slab.slope(coast, last.feet.x).atan() * smoothstep(1.5, 0.5, last.feet.y - ground)
  tilt = mix(one.tilt, lean, saturate((last.feet - one.at()).length()))

  pose = Pose {
    feet: last.feet.mix(one.at(), pull),
    tilt: mix(last.tilt, tilt, pull),
    scale: mix(last.scale, mix(1, least_scale, smoothstep(0, 3, crowd)), pull),
  }

  pool = coast.pool_at(one.legs.column())
  (from, to) = if one.legs.is_leaving { (0, slab.width) } else { (pool.from, pool.to) }
  Body {
    pose,
    true_x: one.at().x,
    left: min(F32(from) + 0.5, pose.feet.x),
    right: max(F32(to) - 0.5, pose.feet.x),
    pool,
    haven: haven_in(pool, one, coast),
  }
}

// From the first column of a pool that has a cell for this crab, to the last.
fn haven_in(pool: Pool, one: Crab, coast: Shore) -> Pool? {
  columns = coast.columns[pool.from..pool.to]
  first = try columns.find_where(stack => suits(stack, one))
  last = try columns.find_last_where(stack => suits(stack, one))
  Pool { from: pool.from + first, to: pool.from + last + 1 }
}

fn suits(stack: Column, one: Crab) -> Bool {
  stack.cells.any(cell => one.legs.bounds.judge(cell) == :livable)
}

// Whether its pool is wide enough for all the crabs in it, and its haven for those that have no
// other water to go to.
fn has_room(body: Body, bodies: [Body]) -> Bool {
  haven = body.haven else return false
  var in_pool: F32 = 0, in_haven: F32 = 0
  for other in bodies {
    if other.pool != body.pool { continue }
    in_pool += other.pose.scale
    if other.haven is some(own) and haven.from <= own.from and own.to <= haven.to {
      in_haven += other.pose.scale
    }
  }

  // A row is measured between the middles of the crabs at its two ends.
  (in_pool - body.pose.scale) * elbow_room <= F32(body.pool.to - body.pool.from - 1)
    and (in_haven - body.pose.scale) * elbow_room <= F32(haven.to - haven.from)
}

// It slides along its ceiling, or the rock that it's shoved into. In a crowd it stands a little
// clear of the rock, so that a refuge's mark doesn't hide it.
fn Body.shove(edit self, by: Vec2, coast: Shore) {
  var feet = @pose.feet + by
  if @ceiling is some(highest) and by.y > 0 {
    feet += vec2(shading.sign(by.x), -1) * clamp(feet.y - highest, 0, by.y)
  }

  sunk = slab.ground(coast, feet.x) + (1 - @pose.scale) - feet.y
  if sunk > 0 {
    outward = vec2(-slab.slope(coast, feet.x), 1)
    feet += outward * (sunk / outward.length_squared())
  }

  // The rock beyond the pool's end mustn't lever it up.
  feet.x = clamp(feet.x, @left, @right)
  if @ceiling is some(highest) {
    feet.y = min(feet.y, max(highest, slab.ground(coast, feet.x) + (1 - @pose.scale)))
  }

  @pose.feet = feet
}

fn Body.has_headroom(self) -> Bool { @ceiling is not some(highest) or highest > @pose.feet.y + 1 }

// Returns whether any two were too close. If it `only_lifts`, the upper of two gives way.
fn shove_apart(edit bodies: List<Body>, coast: Shore, only_lifts: Bool) -> Bool {
  var is_crowded = false
  for later in 1..bodies.size {
    for earlier in 0..later {
      (a, b) = (bodies[earlier].pose, bodies[later].pose)
      if (b.feet.x - a.feet.x).abs() > elbow_room + 2 { continue }
      gap = b.middle() - a.middle()
      overlap = elbow_room * (a.scale + b.scale) / 2 - gap.length()
      if overlap < 0.01 { continue }

      // Two that block each other's way slip past, and sooner if there's no room to climb over.
      can_climb = bodies[earlier].has_headroom() and bodies[later].has_headroom()
      apart = bodies[later].true_x - bodies[earlier].true_x
      if apart.abs() > elbow_room * (if can_climb { 1.5 } else { 1.25 }) and apart * gap.x < 0 {
        continue
      }

      // Of two that are level, the later one climbs.
      climb = vec2(0.01, if gap.y < -0.1 { -0.3 } else { 0.3 })
      way = (gap + climb).normalize_or_zero()
      later_share = if only_lifts { (1 + way.y) / 2 } else { 0.5 }
      bodies[earlier].shove(way * (overlap * (later_share - 1)), coast)
      bodies[later].shove(way * (overlap * later_share), coast)
      is_crowded = true
    }
  }

  is_crowded
}
