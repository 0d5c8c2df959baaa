// What a child can do to the world.
import shading { Vec2, clamp }
import ../rules/shore { Shore }
import ../rules/water { Stuff }
import ./crab { Crab }
import ./slab
import ./survey
import ./weed { Weed }
import ./world { World }

pub const crab_supply = 24

// Nobody can cut right through the slab, or dam the place where the sea comes in.
const lowest_floor: F32 = 5
const first_workable_column = 8

// How far above the uncut rock Fill can start.
const mortar_reach: F32 = 3

// A press does this many steps' work at once, so that a quick tap does as much as a short hold.
const strokes_a_tap = 6

pub type Tool = chisel | mortar | boulders | weed | bucket

// What a press goes on doing until it's let go. One that's poised does nothing yet.
pub type Grip =
  | idle
  | poised_to_chip
  | poised_to_fill
  | chipping
  | filling
  | carrying(index: Int)
  | planting
  | pulling

pub fn crabs_in_bucket(seashore: World) -> Int { crab_supply - seashore.crabs.size }

// Whether each column has just the water, salt, heat and oxygen that it had. So no tool makes or
// loses any, or carries any from pool to pool.
spec fn keeps_water(before: Shore, after: Shore) -> Bool {
  after.columns.size == before.columns.size and every x in 0..before.columns.size {
    every stuff: Stuff {
      after.columns[x].amount(stuff) == before.columns[x].amount(stuff)
    }
  }
}

// Whether the clock, the weather, the water, the crabs and the count are as they were.
pub spec fn keeps_all_but_building(before: World, after: World) -> Bool {
  identical(after.sky, before.sky)
    and keeps_water(before.coast, after.coast)
    and identical(after.crabs, before.crabs)
    and identical(after.driven_out, before.driven_out)
    and identical(after.last_driven_out, before.last_driven_out)
}

// Whether at most one crab was scooped up or let out, and no other was touched. A new one has an id
// of its own and no home or loss yet, so that it's counted fairly.
spec fn is_bucketful(before: [Crab], after: [Crab]) -> Bool {
  identical(after, before)
    or (any index in 0..before.size { identical(after, before[..index] + before[index + 1..]) })
    or (after.size == before.size + 1
      and identical(after[..before.size], before)
      and after[before.size].legs.home is none
      and after[before.size].loss is none
      and every one in before { one.id != after[before.size].id })
}

// Whether the world is just as it was, or else has counted a touch. So no help goes unnoticed.
pub spec fn counts_touch(before: World, after: World) -> Bool {
  after.touches > before.touches or identical(after, before)
}

// Chip starts at or under the floor, and Fill at most three cells above the uncut rock.
spec fn is_low_enough(tool: Tool, seashore: World, at: Vec2) -> Bool {
  match tool {
    :chisel => seashore.coast.columns.get(slab.column_at(at.x)) is some(stack)
      and at.y <= slab.to_cells(stack.floor)
    :mortar => at.y <= slab.rim(at.x) + 3
    else => true
  }
}

pub fn press(edit seashore: World, tool: Tool, at: Vec2) -> Grip {
  claim counts_touch(old seashore, seashore) and identical(seashore.sky, old seashore.sky)
  claim keeps_water(old seashore.coast, seashore.coast)
  claim tool == :chisel or tool == :mortar or shore.keeps_rock(old seashore.coast, seashore.coast)
  claim if tool == :bucket {
    is_bucketful(old seashore.crabs, seashore.crabs)
  } else {
    identical(seashore.crabs, old seashore.crabs)
  }

  claim identical(seashore.driven_out, old seashore.driven_out)

  claim if not is_low_enough(tool, old seashore, at) { identical(seashore, old seashore) }
  claim if tool == :chisel {
    result == Grip.poised_to_chip.after_reaching(old seashore, at)
  }

  claim if tool == :mortar {
    result == Grip.poised_to_fill.after_reaching(old seashore, at)
  }

  // With Chip chosen, it's safe to press wherever the probe gives a reading.
  claim if tool == :chisel and survey.water_at(old seashore, at) is not none {
    identical(seashore, old seashore)
  }

  var grip: Grip = match tool {
    :chisel => :poised_to_chip
    :mortar => :poised_to_fill
    :boulders => grasp(seashore, at)
    :weed => if seashore.weeds.any(plant => is_near(plant, at)) { :pulling } else { :planting }
    :bucket => :idle
  }

  if tool == :bucket { use_bucket(edit seashore, at) }

  for _ in 0..strokes_a_tap { grip.work(edit seashore, at) }
  grip
}

// What a grip is once it has been at this place. A poised one starts if that's low enough.
pub fn Grip.after_reaching(self, seashore: World, at: Vec2) -> Grip {
  claim result == (match self {
    :poised_to_chip if is_low_enough(:chisel, seashore, at) => Grip.chipping
    :poised_to_fill if is_low_enough(:mortar, seashore, at) => Grip.filling
    else => self
  })

  floor = slab.to_cells(seashore.coast.columns[slab.column_at(at.x)].floor)
  if self == :poised_to_chip and at.y <= floor { return :chipping }
  if self == :poised_to_fill and at.y <= slab.rim(at.x) + mortar_reach { return :filling }
  self
}

// One step's work.
pub fn Grip.work(edit self, edit seashore: World, at: Vec2) {
  claim counts_touch(old seashore, seashore) and identical(seashore.sky, old seashore.sky)
  claim keeps_water(old seashore.coast, seashore.coast)
  claim self == (old self).after_reaching(old seashore, at)
  claim if self is :poised_to_chip | :poised_to_fill { identical(seashore, old seashore) }
  claim self == :chipping
    or self == :filling
    or shore.keeps_rock(old seashore.coast, seashore.coast)
  claim identical(seashore.crabs, old seashore.crabs)
  claim identical(seashore.driven_out, old seashore.driven_out)

  self = @after_reaching(seashore, at)
  match self {
    :idle | :poised_to_chip | :poised_to_fill => return
    :chipping => chip(edit seashore, at)
    :filling => fill(edit seashore, at)
    :carrying(index) => carry(edit seashore, index, at)
    :planting => sow(edit seashore, at)
    :pulling => pull(edit seashore, at)
  }
}

// Counts a touch that leaves the water or a crab to settle.
fn stir(edit seashore: World) {
  seashore.touches += 1
  seashore.unsettled_steps = world.settling_steps
}

// Gives an earlier world the rock, the boulders and the weed of a later one.
pub fn rebuild(edit seashore: World, later: World) {
  require seashore.coast.columns.size == later.coast.columns.size
  claim world.keeps_building(later, seashore) and identical(seashore.boulders, later.boulders)
  claim keeps_all_but_building(old seashore, seashore) and seashore.touches == later.touches

  // The water and the crabs get time to settle just when some floor has moved.
  claim seashore.unsettled_steps
    == (if shore.keeps_rock(old seashore.coast, later.coast) {
      old seashore.unsettled_steps
    } else {
      world.settling_steps
    })

  for column, stack in later.coast.columns {
    if seashore.coast.columns[column].floor == stack.floor { continue }
    seashore.coast.change(column, :reshape(stack.floor))
    seashore.unsettled_steps = world.settling_steps
  }

  seashore.weeds = later.weeds.map(plant => ungrown(plant, seashore.weeds))
  seashore.boulders = later.boulders
  seashore.touches = later.touches
}

// A plant at the height that it had earlier, or as a stub if it hadn't been planted yet.
fn ungrown(plant: Weed, earlier: [Weed]) -> Weed {
  same = earlier.first_where(other => other.column == plant.column and other.touch == plant.touch)
  Weed { ..plant, height: same?.height else weed.stub_height }
}

// The floor of the bowl that a chisel at this place cuts, in the end.
pub fn bowl(at: Vec2, x: F32) -> F32 {
  max(at.y - 1.8, lowest_floor) + ((x - at.x).abs() / 3.1).powi(3)
}

fn chip(edit seashore: World, at: Vec2) {
  for column in first_workable_column..slab.width {
    floor = slab.to_cells(seashore.coast.columns[column].floor)
    cut = min(floor - bowl(at, slab.middle_of(column)), 0.16)
    if cut > 0.01 {
      seashore.coast.change(column, :reshape(slab.to_drops(floor - cut)))
      stir(edit seashore)
    }
  }
}

// Mortar builds the floor back up, but never above the uncut rock.
fn fill(edit seashore: World, at: Vec2) {
  for column in first_workable_column..slab.width {
    (x, floor) = (slab.middle_of(column), slab.to_cells(seashore.coast.columns[column].floor))
    added = min(slab.rim(x) - floor, 0.12 * shading.smoothstep(3.5, 0.5, (x - at.x).abs()))
    if added > 0.01 {
      seashore.coast.change(column, :reshape(slab.to_drops(floor + added)))
      stir(edit seashore)
    }
  }
}

fn grasp(seashore: World, at: Vec2) -> Grip {
  index = seashore.boulders.find_last_where(rock => rock.is_under(at)) else return :idle
  :carrying(index)
}

fn carry(edit seashore: World, index: Int, at: Vec2) {
  var carried = seashore.boulders[index]
  carried.carry_toward(at)
  if carried == seashore.boulders[index] { return }
  seashore.boulders[index] = carried
  seashore.touches += 1
}

// Whether a press would pull this plant up, and so can't plant another.
fn is_near(plant: Weed, at: Vec2) -> Bool {
  (slab.middle_of(plant.column) - clamp(at.x, 0, F32(slab.width))).abs() < 1.5
}

fn sow(edit seashore: World, at: Vec2) {
  if seashore.weeds.any(plant => is_near(plant, at)) { return }
  seashore.touches += 1
  seashore.weeds.push(Weed { column: slab.column_at(at.x), touch: seashore.touches })
}

fn pull(edit seashore: World, at: Vec2) {
  if not seashore.weeds.any(plant => is_near(plant, at)) { return }
  seashore.weeds.retain(plant => not is_near(plant, at))
  seashore.touches += 1
}

// Scoops up the crab that's shown here, or else lets one out.
fn use_bucket(edit seashore: World, at: Vec2) {
  var nearest: Int? = none
  var least_distance: F32 = 1.8
  for index, one in seashore.crabs {
    distance = (seashore.heap.pose_of(one).middle() - at).length()
    if distance < least_distance { (nearest, least_distance) = (index, distance) }
  }

  if nearest is some(index) {
    seashore.heap.forget(seashore.crabs.remove(index).id)
    stir(edit seashore)
    return
  }

  for id in 0..crab_supply {
    if seashore.crabs.any(one => one.id == id) { continue }
    seashore.crabs.push(Crab(id, at))
    stir(edit seashore)
    return
  }
}
