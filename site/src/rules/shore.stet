// The whole shore: a row of columns, with the open sea at the first one. Other modules can change
// it only through these methods, so its rules hold whatever the weather or a child does.
import ./column { Column, Traffic }
import ./water { Amount, Stuff, cell_size }

// Water that's thinner than this is a trickle, and not part of any pool.
pub const least_depth = cell_size / 4

// How many drops a cell swaps in a step with the one beside it, and with the sea when that covers
// it.
const sideways_trade = cell_size / 170
const surf_trade = cell_size / 80

// `currents[x]` is how many drops ran from column x to the next in the last step. `sea_salt` is the
// salt that the sea has brought, less what it has taken away. It's counted from the water that
// passes between them, and never from the columns that it's compared with.
pub type Shore {
  pub readonly columns: List<Column>,
  pub readonly currents: List<Int>,
  pub readonly sea_salt: Int = 0,
}
  claim @columns.size >= 1 and @currents.size == @columns.size
  claim total(@columns, :salt) == @sea_salt

pub spec fn total(columns: [Column], stuff: Stuff) -> Int { columns.sum(one => one.amount(stuff)) }

// Whether each column has just the salt that it had.
pub spec fn keeps_salt(before: Shore, after: Shore) -> Bool {
  after.columns.size == before.columns.size and every x in 0..before.columns.size {
    after.columns[x].amount(:salt) == before.columns[x].amount(:salt)
  }
}

// Whether each floor is just where it was.
pub spec fn keeps_rock(before: Shore, after: Shore) -> Bool {
  after.columns.size == before.columns.size
    and every x in 0..before.columns.size { after.columns[x].floor == before.columns[x].floor }
}

// Whether every column but x is just as it was.
pub spec fn keeps_others(before: Shore, after: Shore, x: Int) -> Bool {
  after.columns.size == before.columns.size and every other in 0..before.columns.size {
    other == x or identical(after.columns[other], before.columns[other])
  }
}

// The columns from `from` up to, but not including, `to`.
pub data Pool { from: Int, to: Int }

pub fn Pool.has(self, x: Int) -> Bool { @from <= x < @to }

// Makes a shore that the sea has covered, and then left by falling to the height `tide`.
pub fn Shore.new(floors: [Amount], tide: Amount) -> Shore {
  require floors.size >= 1

  var columns = List<Column>(), lip = tide, drops_in = 0
  for floor in floors {
    lip = max(lip, floor)
    var stack = Column(floor)
    stack.pour(water.seawater(lip - floor))
    columns.push(stack)
    drops_in += lip - floor
  }

  Shore { columns, currents: List.filled(floors.size, 0), sea_salt: drops_in * water.sea_salinity }
}

// ## Pools

// Whether a column's water is deep enough to be part of a pool.
pub fn is_pool_deep(stack: Column) -> Bool {
  claim result == (stack.depth * 4 >= cell_size)

  stack.depth >= least_depth
}

// The height of the rock that water has to clear to pass between two neighbors.
fn sill(a: Column, b: Column) -> Int { max(a.floor, b.floor) }

// Whether standing water reaches from column x to the next.
pub fn Shore.is_linked(self, x: Int) -> Bool {
  claim result == every wet in x..=x + 1 {
    every rock in x..=x + 1 {
      @columns[wet].floor + @columns[wet].depth >= @columns[rock].floor + least_depth
    }
  }

  (a, b) = (@columns[x], @columns[x + 1])
  min(a.level(), b.level()) - sill(a, b) >= least_depth
}

// A dry column counts as a pool of its own.
pub fn Shore.pool_at(self, x: Int) -> Pool {
  require 0 <= x < @columns.size
  claim 0 <= result.from <= x < result.to <= @columns.size
  claim every inside in result.from..result.to - 1 { @is_linked(inside) }
  claim result.from == 0 or not @is_linked(result.from - 1)
  claim result.to == @columns.size or not @is_linked(result.to - 1)

  var from = x, to = x + 1
  while from > 0 and @is_linked(from - 1) { from -= 1 }
  while to < @columns.size and @is_linked(to - 1) { to += 1 }
  Pool { from, to }
}

pub fn Shore.sea(self) -> Pool { @pool_at(0) }

// Whether rock walls a column in on both sides, high enough to hold a pool over it. Water on a
// ledge or a slope may be as deep for a moment, but it's only running off.
pub fn Shore.is_hollow(self, x: Int) -> Bool {
  floor = @columns[x].floor
  (seaward, landward) = (@columns[..x], @columns[x + 1..])
  sea_end = seaward.find_last_where(other => ends_hollow(floor, other)) else return false
  if seaward[sea_end].floor < floor { return false }

  // The slab's own end is a wall.
  land_end = landward.find_where(other => ends_hollow(floor, other)) else return true
  landward[land_end].floor > floor
}

// Whether a pool is the sea or lies in a hollow, and so isn't only running off.
pub fn Shore.is_lasting(self, pool: Pool) -> Bool {
  claim result == (pool.from == 0 or any x in pool.from..pool.to { @is_hollow(x) })

  if pool.from == 0 { return true }
  for x in pool.from..pool.to {
    if @is_hollow(x) { return true }
  }

  false
}

// Water over a floor spreads until it comes to a drop or a wall.
fn ends_hollow(floor: Amount, other: Column) -> Bool {
  other.floor < floor or other.floor - floor >= least_depth
}

// ## Trading

// Whether there's bare rock between column x and the one before: the water on one side lies no
// higher than the dry floor of the other.
spec fn is_parted(columns: [Column], x: Int) -> Bool {
  is_dam(columns[x - 1], columns[x]) or is_dam(columns[x], columns[x - 1])
}

spec fn is_dam(rock: Column, other: Column) -> Bool {
  rock.depth == 0 and other.floor + other.depth <= rock.floor
}

// How far a column's water stands above the rock that it has to clear to reach a neighbor. It's 0
// for water that's held behind a lip, however wet that is, and for a trickle that has no fall.
pub spec fn overflow(source: Column, neighbor: Column) -> Int {
  over_rock = max(min(source.depth, source.floor + source.depth - neighbor.floor), 0)
  if over_rock >= least_depth or lies_above(source, neighbor) { over_rock } else { 0 }
}

spec fn lies_above(upper: Column, lower: Column) -> Bool {
  upper.floor + upper.depth > lower.floor + lower.depth
}

// Water runs downhill, and neighboring cells trade heat, salt and oxygen.
pub fn Shore.trade(edit self) {
  claim keeps_rock(old self, self) and @sea_salt == old @sea_salt
  claim every stuff: Stuff { total(@columns, stuff) == total(old @columns, stuff) }

  // Separate pools trade nothing until water joins them.
  claim every x in 1..@columns.size {
    if is_parted(old @columns, x) {
      every stuff: Stuff {
        total(@columns[..x], stuff) == total((old @columns)[..x], stuff)
      }
    }
  }

  // That's silent in the rain, when no rock is bare. This holds at every lip, wet or dry.
  claim every x in 1..@columns.size { keeps_lip(old @columns, @columns, x) }

  // Wherever the signs and the crabs see one pool end, nothing passes but what spills downhill.
  claim every x in 1..@columns.size {
    if not (old self).is_linked(x - 1) { only_spills(old @columns, @columns, x) }
  }

  sills = List.filled_by(@columns.size - 1, x => Sill(@columns[x], @columns[x + 1]))
  for x in 0..@columns.size - 1 {
    invariant every lip in 1..@columns.size {
      if lip <= x {
        keeps_lip(old @columns, @columns, lip)
      } else {
        every stuff: Stuff {
          total(@columns[..lip], stuff) == total((old @columns)[..lip], stuff)
        }
      }
    }

    @currents[x] = sills[x].pass(edit @columns[x], edit @columns[x + 1], @currents[x])
  }
}

// Whether only overflow has crossed between column x and the one before. No more water has left
// either side than stood over the lip, and nothing at all has left a side that stood no higher.
spec fn keeps_lip(before: [Column], after: [Column], x: Int) -> Bool {
  (landward, seaward) = (overflow(before[x - 1], before[x]), overflow(before[x], before[x - 1]))
  -landward <= total(after[..x], :volume) - total(before[..x], :volume) <= seaward
    and every stuff: Stuff {
      gain = total(after[..x], stuff) - total(before[..x], stuff)
      (landward > 0 or gain >= 0) and (seaward > 0 or gain <= 0)
    }
}

// Whether all that has crossed between column x and the one before went from the higher water to
// the lower. So if they lay level, nothing has.
spec fn only_spills(before: [Column], after: [Column], x: Int) -> Bool {
  every stuff: Stuff {
    gain = total(after[..x], stuff) - total(before[..x], stuff)
    (gain >= 0 or lies_above(before[x - 1], before[x]))
      and (gain <= 0 or lies_above(before[x], before[x - 1]))
  }
}

// The water over the rock between two neighbors, as a step begins. `landward` and `seaward` are the
// most drops that may run each way, and `drop` is how much lower the landward water lies.
data Sill { landward: Amount, seaward: Amount, drop: Int }

fn Sill.new(a: Column, b: Column) -> Sill {
  Sill { landward: most_to_run(a, b), seaward: most_to_run(b, a), drop: a.level() - b.level() }
}

// A pool sloshes both ways, but water that's too thin to be one only runs downhill.
fn most_to_run(source: Column, neighbor: Column) -> Amount {
  over_rock = max(source.level() - sill(source, neighbor), 0)
  if over_rock < least_depth and source.level() <= neighbor.level() { return 0 }
  over_rock.ceil_div(4)
}

// Runs as much of a current from a to b as the water over the sill allows, and returns that much.
fn Sill.pass(self, edit a: Column, edit b: Column, current: Int) -> Int {
  claim -@seaward <= (old a).amount(:volume) - a.amount(:volume) <= @landward
  claim every stuff: Stuff {
    a.amount(stuff) + b.amount(stuff) == (old a).amount(stuff) + (old b).amount(stuff)
      and (@landward > 0 or a.amount(stuff) >= (old a).amount(stuff))
      and (@seaward > 0 or b.amount(stuff) >= (old b).amount(stuff))
  }

  // A current keeps most of its speed, so that pools slosh.
  allowed = (current * 96 / 100 + @drop / 16).clamp(-@seaward, @landward)
  if allowed > 0 { b.pour(a.skim(allowed)) }
  if allowed < 0 { a.pour(b.skim(-allowed)) }

  // Two waters mix only if they're one pool, which is when water may run both ways between them.
  if @landward > 0 and @seaward > 0 { column.mingle(edit a, edit b, sideways_trade) }
  allowed
}

// ## One column at a time

// The sea lies behind the slab as well as beside it, so it lifts, lowers and rinses each column
// that it has reached. `levels` has its height at each one.
pub fn Shore.wash(edit self, levels: [Int]) -> Traffic {
  claim keeps_rock(old self, self)
  claim every x in (old self).pool_at(0).to..@columns.size {
    identical(@columns[x], (old @columns)[x])
  }

  // It takes no water from behind a lip, and lifts none above the sea.
  claim every x, before in old @columns {
    level = @columns[x].floor + @columns[x].depth
    level <= before.floor + before.depth or level <= levels[x]
  }

  claim every x, before in old @columns {
    every lip in (old @columns)[..x] {
      @columns[x].depth >= min(before.depth, lip.floor - before.floor)
    }
  }

  // The shore gains just the seawater that came in, and loses just the water that went out.
  claim every stuff: Stuff {
    total(@columns, stuff) == total(old @columns, stuff) + result.gain(stuff)
  }

  // The tide neither makes salt nor loses it. No water that it leaves or takes is saltier or
  // fresher than both the sea and the water that it found.
  claim every least: u16, most: u16 {
    if least <= water.sea_salinity <= most
        and is_within(old @columns, (old self).pool_at(0).to, least, most) {
      is_within(@columns, (old self).pool_at(0).to, least, most)
        and result.water_out.is_within(least, most)
    }
  }

  var traffic = Traffic {}, lip = 0
  for x in 0..@sea().to {
    invariant every rock in (old @columns)[..x] { rock.floor <= lip }
    invariant every done in 0..x {
      every rock in (old @columns)[..done] {
        @columns[done].depth
          >= min((old @columns)[done].depth, rock.floor - (old @columns)[done].floor)
      }
    }

    edit washed = @columns[x]
    lip = max(lip, washed.floor)
    over_lip = max(washed.level() - lip, 0)
    passed = washed.wash(max((levels[x] - washed.level()) / 8, -over_lip), surf_trade)
    traffic.drops_in += passed.drops_in
    traffic.water_out.add(passed.water_out)
  }

  @sea_salt += traffic.drops_in * water.sea_salinity - traffic.water_out.salt
  traffic
}

spec fn is_within(columns: [Column], to: Int, least: u16, most: u16) -> Bool {
  every stack in columns[..to] { stack.is_within(least, most) }
}

// All else that can happen to a column.
pub type Change =
  | layer
  | evaporate(volume: Amount)
  | rain(volume: Amount)
  | reshape(floor: Amount)
  | warm(row: Int, degrees: Amount, contact: Amount)
  | aerate(row: Int, percent: Amount, contact: Amount)

// No change adds or removes a unit of salt, or touches another column.
pub fn Shore.change(edit self, x: Int, change: Change) {
  require 0 <= x < @columns.size
  claim @columns.size == old @columns.size
  claim @columns[x].amount(:salt) == (old @columns)[x].amount(:salt)
  claim if change is :evaporate(volume) {
    @columns[x].depth == max((old @columns)[x].depth - volume, 0)
  }

  claim if change is not :reshape(_) { keeps_rock(old self, self) }
  claim if change is :reshape(_) {
    every stuff: Stuff { @columns[x].amount(stuff) == (old @columns)[x].amount(stuff) }
  }

  claim every other in 0..@columns.size {
    other == x or identical(@columns[other], (old @columns)[other])
  }

  edit changed = @columns[x]
  match change {
    :layer => changed.layer()
    :evaporate(volume) => changed.evaporate(volume)
    :rain(volume) => changed.pour(water.rainwater(volume))
    :reshape(floor) => changed.reshape(floor)
    :warm(row, degrees, contact) => changed.warm_toward(row, degrees, contact)
    :aerate(row, percent, contact) => changed.aerate_toward(row, percent, contact)
  }
}
