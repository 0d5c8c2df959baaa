// The whole shore: a row of columns, with the open sea at the first one. Other modules can change
// it only through these methods, so its rules hold whatever the weather or a child does.
import ./column { Column, Traffic }
import ./water { Amount, Stuff, cell_size }

// Water that's thinner than this is a trickle, and not part of any pool.
pub const least_depth = cell_size / 4

// How many drops a cell swaps in a step with the one beside it, and with the sea when that covers
// it.
const sideways_trade = cell_size / 170
const surf_trade = cell_size / 80

// `currents[x]` is how many drops ran from column x to the next in the last step. `sea_salt` is the
// salt that the sea has brought, less what it has taken away. It's counted from the water that
// passes between them, and never from the columns that it's compared with.
pub type Shore {
  pub readonly columns: List<Column>,
  pub readonly currents: List<Int>,
  pub readonly sea_salt: Int = 0,
}
  claim @columns.size >= 1 and @currents.size == @columns.size
  claim total(@columns, :salt) == @sea_salt

pub spec fn total(columns: [Column], stuff: Stuff) -> Int { columns.sum(one => one.amount(stuff)) }

// The columns from `from` up to, but not including, `to`.
pub data Pool { from: Int, to: Int }

pub fn Pool.has(self, x: Int) -> Bool { @from <= x < @to }

// Makes a shore that the sea has covered, and then left by falling to the height `tide`.
pub fn Shore.new(floors: [Amount], tide: Amount) -> Shore {
  require floors.size >= 1

  var columns = List<Column>(), lip = tide, drops_in = 0
  for floor in floors {
    lip = max(lip, floor)
    var stack = Column(floor)
    stack.pour(water.seawater(lip - floor))
    columns.push(stack)
    drops_in += lip - floor
  }

  Shore { columns, currents: List.filled(floors.size, 0), sea_salt: drops_in * water.sea_salinity }
}

// ## Pools

// The height of the rock that water has to clear to pass between two neighbors.
fn sill(a: Column, b: Column) -> Int { max(a.floor, b.floor) }

// Whether standing water reaches from column x to the next.
pub fn Shore.is_linked(self, x: Int) -> Bool {
  claim result == every wet in x..=x + 1 {
    every rock in x..=x + 1 {
      @columns[wet].floor + @columns[wet].depth >= @columns[rock].floor + least_depth
    }
  }

  (a, b) = (@columns[x], @columns[x + 1])
  min(a.level(), b.level()) - sill(a, b) >= least_depth
}

// A dry column counts as a pool of its own.
pub fn Shore.pool_at(self, x: Int) -> Pool {
  require 0 <= x < @columns.size
  claim 0 <= result.from <= x < result.to <= @columns.size
  claim every inside in result.from..result.to - 1 { @is_linked(inside) }
  claim result.from == 0 or not @is_linked(result.from - 1)
  claim result.to == @columns.size or not @is_linked(result.to - 1)

  var from = x, to = x + 1
  while from > 0 and @is_linked(from - 1) { from -= 1 }
  while to < @columns.size and @is_linked(to - 1) { to += 1 }
  Pool { from, to }
}

pub fn Shore.sea(self) -> Pool { @pool_at(0) }

// ## Trading

// Whether there's bare rock between column x and the one before: the water on one side lies no
// higher than the dry floor of the other.
spec fn is_parted(columns: [Column], x: Int) -> Bool {
  is_dam(columns[x - 1], columns[x]) or is_dam(columns[x], columns[x - 1])
}

spec fn is_dam(rock: Column, other: Column) -> Bool {
  rock.depth == 0 and other.floor + other.depth <= rock.floor
}

// Water runs downhill, and neighboring cells trade heat, salt and oxygen.
pub fn Shore.trade(edit self) {
  claim every stuff: Stuff { total(@columns, stuff) == total(old @columns, stuff) }

  // Separate pools trade nothing until water joins them.
  claim every x in 1..@columns.size {
    if is_parted(old @columns, x) {
      every stuff: Stuff {
        total(@columns[..x], stuff) == total((old @columns)[..x], stuff)
      }
    }
  }

  is_joined = List.filled_by(@columns.size - 1, x => are_joined(@columns[x], @columns[x + 1]))
  drops = List.filled_by(@columns.size - 1, x => @columns[x].level() - @columns[x + 1].level())
  for x in 0..@columns.size - 1 {
    invariant every dam in 1..@columns.size {
      is_joined[dam - 1] or every stuff: Stuff {
        total(@columns[..dam], stuff) == total((old @columns)[..dam], stuff)
      }
    }

    @currents[x] = if is_joined[x] {
      // A current keeps most of its speed, so that pools slosh.
      exchange(edit @columns[x], edit @columns[x + 1], @currents[x] * 96 / 100 + drops[x] / 16)
    } else {
      0
    }
  }
}

fn are_joined(a: Column, b: Column) -> Bool { head(a, b) > 0 or head(b, a) > 0 }

// How far a column's water stands above the sill that it shares with a neighbor.
fn head(source: Column, neighbor: Column) -> Amount {
  max(source.level() - sill(source, neighbor), 0)
}

// Runs as much of a current from a to b as the water over the sill allows, and returns that much.
fn exchange(edit a: Column, edit b: Column, current: Int) -> Int {
  claim every stuff: Stuff {
    a.amount(stuff) + b.amount(stuff) == (old a).amount(stuff) + (old b).amount(stuff)
  }

  allowed = current.clamp(-head(b, a).ceil_div(4), head(a, b).ceil_div(4))
  if allowed > 0 { b.pour(a.skim(allowed)) }
  if allowed < 0 { a.pour(b.skim(-allowed)) }
  column.mingle(edit a, edit b, sideways_trade)
  allowed
}

// ## One column at a time

// The sea lies behind the slab as well as beside it, so it lifts, lowers and rinses each column
// that it has reached. `levels` has its height at each one.
pub fn Shore.wash(edit self, levels: [Int]) -> Traffic {
  claim @columns.size == old @columns.size
  claim every x in (old self).pool_at(0).to..@columns.size {
    identical(@columns[x], (old @columns)[x])
  }

  // The shore gains just the seawater that came in, and loses just the water that went out.
  claim every stuff: Stuff {
    total(@columns, stuff) == total(old @columns, stuff) + result.gain(stuff)
  }

  // The tide neither makes salt nor loses it. No water that it leaves or takes is saltier or
  // fresher than both the sea and the water that it found.
  claim every least: u16, most: u16 {
    if least <= water.sea_salinity <= most
        and is_within(old @columns, (old self).pool_at(0).to, least, most) {
      is_within(@columns, (old self).pool_at(0).to, least, most)
        and result.water_out.is_within(least, most)
    }
  }

  var traffic = Traffic {}
  for x in 0..@sea().to {
    edit washed = @columns[x]
    passed = washed.wash((levels[x] - washed.level()) / 8, surf_trade)
    traffic.drops_in += passed.drops_in
    traffic.water_out.add(passed.water_out)
  }

  @sea_salt += traffic.drops_in * water.sea_salinity - traffic.water_out.salt
  traffic
}

spec fn is_within(columns: [Column], to: Int, least: u16, most: u16) -> Bool {
  every stack in columns[..to] { stack.is_within(least, most) }
}

// All else that can happen to a column.
pub type Change =
  | settle
  | evaporate(volume: Amount)
  | rain(volume: Amount)
  | reshape(floor: Amount)
  | warm(row: Int, degrees: Amount, contact: Amount)
  | aerate(row: Int, percent: Amount, contact: Amount)

// No change adds or removes a unit of salt, or touches another column.
pub fn Shore.change(edit self, x: Int, change: Change) {
  require 0 <= x < @columns.size
  claim @columns.size == old @columns.size
  claim @columns[x].amount(:salt) == (old @columns)[x].amount(:salt)
  claim if change is :evaporate(volume) {
    @columns[x].depth == max((old @columns)[x].depth - volume, 0)
  }

  claim every other in 0..@columns.size {
    other == x or identical(@columns[other], (old @columns)[other])
  }

  edit changed = @columns[x]
  match change {
    :settle => changed.settle()
    :evaporate(volume) => changed.evaporate(volume)
    :rain(volume) => changed.pour(water.rainwater(volume))
    :reshape(floor) => changed.reshape(floor)
    :warm(row, degrees, contact) => changed.warm_toward(row, degrees, contact)
    :aerate(row, percent, contact) => changed.aerate_toward(row, percent, contact)
  }
}
