// Where a crab may walk. Its whims can propose any spot, and the rule here decides.
import ./limits { Limits }
import ./shore { Pool, Shore }
import ./water { Amount, cell_size }

pub data Spot { column: Int, row: Int }

// Whether a spot is a cell of some pool, and is within these limits.
pub fn is_refuge(coast: Shore, bounds: Limits, spot: Spot) -> Bool {
  claim result
    == (0 <= spot.column < coast.columns.size
      and coast.columns[spot.column].depth >= shore.least_depth
      and any index, cell in coast.columns[spot.column].cells {
        spot.row == coast.columns[spot.column].floor / cell_size + index
          and bounds.judge(cell) == :livable
      })

  stack = coast.columns.get(spot.column) else return false
  cell = stack.cell_at(spot.row) else return false
  shore.is_pool_deep(stack) and bounds.judge(cell) == :livable
}

pub spec fn has_refuge(coast: Shore, bounds: Limits, pool: Pool) -> Bool {
  any x in pool.from..pool.to {
    0 <= x < coast.columns.size
      and coast.columns[x].depth >= shore.least_depth
      and any cell in coast.columns[x].cells { bounds.judge(cell) == :livable }
  }
}

// Whether a stretch of the shore has any cell that's within these limits.
pub fn can_live_in(coast: Shore, bounds: Limits, stretch: Pool) -> Bool {
  require 0 <= stretch.from and stretch.to <= coast.columns.size
  claim result == has_refuge(coast, bounds, stretch)

  for column in stretch.from..stretch.to {
    stack = coast.columns[column]
    if shore.is_pool_deep(stack) and stack.cells.any(cell => bounds.judge(cell) == :livable) {
      return true
    }
  }

  false
}

// The refuge in a stretch of the shore that's nearest to a spot.
fn nearest_refuge(coast: Shore, bounds: Limits, stretch: Pool, near: Spot) -> Spot? {
  require 0 <= stretch.from and stretch.to <= coast.columns.size
  claim (result is none) == not has_refuge(coast, bounds, stretch)
  claim if result is some(found) {
    stretch.has(found.column) and is_refuge(coast, bounds, found)
  }

  var nearest: Spot? = none, least_distance = 0
  for column in stretch.from..stretch.to {
    stack = coast.columns[column]
    if not shore.is_pool_deep(stack) { continue }
    for index, cell in stack.cells {
      row = stack.bottom_row() + index
      distance = (column - near.column).abs() + (row - near.row).abs()
      if (nearest is none or distance < least_distance) and bounds.judge(cell) == :livable {
        (nearest, least_distance) = (Spot { column, row }, distance)
      }
    }
  }

  nearest
}

// A crab's place along the shore, and the spot that it's making for. It `is_leaving` while it has
// no refuge in the water that it's in. `home` is the stranded pool that it lives in, as that
// was when it last had a refuge there.
pub type Walker {
  pub readonly bounds: Limits,
  pub readonly x: Amount,
  pub readonly goal: Spot,
  pub readonly is_leaving: Bool = false,
  pub readonly home: Pool? = none,
}

pub fn Walker.new(bounds: Limits, x: Amount) -> Walker {
  claim result.bounds == bounds and result.x == x and result.home is none

  Walker { bounds, x, goal: Spot { column: x / cell_size, row: 0 } }
}

pub fn Walker.column(self) -> Int { @x / cell_size }

// How far it is from the middle of a spot's column.
pub spec fn Walker.distance_to(self, spot: Spot) -> Int {
  (spot.column * cell_size + cell_size / 2 - @x).abs()
}

// Whether it had a home, and has no refuge left, either there or where it stands.
pub spec fn Walker.is_driven_out(self, coast: Shore) -> Bool {
  @home is some(home)
    and @x / cell_size < coast.columns.size
    and not has_refuge(coast, @bounds, home)
    and not has_refuge(coast, @bounds, coast.pool_at(@x / cell_size))
}

spec fn Walker.home_in(self, coast: Shore, pool: Pool) -> Pool? {
  if pool.from == 0 { return none }
  if any x in pool.from..pool.to { coast.is_hollow(x) } { some(pool) } else { @home }
}

// Its home is wherever it has a refuge in a hollow, until the sea comes or it's driven out. So
// water that it only wades through is never its home, and it's driven out of each home just once.
pub spec fn Walker.next_home(self, coast: Shore, pool: Pool) -> Pool? {
  if has_refuge(coast, @bounds, pool) { return @home_in(coast, pool) }
  if @home is some(home) and has_refuge(coast, @bounds, home) { some(home) } else { none }
}

// Chooses a goal, which is `wish` if that will do, and walks up to `stride` toward it. Returns true
// at the moment when it's driven out of its home.
pub fn Walker.step(edit self, coast: Shore, wish: Spot, stride: Amount) -> Bool {
  require @column() < coast.columns.size
  require if @home is some(home) { 0 <= home.from and home.to <= coast.columns.size } else { true }
  spec pool = coast.pool_at(old @x / cell_size)

  // A crab abandons its pool when no cell there is within its limits, and only then.
  claim @is_leaving == not has_refuge(coast, @bounds, pool)

  // Whatever it wishes, it never sets foot outside a pool that it could live in, and it makes for a
  // cell where it can.
  claim if has_refuge(coast, @bounds, pool) {
    pool.has(@x / cell_size) and pool.has(@goal.column) and is_refuge(coast, @bounds, @goal)
  }

  // Nor does it abandon a pool that has only shrunk, and left it dry at the edge.
  claim if @is_leaving and old @home is some(home) and has_refuge(coast, @bounds, home) {
    home.has(@goal.column) and @home == home
  }

  // It goes a whole stride nearer to its goal, or arrives. It never goes farther than that, even
  // when it has given up.
  claim @distance_to(@goal) == max((old self).distance_to(@goal) - stride, 0)
  claim (@x - old @x).abs() <= stride

  // Once it has given up, it makes for a refuge elsewhere, or waits if the shore has none.
  claim if has_refuge(coast, @bounds, Pool { from: 0, to: coast.columns.size }) {
    is_refuge(coast, @bounds, @goal)
  } else {
    @goal.column == old @x / cell_size and @x / cell_size == @goal.column
  }

  // It doesn't dither, so a crab that goes on wishing for the same refuge gets there.
  claim if is_refuge(coast, @bounds, wish)
      and (pool.has(wish.column)
        or (@is_leaving and (@home is none or (@home is some(home) and home.has(wish.column))))) {
    @goal == wish
  }

  claim result == (old self).is_driven_out(coast)
  claim @home == (old self).next_home(coast, pool)

  // It never walks off the shore, or lowers its standards.
  claim @x / cell_size < coast.columns.size and @bounds == old @bounds

  around = coast.pool_at(@column())
  here = Spot { column: @column(), row: @goal.row }
  in_pool = choose(coast, @bounds, around, wish, here)
  in_reach = if in_pool is none and @home is some(home) {
    choose(coast, @bounds, home, wish, here)
  } else {
    in_pool
  }

  is_driven_out = in_reach is none and @home is not none
  @is_leaving = in_pool is none
  if is_driven_out { @home = none }
  if not @is_leaving { @make_home(coast, around) }

  everywhere = Pool { from: 0, to: coast.columns.size }
  @goal = in_reach else choose(coast, @bounds, everywhere, wish, here) else here
  @x += (@goal.column * cell_size + cell_size / 2 - @x).clamp(-stride, stride)
  is_driven_out
}

fn Walker.make_home(edit self, coast: Shore, pool: Pool) {
  claim self == Walker { ..old self, home: @home }
  claim @home == (old self).home_in(coast, pool)

  // The sea lasts, but it's nobody's home.
  if pool.from == 0 { @home = none } else if coast.is_lasting(pool) { @home = pool }
}

fn choose(coast: Shore, bounds: Limits, stretch: Pool, wish: Spot, here: Spot) -> Spot? {
  require 0 <= stretch.from and stretch.to <= coast.columns.size
  claim (result is none) == not has_refuge(coast, bounds, stretch)
  claim if result is some(found) {
    stretch.has(found.column) and is_refuge(coast, bounds, found)
  }

  claim if stretch.has(wish.column) and is_refuge(coast, bounds, wish) { result == wish }

  if stretch.has(wish.column) and is_refuge(coast, bounds, wish) { return wish }
  nearest_refuge(coast, bounds, stretch, here)
}
