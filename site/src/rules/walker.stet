// Where a crab may walk. Its whims can propose any spot, and the rule here decides.
import ./limits { Limits }
import ./shore { Pool, Shore }
import ./water { Amount, cell_size }

pub data Spot { column: Int, row: Int }

// Whether a spot is a cell of some pool, and is within these limits.
pub fn is_refuge(coast: Shore, bounds: Limits, spot: Spot) -> Bool {
  claim result
    == (0 <= spot.column < coast.columns.size
      and coast.columns[spot.column].depth >= shore.least_depth
      and any index, cell in coast.columns[spot.column].cells {
        spot.row == coast.columns[spot.column].floor / cell_size + index
          and bounds.judge(cell) == :livable
      })

  stack = coast.columns.get(spot.column) else return false
  cell = stack.cell_at(spot.row) else return false
  stack.depth >= shore.least_depth and bounds.judge(cell) == :livable
}

pub spec fn has_refuge(coast: Shore, bounds: Limits, pool: Pool) -> Bool {
  any x in pool.from..pool.to {
    coast.columns[x].depth >= shore.least_depth
      and any cell in coast.columns[x].cells { bounds.judge(cell) == :livable }
  }
}

// The refuge in a stretch of the shore that's nearest to a spot.
pub fn nearest_refuge(coast: Shore, bounds: Limits, stretch: Pool, near: Spot) -> Spot? {
  require 0 <= stretch.from and stretch.to <= coast.columns.size
  claim (result is none) == not has_refuge(coast, bounds, stretch)
  claim if result is some(found) {
    stretch.has(found.column) and is_refuge(coast, bounds, found)
  }

  var nearest: Spot? = none, least_distance = 0
  for column in stretch.from..stretch.to {
    stack = coast.columns[column]
    if stack.depth < shore.least_depth { continue }
    for index, cell in stack.cells {
      row = stack.bottom_row() + index
      distance = (column - near.column).abs() + (row - near.row).abs()
      if (nearest is none or distance < least_distance) and bounds.judge(cell) == :livable {
        (nearest, least_distance) = (Spot { column, row }, distance)
      }
    }
  }

  nearest
}

// A crab's place along the shore, and the spot that it's making for. It `is_leaving` once it has
// given up on the pool that it's in.
pub type Walker {
  pub readonly bounds: Limits,
  pub readonly x: Amount,
  pub readonly goal: Spot,
  pub readonly is_leaving: Bool = false,
}

pub fn Walker.new(bounds: Limits, x: Amount) -> Walker {
  claim result.bounds == bounds and result.x == x

  Walker { bounds, x, goal: Spot { column: x / cell_size, row: 0 } }
}

pub fn Walker.column(self) -> Int { @x / cell_size }

// How far it is from the middle of a spot's column.
pub spec fn Walker.distance_to(self, spot: Spot) -> Int {
  (spot.column * cell_size + cell_size / 2 - @x).abs()
}

// Chooses a goal, which is `wish` if that will do, and walks up to `stride` toward it.
pub fn Walker.step(edit self, coast: Shore, wish: Spot, stride: Amount) {
  require @column() < coast.columns.size
  spec home = coast.pool_at(old @x / cell_size)

  // A crab abandons its pool when no cell there is within its limits, and only then.
  claim @is_leaving == not has_refuge(coast, @bounds, home)

  // Whatever it wishes, it never sets foot outside a pool that it could live in, and it makes for a
  // cell where it can.
  claim if has_refuge(coast, @bounds, home) {
    home.has(@x / cell_size) and home.has(@goal.column) and is_refuge(coast, @bounds, @goal)
  }

  // It goes a whole stride nearer to its goal, or arrives. It never goes farther than that, even
  // when it has given up.
  claim @distance_to(@goal) == max((old self).distance_to(@goal) - stride, 0)
  claim (@x - old @x).abs() <= stride

  // Once it has given up, it makes for a refuge elsewhere, or waits if the shore has none.
  claim if has_refuge(coast, @bounds, Pool { from: 0, to: coast.columns.size }) {
    is_refuge(coast, @bounds, @goal)
  } else {
    @goal.column == old @x / cell_size and @x / cell_size == @goal.column
  }

  // It doesn't dither, so a crab that goes on wishing for the same refuge gets there.
  claim if is_refuge(coast, @bounds, wish) and (@is_leaving or home.has(wish.column)) {
    @goal == wish
  }

  // It never walks off the shore, or lowers its standards.
  claim @x / cell_size < coast.columns.size and @bounds == old @bounds

  pool = coast.pool_at(@column())
  here = Spot { column: @column(), row: @goal.row }
  in_pool = choose(coast, @bounds, pool, wish, here)
  everywhere = Pool { from: 0, to: coast.columns.size }
  @is_leaving = in_pool is none
  @goal = in_pool else choose(coast, @bounds, everywhere, wish, here) else here
  @x += (@goal.column * cell_size + cell_size / 2 - @x).clamp(-stride, stride)
}

fn choose(coast: Shore, bounds: Limits, stretch: Pool, wish: Spot, here: Spot) -> Spot? {
  if stretch.has(wish.column) and is_refuge(coast, bounds, wish) { return wish }
  nearest_refuge(coast, bounds, stretch, here)
}
