// What a warden would note down about each pool.
import shading { Vec2 }
import ../rules/limits { Verdict }
import ../rules/shore { Pool, Shore }
import ../rules/walker { Spot }
import ../rules/water { Water }
import ./crab { Species }
import ./slab
import ./world { World }

// Anything narrower is a puddle, and gets no sign.
const narrowest_pool = 3

// How many species a cell drives out, and why it drives out the last of them.
pub data Trouble { verdict: Verdict = :livable, species_count: Int = 0 }

pub fn trouble_in(cell: Water) -> Trouble {
  claim result.species_count
    == Species.all.count(species => species.bounds().judge(cell) != :livable)
  claim (result.verdict == :livable)
    == every species: Species { species.bounds().judge(cell) == :livable }

  var found = Trouble {}
  for species in Species.all {
    verdict = species.bounds().judge(cell)
    if verdict != :livable {
      found = Trouble { verdict, species_count: found.species_count + 1 }
    }
  }

  found
}

// How much of a pool's water doesn't suit all three species.
pub type Extent = little | part | most | all

// What a pool's sign says. `verdict` is the pool's commonest trouble, unless it has little, and
// `suits` has the species that could stay in it.
pub data Sign {
  pool: Pool,
  extent: Extent,
  verdict: Verdict,
  suits: List<Species>,
  crab_count: Int,
  floors: List<F32>,
  surface: F32,
}

// Whether a sign names just the species that the crabs' own rule would keep in its pool.
spec fn agrees_with_crabs(sign: Sign, coast: Shore) -> Bool {
  every species: Species {
    sign.suits.has(species) == walker.has_refuge(coast, species.bounds(), sign.pool)
  }
}

// Whether an extent is true of these cells, by their volume.
spec fn is_true_of(extent: Extent, cells: [Water]) -> Bool {
  whole = cells.sum(cell => cell.volume)
  troubled = cells.sum(cell => if suits_all(cell) { 0 } else { cell.volume })
  match extent {
    :little => troubled * 5 < whole
    :part => whole <= troubled * 5 and troubled * 2 <= whole
    :most => whole < troubled * 2 and troubled < whole
    :all => troubled == whole
  }
}

spec fn suits_all(cell: Water) -> Bool {
  every species: Species { species.bounds().judge(cell) == :livable }
}

// A sign for each pool that's cut off from the sea, from the lowest to the highest.
pub fn signs(world: World) -> List<Sign> {
  claim every sign in result { agrees_with_crabs(sign, world.coast) }
  claim every sign in result {
    0 <= sign.pool.from <= sign.pool.to <= world.coast.columns.size
      and is_true_of(
        sign.extent,
        world.coast.columns[sign.pool.from..sign.pool.to].flat_map(stack => stack.cells),
      )
  }

  // Each is about a whole pool, which is the one that a crab anywhere in it goes by.
  claim every sign in result {
    0 < sign.pool.from
      and sign.pool.to <= world.coast.columns.size
      and every x in sign.pool.from..sign.pool.to {
        if world.coast.pool_at(x) returns pool { pool == sign.pool }
      }
  }

  var found = List<Sign>(), column = world.coast.sea().to
  while column < slab.width {
    pool = world.coast.pool_at(column)
    if pool.to - pool.from >= narrowest_pool { found.push(sign_for(world, pool)) }
    column = pool.to
  }

  found
}

fn sign_for(world: World, pool: Pool) -> Sign {
  claim result.pool == pool and agrees_with_crabs(result, world.coast)
  claim is_true_of(
    result.extent,
    world.coast.columns[pool.from..pool.to].flat_map(stack => stack.cells),
  )

  columns = world.coast.columns[pool.from..pool.to]
  cells = columns.flat_map(stack => stack.cells)
  extent = extent_of_trouble(cells)
  Sign {
    pool,
    extent,
    verdict: if extent == :little { :livable } else { commonest_trouble(cells) },
    suits: Species.all.filter(species => walker.can_live_in(world.coast, species.bounds(), pool)),
    crab_count: world.crabs.count(one => pool.has(one.legs.column())),
    floors: columns.map(stack => slab.to_cells(stack.floor)),
    surface: slab.to_cells(columns[0].level()),
  }
}

fn extent_of_trouble(cells: [Water]) -> Extent {
  claim is_true_of(result, cells)

  whole = cells.sum(cell => cell.volume)
  troubled = cells.sum(cell => if trouble_in(cell).verdict == :livable { 0 } else { cell.volume })
  if troubled == whole { return :all }
  if troubled * 2 > whole { return :most }
  if troubled * 5 >= whole { :part } else { :little }
}

// Whether a sign promises a refuge that its pool no longer has.
pub fn Sign.promises_too_much(self, coast: Shore) -> Bool {
  @suits.any(species => not walker.can_live_in(coast, species.bounds(), @pool))
    or (@extent != :all and refuge_bottoms(coast, @pool).is_empty())
}

// The words on a pool's sign.
pub fn Sign.heading(self) -> Text {
  trouble = @verdict.name
  match @extent {
    :little => "Refuge"
    :part => "Partly {trouble}"
    :most => "Mostly {trouble}"
    :all => trouble[..1].upper_ascii() + trouble[1..]
  }
}

pub fn Sign.who_can_stay(self) -> Text {
  claim (result == "All can stay") == every species: Species { @suits.has(species) }
  claim (result == "None can stay") == @suits.is_empty()

  if @suits.is_empty() { return "None can stay" }
  if Species.all.all(species => @suits.has(species)) { return "All can stay" }
  "Only {@suits.map(species => Text(species.name)).join(" and ")} can stay"
}

// The trouble that most cells have, whatever their size.
fn commonest_trouble(cells: [Water]) -> Verdict {
  troubles = cells.map(cell => trouble_in(cell).verdict).filter(verdict => verdict != :livable)
  Verdict.all.max_by(verdict => troubles.count(other => other == verdict)) else :livable
}

// Whether a spot is a refuge for all three species, by the crabs' own rule.
spec fn is_refuge_for_all(coast: Shore, spot: Spot) -> Bool {
  every species: Species { walker.is_refuge(coast, species.bounds(), spot) }
}

spec fn is_refuge_bottom(coast: Shore, column: Int, row: Int) -> Bool {
  is_refuge_for_all(coast, Spot { column, row })
    and not is_refuge_for_all(coast, Spot { column, row: row - 1 })
}

// The cells of a pool that suit all three species, and have no such cell just under them.
pub fn refuge_bottoms(coast: Shore, pool: Pool) -> List<Spot> {
  require 0 <= pool.from and pool.to <= coast.columns.size
  claim every spot in result { pool.has(spot.column) and is_refuge_for_all(coast, spot) }
  claim every column in pool.from..pool.to {
    every row in 0..=coast.columns[column].top_row() {
      if is_refuge_bottom(coast, column, row) { result.has(Spot { column, row }) }
    }
  }

  var found = List<Spot>()
  for column in pool.from..pool.to {
    stack = coast.columns[column]
    if not shore.is_pool_deep(stack) { continue }
    for index, cell in stack.cells {
      invariant every done in pool.from..=column {
        every row in 0..=coast.columns[done].top_row() {
          if (done < column or row < stack.floor / water.cell_size + index)
              and is_refuge_bottom(coast, done, row) {
            found.has(Spot { column: done, row })
          }
        }
      }

      if trouble_in(cell).verdict != :livable { continue }
      if index > 0 and trouble_in(stack.cells[index - 1]).verdict == :livable { continue }
      found.push(Spot { column, row: stack.bottom_row() + index })
    }
  }

  found
}

// The cell at a point, if the point is under water.
pub fn water_at(world: World, point: Vec2) -> Water? {
  stack = world.coast.columns[slab.column_at(point.x)]
  if not (slab.to_cells(stack.floor) < point.y < slab.to_cells(stack.level())) { return none }
  cell = try stack.cell_at(point.y.to_int_clamped())
  if cell.volume > 0 { cell } else { none }
}

// What the probe says of a cell, in whole degrees, parts per thousand and percent.
pub data Reading { degrees: Int, salinity: Int, oxygen: Int }

pub fn Reading.new(cell: Water) -> Reading {
  require cell.volume > 0

  // Each figure is less than one away from the truth.
  claim (result.degrees * cell.volume - cell.heat).abs() < cell.volume
  claim (result.salinity * cell.volume - cell.salt).abs() < cell.volume
  claim (result.oxygen * cell.volume - cell.oxygen).abs() < cell.volume

  // A child who holds the figures against a crab's card gets the same answer as the crab.
  claim every species: Species {
    (species.least_salt <= result.salinity <= species.most_salt
        and result.degrees <= species.most_degrees
        and result.oxygen >= species.least_oxygen)
      == (species.bounds().judge(cell) == :livable)
  }

  (degrees, salinity, oxygen) = (
    nearest(cell.heat, cell.volume),
    nearest(cell.salt, cell.volume),
    nearest(cell.oxygen, cell.volume),
  )

  // A figure that would be rounded back onto a limit is rounded the other way.
  var reading = Reading { degrees, salinity, oxygen }
  for species in Species.all {
    if degrees == species.most_degrees { reading.degrees = cell.heat.ceil_div(cell.volume) }
    if salinity == species.most_salt { reading.salinity = cell.salt.ceil_div(cell.volume) }
    if salinity == species.least_salt { reading.salinity = cell.salt / cell.volume }
    if oxygen == species.least_oxygen { reading.oxygen = cell.oxygen / cell.volume }
  }

  reading
}

fn nearest(amount: Int, volume: Int) -> Int { (amount + volume / 2) / volume }
