// What a warden would note down about each pool.
import shading { Vec2 }
import ../rules/limits { Verdict }
import ../rules/shore { Pool, Shore }
import ../rules/water { Water }
import ./crab { Species }
import ./slab
import ./world { World }

// Anything narrower is a puddle, and gets no sign.
const narrowest_pool = 3

// How many species a cell drives out, and why.
pub data Trouble { verdict: Verdict = :livable, species_count: Int = 0 }

pub fn trouble_in(cell: Water) -> Trouble {
  var found = Trouble {}
  for species in Species.all {
    verdict = species.bounds().judge(cell)
    if verdict != :livable {
      found = Trouble { verdict, species_count: found.species_count + 1 }
    }
  }

  found
}

// `verdict` is the pool's commonest trouble, and `suits` has the species that could stay in it.
pub data Report { pool: Pool, verdict: Verdict, suits: List<Species>, crab_count: Int, bottom: F32 }

// The pools that are cut off from the sea, from the lowest to the highest.
pub fn reports(world: World) -> List<Report> {
  var found = List<Report>(), column = world.coast.sea().to
  while column < slab.width {
    pool = world.coast.pool_at(column)
    if pool.to - pool.from >= narrowest_pool { found.push(report_on(world, pool)) }
    column = pool.to
  }

  found
}

fn report_on(world: World, pool: Pool) -> Report {
  columns = world.coast.columns[pool.from..pool.to]
  cells = columns.flat_map(stack => stack.cells)
  Report {
    pool,
    verdict: commonest_trouble(cells),
    suits: Species.all.filter(
      species => cells.any(cell => species.bounds().judge(cell) == :livable)
    ),
    crab_count: world.crabs.count(one => pool.has(one.legs.column())),
    bottom: slab.to_cells(columns.map(stack => stack.floor).min() else 0),
  }
}

// A pool counts as livable until a fifth of its cells are in trouble.
fn commonest_trouble(cells: [Water]) -> Verdict {
  troubles = cells.map(cell => trouble_in(cell).verdict).filter(verdict => verdict != :livable)
  if troubles.size * 5 < cells.size { return :livable }
  Verdict.all.max_by(verdict => troubles.count(other => other == verdict)) else :livable
}

// The cell at a point, if the point is under water.
pub fn water_at(world: World, point: Vec2) -> Water? {
  stack = world.coast.columns[slab.column_at(point.x)]
  if not (slab.to_cells(stack.floor) < point.y < slab.to_cells(stack.level())) { return none }
  cell = try stack.cell_at(point.y.to_int_clamped())
  if cell.volume > 0 { cell } else { none }
}
