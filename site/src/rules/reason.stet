// Why a pool has no cell left for a crab.
import ./limits { Limits }
import ./shore { Pool, Shore }
import ./water { Water }

// Of two limits that the same volume of water breaks, the earlier here is the reason.
pub table Reason | words: Str {
  hot            | "too hot"
  briny          | "too briny"
  fresh          | "too fresh"
  stale          | "too stale"
  gone           | "pool gone"
}

// Unlike a verdict, this finds every limit that a cell breaks.
fn breaks(cell: Water, bounds: Limits, reason: Reason) -> Bool {
  match reason {
    :hot => cell.heat > cell.volume * bounds.most_degrees
    :briny => cell.salt > cell.volume * bounds.most_salt
    :fresh => cell.salt < cell.volume * bounds.least_salt
    :stale => cell.oxygen < cell.volume * bounds.least_oxygen
    :gone => false
  }
}

// How many drops of a pool break one limit. A film that's too thin to be a pool doesn't count.
fn drops_breaking(coast: Shore, pool: Pool, bounds: Limits, reason: Reason) -> Int {
  coast.columns[pool.from..pool.to].sum(stack => {
    if not shore.is_pool_deep(stack) { return 0 }
    stack.cells.sum(cell => if breaks(cell, bounds, reason) { cell.volume } else { 0 })
  })
}

fn is_gone(coast: Shore, pool: Pool) -> Bool {
  for x in pool.from..pool.to {
    if shore.is_pool_deep(coast.columns[x]) and coast.is_hollow(x) { return false }
  }

  true
}

// Whether this is why a crab with these limits can't stay in a pool.
pub spec fn is_why(reason: Reason, coast: Shore, pool: Pool, bounds: Limits) -> Bool {
  if not (0 <= pool.from <= pool.to <= coast.columns.size) { return false }
  if every x in pool.from..pool.to {
    coast.columns[x].depth < shore.least_depth or not coast.is_hollow(x)
  } {
    return reason == :gone
  }

  most = drops_breaking(coast, pool, bounds, reason)
  reason != :gone and every other: Reason {
    drops = drops_breaking(coast, pool, bounds, other)
    other == :gone or drops < most or (drops == most and Int(reason) <= Int(other))
  }
}

pub fn why_lost(coast: Shore, pool: Pool, bounds: Limits) -> Reason {
  require 0 <= pool.from <= pool.to <= coast.columns.size
  claim is_why(result, coast, pool, bounds)

  if is_gone(coast, pool) { return :gone }
  var worst = Reason.hot
  for reason in [Reason.briny, :fresh, :stale] {
    if drops_breaking(coast, pool, bounds, reason) > drops_breaking(coast, pool, bounds, worst) {
      worst = reason
    }
  }

  worst
}
