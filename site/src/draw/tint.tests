import ../life/crab { Species }
import ../rules/walker
import ../rules/water { Amount, cell_size }

fn refuge_tint(cell: Water) -> Rgb { Lens.refuges.color(cell) }

fn is_about(color: Rgb, hex: u32) -> Bool {
  wanted = srgb(hex)
  (color.r - wanted.r).abs() + (color.g - wanted.g).abs() + (color.b - wanted.b).abs() < 0.001
}

test "each trouble has its own color, which deepens with each species that it drives out" {
  expect is_about(refuge_tint(Water(9)), 0x0ae0c8)
  for (degrees, hex) in [(27, 0xffd23f), (30, 0xff9a26), (33, 0xf5541f)] {
    expect is_about(refuge_tint(Water(9, degrees: degrees)), u32(hex))
  }

  expect is_about(refuge_tint(Water(9, salinity: 48)), 0xff70bd)
  expect is_about(refuge_tint(Water(9, salinity: 20)), 0xc8e2ff)
  expect is_about(refuge_tint(Water(9, oxygen: 40)), 0x7c55e0)
}

test "each lens reads its own measure, and reaches the ends of its ramp at its legend's figures" {
  expect is_about(Lens.heat.color(Water(9, degrees: 12)), 0x2b7bf0)
  expect is_about(Lens.heat.color(Water(9, degrees: 24)), 0xf4f0e6)
  expect is_about(Lens.heat.color(Water(9, degrees: 36)), 0xf03a1a)
  expect is_about(Lens.salt.color(Water(9, salinity: 10)), 0xf0f6ff)
  expect is_about(Lens.salt.color(Water(9, salinity: 35)), 0x2b9bf0)
  expect is_about(Lens.salt.color(Water(9, salinity: 60)), 0xeb3a9c)
  expect is_about(Lens.oxygen.color(Water(9, oxygen: 30)), 0x5527b0)
  expect is_about(Lens.oxygen.color(Water(9, oxygen: 80)), 0x2b9bf0)
  expect is_about(Lens.oxygen.color(Water(9, oxygen: 130)), 0xb4ff6b)
}

// The columns that have any turquoise in them, once the dye has caught up.
fn turquoise_columns(seen: World) -> List<Int> {
  var dye = Dye()
  dye.follow(seen, :refuges, 1)
  colors = dye.shown.cells.read()
  List
    .filled_by(slab.width, x => x)
    .filter(
      x => List
        .filled_by(rows, row => colors[row * slab.width + x])
        .any(color => color.a > 0 and is_about(color.rgb(), 0x0ae0c8))
    )
}

// A shore that has these floors, in tenths of a cell, between two walls. Its hollows are full.
fn walled(tenths: [Int]) -> World {
  floors = List.filled_by(
    slab.width,
    x => Amount((if x == 0 { 0 } else { tenths.get(x - 2) else 100 }) * cell_size / 10),
  )
  World { ..World(), coast: shore.Shore(floors, 0) }
}

test "a film of good water that's too thin for a crab isn't turquoise" {
  seen = walled([98, 98, 98, 100, 100, 100, 90, 90, 90])
  expect turquoise_columns(seen) == [7, 8, 9, 10, 11]
}

fn has_refuge_for_all(seen: World, x: Int) -> Bool {
  pool = seen.coast.pool_at(x)
  Species.all.all(species => walker.can_live_in(seen.coast, species.bounds(), pool))
}

type Patch = wall | film | good_pool | hot_pool

test "on any shore, turquoise reaches only water where all three kinds can stay" (
  patches: [Patch; 12],
) {
  var seen = walled(patches.map(patch => match patch {
    :wall => 100
    :film => 98
    else => 90
  }))

  for index, patch in patches {
    if patch == :hot_pool { seen.coast.change(index + 2, :warm(9, 40, cell_size)) }
  }

  dyed = turquoise_columns(seen)
  for index, patch in patches {
    x = index + 2
    if patch == :good_pool or patch == :hot_pool {
      expect dyed.has(x) == (patch == :good_pool)
      continue
    }

    // The dye of a column that's no pool is drawn in the edges of the pools beside it.
    beside = [x - 1, x + 1].filter(other => seen.coast.columns[other].depth >= shore.least_depth)
    if dyed.has(x) {
      expect not beside.is_empty() and beside.all(other => has_refuge_for_all(seen, other))
    }
  }
}
