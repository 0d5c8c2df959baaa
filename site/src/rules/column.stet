// One upright slice of the shore: a rock floor, and the cells of water that are stacked on it.
import ./water { Amount, Stuff, Water, cell_size }

// How many drops two stacked cells swap in a step while the lighter one is on top.
const layered_trade = 130

// `cells` runs from the floor up. Cells line up in rows across the shore, so the floor cuts the
// lowest one short. That one is there even when it's dry, to hold the salt that's left.
pub type Column {
  pub readonly floor: Amount,
  pub readonly depth: Amount = 0,
  pub readonly cells: List<Water> = [Water {}],
}
  claim @cells.size >= 1
  claim @depth == @cells.sum(cell => cell.volume)

pub fn Column.new(floor: Amount) -> Column {
  claim every stuff: Stuff { result.amount(stuff) == 0 }

  Column { floor }
}

pub spec fn Column.amount(self, stuff: Stuff) -> Int { @cells.sum(cell => cell.amount(stuff)) }
pub fn Column.level(self) -> Int { @floor + @depth }
pub fn Column.bottom_row(self) -> Int { @floor / cell_size }
pub fn Column.top_row(self) -> Int { @bottom_row() + @cells.size - 1 }
pub fn Column.cell_at(self, row: Int) -> Water? { @cells.get(row - @bottom_row()) }

pub spec fn Column.is_within(self, least: u16, most: u16) -> Bool {
  every cell in @cells { cell.is_within(least, most) }
}

pub fn Column.salt(self) -> Int {
  claim result == @amount(:salt)

  @cells.sum(cell => cell.salt)
}

// The place in `cells` of the one that's nearest to a row.
pub fn Column.nearest_index(self, row: Int) -> Int {
  (row - @bottom_row()).clamp(0, @cells.size - 1)
}

fn capacity(floor: Amount, index: Int) -> Int {
  if index == 0 { cell_size - floor % cell_size } else { cell_size }
}

// Fills the top cell, and stacks the rest of the water in new ones.
pub fn Column.pour(edit self, poured: Water) {
  claim @floor == old @floor and @depth == old @depth + poured.volume
  claim every stuff: Stuff {
    @amount(stuff) == (old self).amount(stuff) + poured.amount(stuff)
  }

  claim every least: u16, most: u16 {
    if (old self).is_within(least, most) and poured.is_within(least, most) {
      @is_within(least, most)
    }
  }

  var rest = poured
  loop {
    invariant every least: u16, most: u16 {
      if (old self).is_within(least, most) and poured.is_within(least, most) {
        @is_within(least, most) and rest.is_within(least, most)
      }
    }

    invariant every stuff: Stuff {
      @amount(stuff) + rest.amount(stuff) == (old self).amount(stuff) + poured.amount(stuff)
    }

    top = @cells.size - 1
    room = capacity(@floor, top) - @cells[top].volume
    if rest.volume <= room { break }
    @cells[top].add(rest.draw_off(room))
    @cells.push(Water {})
  }

  @cells[@cells.size - 1].add(rest)
  @depth += poured.volume
}

// Takes up to `volume` drops off the top.
pub fn Column.skim(edit self, volume: Amount) -> Water {
  claim result.volume == min(volume, old @depth)
  claim @floor == old @floor and @depth == old @depth - result.volume
  claim every stuff: Stuff {
    @amount(stuff) + result.amount(stuff) == (old self).amount(stuff)
  }

  claim every least: u16, most: u16 {
    if (old self).is_within(least, most) {
      @is_within(least, most) and result.is_within(least, most)
    }
  }

  var taken = Water {}
  while @cells.size > 1 and taken.volume + @cells[@cells.size - 1].volume <= volume {
    invariant every least: u16, most: u16 {
      if (old self).is_within(least, most) {
        @is_within(least, most) and taken.is_within(least, most)
      }
    }

    taken.add(@cells.remove(@cells.size - 1))
  }

  taken.add(@cells[@cells.size - 1].draw_off(volume - taken.volume))
  @depth -= taken.volume
  taken
}

// Evaporation removes water and leaves every unit of salt behind.
pub fn Column.evaporate(edit self, volume: Amount) {
  claim @depth == max(old @depth - volume, 0)
  claim @amount(:salt) == (old self).amount(:salt)

  vapor = @skim(volume)
  @pour(Water { salt: vapor.salt })
}

// Moves the floor up or down. The water is stacked on it again, in the same order.
pub fn Column.reshape(edit self, floor: Amount) {
  claim @floor == floor
  claim every stuff: Stuff { @amount(stuff) == (old self).amount(stuff) }

  before = replace(edit self, Column(floor))
  for cell in before.cells { @pour(cell) }
}

// Each cell trades with the one above. Heavy water sinks quickly, but light water stays on top and
// barely mixes, which is why rain floats.
pub fn Column.layer(edit self) {
  claim every stuff: Stuff { @amount(stuff) == (old self).amount(stuff) }

  for upper in 1..@cells.size {
    is_top_heavy = @cells[upper].is_denser_than(@cells[upper - 1])
    volume = if is_top_heavy { cell_size / 8 } else { layered_trade }
    water.trade(edit @cells[upper - 1], edit @cells[upper], volume)
  }
}

// Each cell trades with the one beside it, in the rows where both columns have water.
pub fn mingle(edit a: Column, edit b: Column, volume: Amount) {
  claim a.amount(:volume) == (old a).amount(:volume)
  claim every stuff: Stuff {
    a.amount(stuff) + b.amount(stuff) == (old a).amount(stuff) + (old b).amount(stuff)
  }

  (a_bottom, b_bottom) = (a.bottom_row(), b.bottom_row())
  for row in max(a_bottom, b_bottom)..=min(a.top_row(), b.top_row()) {
    water.trade(edit a.cells[row - a_bottom], edit b.cells[row - b_bottom], volume)
  }
}

// ## The sea

// What has passed between the shore and the sea: the drops of seawater that came in, and the water
// that went out.
pub data Traffic { drops_in: Amount = 0, water_out: Water = Water {} }

// What the shore has gained by it.
pub spec fn Traffic.gain(self, stuff: Stuff) -> Int {
  brought = match stuff {
    :volume => @drops_in
    :salt => @drops_in * water.sea_salinity
    :heat => @drops_in * water.sea_degrees
    :oxygen => @drops_in * water.sea_oxygen
  }

  brought - @water_out.amount(stuff)
}

// The sea raises or lowers the water by `rise` drops, and then swaps up to `surf` with each cell.
pub fn Column.wash(edit self, rise: Int, surf: Amount) -> Traffic {
  claim @floor == old @floor and @depth == max(old @depth + rise, 0)
  claim every stuff: Stuff {
    @amount(stuff) == (old self).amount(stuff) + result.gain(stuff)
  }

  // No water that it leaves or takes is saltier or fresher than both the sea and what was here.
  claim every least: u16, most: u16 {
    if least <= water.sea_salinity <= most and (old self).is_within(least, most) {
      @is_within(least, most) and result.water_out.is_within(least, most)
    }
  }

  var traffic = Traffic { drops_in: max(rise, 0) }
  if rise > 0 { @pour(water.seawater(rise)) } else { traffic.water_out = @skim(-rise) }
  for edit cell in @cells {
    invariant every least: u16, most: u16 {
      if least <= water.sea_salinity <= most and (old self).is_within(least, most) {
        @is_within(least, most) and traffic.water_out.is_within(least, most)
      }
    }

    swapped = min(surf, cell.volume / 2)
    traffic.water_out.add(cell.draw_off(swapped))
    cell.add(water.seawater(swapped))
    traffic.drops_in += swapped
  }

  traffic
}

// ## The air and the rock

// Warms or cools the cell that's nearest to a row.
pub fn Column.warm_toward(edit self, row: Int, degrees: Amount, contact: Amount) {
  claim @depth == old @depth and @amount(:salt) == (old self).amount(:salt)

  @cells[@nearest_index(row)].warm_toward(degrees, contact)
}

// Adds or uses up oxygen in the cell that's nearest to a row.
pub fn Column.aerate_toward(edit self, row: Int, percent: Amount, contact: Amount) {
  claim @depth == old @depth and @amount(:salt) == (old self).amount(:salt)

  @cells[@nearest_index(row)].aerate_toward(percent, contact)
}
