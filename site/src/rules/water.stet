// A parcel of water and what it carries. Everything is a whole number, so that nothing is ever lost
// to rounding.

// A full cell holds this many drops. Heights and distances are measured in the same unit, so a cell
// is also this wide and this tall.
pub const cell_size = 100_000

// What each drop of the open sea carries.
pub const sea_salinity = 35
pub const sea_degrees = 14
pub const sea_oxygen = 100

pub type Amount = Int where it >= 0
pub type Stuff = volume | salt | heat | oxygen

// For each drop, `salt` counts parts per thousand, `heat` counts degrees Celsius, and `oxygen`
// counts percent of what water takes up from the air. Salt with no volume is a dry crust.
pub data Water { volume: Amount = 0, salt: Amount = 0, heat: Amount = 0, oxygen: Amount = 0 }

pub fn Water.new(
  volume: Amount,
  salinity: Amount = sea_salinity,
  degrees: Amount = sea_degrees,
  oxygen: Amount = sea_oxygen,
) -> Water {
  Water { volume, salt: volume * salinity, heat: volume * degrees, oxygen: volume * oxygen }
}

pub fn seawater(volume: Amount) -> Water { Water(volume) }
pub fn rainwater(volume: Amount) -> Water { Water(volume, salinity: 0, degrees: 12) }

pub spec fn Water.amount(self, stuff: Stuff) -> Int {
  match stuff {
    :volume => @volume
    :salt => @salt
    :heat => @heat
    :oxygen => @oxygen
  }
}

// Whether it has from `least` to `most` parts per thousand of salt.
pub spec fn Water.is_within(self, least: u16, most: u16) -> Bool {
  Int(least) * @volume <= @salt <= Int(most) * @volume
}

pub fn Water.add(edit self, other: Water) {
  claim every stuff: Stuff {
    @amount(stuff) == (old self).amount(stuff) + other.amount(stuff)
  }

  @volume += other.volume
  @salt += other.salt
  @heat += other.heat
  @oxygen += other.oxygen
}

// Takes out up to `volume` drops, with their share of all that the water carries.
pub fn Water.draw_off(edit self, volume: Amount) -> Water {
  claim result.volume == min(volume, old @volume)
  claim every stuff: Stuff {
    @amount(stuff) + result.amount(stuff) == (old self).amount(stuff)
  }

  // Neither part is saltier or fresher than the whole was.
  claim every least: u16, most: u16 {
    if (old self).is_within(least, most) {
      @is_within(least, most) and result.is_within(least, most)
    }
  }

  if volume == 0 or @volume == 0 { return Water {} }
  if volume >= @volume { return replace(edit self, Water {}) }

  prove every least: u16, most: u16 {
    if @is_within(least, most) {
      Int(least) * volume <= @salt * volume / @volume <= Int(most) * volume
        and Int(least) * (@volume - volume)
          <= @salt - @salt * volume / @volume
          <= Int(most) * (@volume - volume)
    }
  } by {
    share_is_fair(@salt, @volume, volume, least, most)
  }

  part = Water {
    volume,
    salt: @salt * volume / @volume,
    heat: @heat * volume / @volume,
    oxygen: @oxygen * volume / @volume,
  }

  @volume -= part.volume
  @salt -= part.salt
  @heat -= part.heat
  @oxygen -= part.oxygen
  part
}

proof fn share_is_fair(salt: Int, whole: Int, part: Int, least: Int, most: Int) {
  require 0 < part < whole and 0 <= salt and least * whole <= salt <= most * whole
  claim least * part <= salt * part / whole <= most * part
  claim least * (whole - part) <= salt - salt * part / whole <= most * (whole - part)
}

// Two cells swap equal volumes. Neither gives more than half of itself, so they never overshoot.
pub fn trade(edit a: Water, edit b: Water, volume: Amount) {
  claim a.volume == old a.volume and b.volume == old b.volume
  claim every stuff: Stuff {
    a.amount(stuff) + b.amount(stuff) == (old a).amount(stuff) + (old b).amount(stuff)
  }

  swapped = min(volume, min(a.volume, b.volume) / 2)
  from_a = a.draw_off(swapped)
  from_b = b.draw_off(swapped)
  a.add(from_b)
  b.add(from_a)
}

// One part per thousand of salt weighs about as much as four degrees of cold.
pub fn Water.is_denser_than(self, other: Water) -> Bool {
  (4 * @salt - @heat) * other.volume > (4 * other.salt - other.heat) * @volume
}

// Brings `contact` of the drops to a temperature, as touching air or rock does.
pub fn Water.warm_toward(edit self, degrees: Amount, contact: Amount) {
  claim self == Water { ..old self, heat: @heat }

  part = @draw_off(contact)
  @add(Water { ..part, heat: part.volume * degrees })
}

// Brings `contact` of the drops to a level of oxygen, as the air or a living thing does.
pub fn Water.aerate_toward(edit self, percent: Amount, contact: Amount) {
  claim self == Water { ..old self, oxygen: @oxygen }

  part = @draw_off(contact)
  @add(Water { ..part, oxygen: part.volume * percent })
}
