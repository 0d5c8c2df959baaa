// Everything on the slab, and the order in which it moves. None of it lives on the GPU.
import random { Rng }
import shading { vec2 }
import ../rules/shore { Shore }
import ./boulder { Boulder }
import ./crab { Crab }
import ./exposure { Exposure }
import ./slab
import ./weather { Weather }
import ./weed { Weed }

// `driven_out` has the crabs whose pool has failed them since high water, and `last_driven_out` is
// how many there were in the tide before.
pub data World {
  coast: Shore,
  sky: Weather,
  crabs: List<Crab>,
  weeds: List<Weed>,
  boulders: List<Boulder>,
  driven_out: Set<Int> = Set(),
  last_driven_out: Int? = none,
  rng: Rng = random.new(1),
}

const first_crabs: List<F32> = [27, 31, 35, 49, 53, 57, 69, 83, 86, 88, 91, 93]
const first_weeds = [3, 6, 10, 27, 54, 56, 58]

pub fn World.new() -> World {
  sky = Weather()
  coast = slab.shore_at_tide(sky.tide())
  crabs = List.filled_by(
    first_crabs.size,
    id => Crab(id, vec2(first_crabs[id], slab.ground(coast, first_crabs[id]))),
  )
  weeds = first_weeds.map(column => Weed { column, height: weed.full_height })
  World {
    coast,
    sky,
    crabs,
    weeds,
    boulders: [Boulder(38, 4.6), Boulder(73, 5.2), Boulder(100, 3.8)],
  }
}

// Moves the world on by a sixtieth of a second.
pub fn World.step(edit self) {
  @sky.step()
  @move_water()
  for column in 0..slab.width { @exposure_at(column).apply(edit @coast, column) }
  for edit plant in @weeds { plant.step(edit @coast, @sky.daylight()) }
  for edit rock in @boulders { rock.fall() }
  @move_crabs()
  if @sky.is_high_water() { @last_driven_out = replace(edit @driven_out, Set()).size }
}

fn World.move_water(edit self) {
  levels =
    List.filled_by(slab.width, column => Int(slab.to_drops(@sky.sea_level(slab.middle_of(column)))))
  _ = @coast.wash(levels)
  @coast.trade()
}

fn World.exposure_at(self, column: Int) -> Exposure {
  surface = vec2(slab.middle_of(column), slab.to_cells(@coast.columns[column].level()))
  toward_sun = @sky.toward_sun()
  var sunshine = @sky.sunshine()
  for rock in @boulders { sunshine *= 1 - rock.shade(surface, toward_sun) }
  Exposure { daylight: @sky.daylight(), sunshine, rain: @sky.rain() }
}

fn World.move_crabs(edit self) {
  taken = @crabs.map(one => one.legs.goal)
  for one in @crabs { one.breathe(edit @coast) }
  for edit one in @crabs {
    if one.step(@coast, @sky.floods(), taken, edit @rng) { _ = @driven_out.add(one.id) }
  }
}
