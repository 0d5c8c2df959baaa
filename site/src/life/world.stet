// Everything on the slab, and the order in which it moves. None of it lives on the GPU.
import random { Rng }
import shading { vec2 }
import ../rules/shore { Shore, overflow, total }
import ./boulder { Boulder }
import ./crab { Crab, Loss }
import ./exposure { Exposure }
import ./huddle { Huddle }
import ./slab
import ./weather { Weather }
import ./weed { Weed }

// `driven_out` has the crabs that have counted as driven out since high water, each with the loss
// that first counted it, and `last_driven_out` has those of the tide before. `touches` counts the
// times that a tool has done something, and `unsettled_steps` is how long the water and the crabs
// may still need to come to rest after one.
pub data World {
  coast: Shore,
  sky: Weather,
  crabs: List<Crab>,
  weeds: List<Weed>,
  boulders: List<Boulder>,
  heap: Huddle = Huddle(),
  driven_out: Map<Int, Loss> = Map(),
  last_driven_out: Map<Int, Loss>? = none,
  rng: Rng = random.new(1),
  touches: Int = 0,
  unsettled_steps: Int = 0,
}

// Long enough for a crab to drop from the top of the sky to the bottom of the sea.
pub const settling_steps = 10 * weather.steps_a_second

const first_crabs: List<F32> = [27, 31, 35, 49, 53, 57, 69, 83, 86, 88, 91, 93]
const first_weeds = [3, 6, 10, 27, 54, 56, 58]

pub fn World.new() -> World {
  sky = Weather()
  coast = slab.shore_at_tide(sky.tide())
  crabs = List.filled_by(
    first_crabs.size,
    id => Crab(id, vec2(first_crabs[id], slab.ground(coast, first_crabs[id]))),
  )
  weeds = first_weeds.map(column => Weed { column, height: weed.full_height })
  World {
    coast,
    sky,
    crabs,
    weeds,
    boulders: [Boulder(38, 4.6), Boulder(73, 5.2), Boulder(100, 3.8)],
  }
}

// Whether the rock, the weed and the boulders are all where they were. A plant may have grown, and
// a boulder may have dropped.
pub spec fn keeps_building(before: World, after: World) -> Bool {
  shore.keeps_rock(before.coast, after.coast)
    and keeps_weeds(before.weeds, after.weeds)
    and after.boulders.size == before.boulders.size
    and every index, rock in before.boulders {
      identical(after.boulders[index].at.x, rock.at.x)
        and identical(after.boulders[index].radius, rock.radius)
    }
}

spec fn keeps_weeds(before: [Weed], after: [Weed]) -> Bool {
  after.size == before.size and every index, plant in before { after[index].column == plant.column }
}

// Moves the world on by a sixtieth of a second.
pub fn World.step(edit self) {
  // Water passes between columns in one wash and one trade. All else touches one column at a time.
  claim Shore.wash.calls.size == 1 and Shore.trade.calls.size == 1

  // Whatever the weather and the living things do, only the tide changes how much salt there is,
  // and beyond the sea's edge only overflow takes any past a lip.
  claim any Shore.wash(_, _) returned traffic {
    total(@coast.columns, :salt) == total(old @coast.columns, :salt) + traffic.gain(:salt)
  }

  claim if (old @coast).pool_at(0) returns sea { lips_hold_salt(old @coast, @coast, sea.to) }

  // Only a child's tools change the rock, or move a plant or a boulder along the shore.
  claim keeps_building(old self, self) and @touches == old @touches

  // Every crab keeps its rule, in the water as the step leaves it.
  claim @crabs.size == old @crabs.size
  claim every index, one in @crabs { crab.is_fair_step((old @crabs)[index], one, @coast) }

  // The count gains just the crabs whose grace runs out in this step, and starts again at high
  // water.
  claim every index, one in @crabs {
    crab.is_fair_grace((old @crabs)[index], one, @coast, @sky.steps)
  }

  claim every id: Int {
    @driven_out.has(id)
      == ((old @driven_out.has(id) and not @sky.is_high_water())
        or drove_out(old @crabs, @crabs, @coast, id))
  }

  claim identical(
    @last_driven_out,
    if @sky.is_high_water() { some(old @driven_out) } else { old @last_driven_out },
  )

  // Each has the loss that first counted it.
  claim every id, loss in @driven_out {
    if old @driven_out.has(id) and not @sky.is_high_water() {
      (old @driven_out).get(id) == loss
    } else {
      was_lost(old @crabs, @crabs, @coast, @sky.steps, id, loss)
    }
  }

  @sky.step()
  if @sky.is_high_water() { @last_driven_out = replace(edit @driven_out, Map()) }
  @move_water()
  @weather_water()
  for edit rock in @boulders { rock.fall() }
  @move_crabs()
  @heap.step(@crabs, @coast)
  if @unsettled_steps > 0 { @unsettled_steps -= 1 }
}

// A sixtieth of a second in which the clock stands still. Only what a tool has upset moves.
pub fn World.wait(edit self) {
  // Nothing warms, dries, breathes or grows, since the water only gets a wash and a trade.
  claim Shore.change never called
  claim Shore.wash.calls.size <= 1 and Shore.trade.calls.size <= 1
  claim identical(@sky, old @sky) and identical(@weeds, old @weeds)
  claim keeps_building(old self, self) and @touches == old @touches

  // Only the sea changes how much salt there is, and beyond its edge only overflow takes any past
  // a lip.
  claim if old @unsettled_steps > 0 {
    any Shore.wash(_, _) returned traffic {
      total(@coast.columns, :salt) == total(old @coast.columns, :salt) + traffic.gain(:salt)
    }
  } else {
    identical(self, World { ..old self, boulders: @boulders })
  }

  claim if old @unsettled_steps > 0 and (old @coast).pool_at(0) returns sea {
    lips_hold_salt(old @coast, @coast, sea.to)
  }

  // No crab walks or is counted, and none's second of grace runs.
  claim @crabs.size == old @crabs.size
  claim every index, one in @crabs { crab.stays_put((old @crabs)[index], one) }
  claim identical(@driven_out, old @driven_out)
    and identical(@last_driven_out, old @last_driven_out)

  for edit rock in @boulders { rock.fall() }
  if @unsettled_steps <= 0 { return }
  @unsettled_steps -= 1
  @move_water()
  for edit one in @crabs { one.land(@coast) }
  @heap.step(@crabs, @coast)
}

spec fn drove_out(before: [Crab], after: [Crab], coast: Shore, id: Int) -> Bool {
  any index in 0..min(before.size, after.size) {
    before[index].id == id and crab.is_counted(before[index], after[index], coast)
  }
}

spec fn was_lost(
  before: [Crab],
  after: [Crab],
  coast: Shore,
  now: Int,
  id: Int,
  loss: Loss,
) -> Bool {
  any index in 0..min(before.size, after.size) {
    before[index].id == id and crab.is_true_loss(loss, before[index], after[index], coast, now)
  }
}

// Whether no salt has left any water that had no overflow, at each lip that the sea hasn't
// reached. So a pool that's held at both ends loses none, and gains only what spills in.
spec fn lips_hold_salt(before: Shore, after: Shore, sea_edge: Size) -> Bool {
  after.columns.size == before.columns.size and every x in sea_edge + 1..before.columns.size {
    inland_gain = total(after.columns[x..], :salt) - total(before.columns[x..], :salt)
    (overflow(before.columns[x - 1], before.columns[x]) > 0 or inland_gain <= 0)
      and (overflow(before.columns[x], before.columns[x - 1]) > 0 or inland_gain >= 0)
  }
}

fn World.move_water(edit self) {
  claim shore.keeps_rock(old @coast, @coast)
  claim if (old @coast).pool_at(0) returns sea { lips_hold_salt(old @coast, @coast, sea.to) }

  levels =
    List.filled_by(slab.width, column => Int(slab.to_drops(@sky.sea_level(slab.middle_of(column)))))
  _ = @coast.wash(levels)
  @coast.trade()
}

// The sky, the weed and the crabs work on the water where it lies.
fn World.weather_water(edit self) {
  claim shore.keeps_salt(old @coast, @coast) and shore.keeps_rock(old @coast, @coast)
  claim keeps_weeds(old @weeds, @weeds)

  for column in 0..slab.width { @exposure_at(column).apply(edit @coast, column) }
  for edit plant in @weeds { plant.step(edit @coast, @sky.daylight()) }
  for one in @crabs { one.breathe(edit @coast) }
}

fn World.exposure_at(self, column: Int) -> Exposure {
  surface = vec2(slab.middle_of(column), slab.to_cells(@coast.columns[column].level()))
  toward_sun = @sky.toward_sun()
  var sunshine = @sky.sunshine()
  for rock in @boulders { sunshine *= 1 - rock.shade(surface, toward_sun) }
  Exposure { daylight: @sky.daylight(), sunshine, rain: @sky.rain() }
}

fn World.move_crabs(edit self) {
  claim identical(@coast, old @coast)
  claim @crabs.size == old @crabs.size
  claim every index, one in @crabs { crab.is_fair_step((old @crabs)[index], one, @coast) }
  claim every index, one in @crabs {
    crab.is_fair_grace((old @crabs)[index], one, @coast, @sky.steps)
  }

  claim every id: Int {
    @driven_out.has(id) == (old @driven_out.has(id) or drove_out(old @crabs, @crabs, @coast, id))
  }

  claim every id, loss in @driven_out {
    if old @driven_out.has(id) {
      (old @driven_out).get(id) == loss
    } else {
      was_lost(old @crabs, @crabs, @coast, @sky.steps, id, loss)
    }
  }

  taken = @crabs.map(one => one.legs.goal)
  for done, edit one in @crabs {
    invariant every id: Int {
      @driven_out.has(id)
        == (old @driven_out.has(id) or any index in 0..done {
          (old @crabs)[index].id == id
            and crab.is_counted((old @crabs)[index], @crabs[index], @coast)
        })
    }

    invariant every id, loss in @driven_out {
      if old @driven_out.has(id) {
        (old @driven_out).get(id) == loss
      } else {
        any index in 0..done {
          (old @crabs)[index].id == id
            and crab.is_true_loss(loss, (old @crabs)[index], @crabs[index], @coast, @sky.steps)
        }
      }
    }

    if one.step(@coast, @sky, taken, edit @rng) is some(loss) and not @driven_out.has(one.id) {
      @driven_out[one.id] = loss
    }
  }
}
