import ../rules/limits { Verdict }
import ./sample

// What a crab thinks of the water that it's in.
pub fn verdict(one: Crab, coast: Shore) -> Verdict {
  stack = coast.columns[one.legs.column()]
  if stack.depth < shore.least_depth { return :dry }
  one.legs.bounds.judge(stack.cells[stack.nearest_index(one.row())])
}

fn after(seconds: Int, coast: Shore, take crab: Crab) -> Crab {
  var rng = random.new(1)
  for _ in 0..seconds * weather.steps_a_second { _ = crab.step(coast, Weather(), [], edit rng) }
  crab
}

test "every species can live in the sea" (species: Species) {
  expect species.bounds().judge(water.seawater(1)) == :livable
}

test "in the same water, each species stays or leaves by its own limits" {
  var coast = slab.shore_at_tide(10)
  var leavers = List<List<Species>>()
  for degrees in [26, 27, 30, 33] {
    sample.heat(edit coast, 78, 98, degrees)
    var rng = random.new(1), crabs = List.filled_by(3, id => Crab(id, vec2(88, 24)))
    for edit one in crabs { _ = one.step(coast, Weather(), [], edit rng) }
    leavers.push(crabs.filter(one => one.legs.is_leaving).map(one => one.species))
  }

  expect leavers == [[], [:red], [:purple, :red], [:green, :purple, :red]]
}

test "a crab that's dropped over a pool sinks to its floor, and stays in it" {
  coast = slab.shore_at_tide(10)
  crab = after(20, coast, Crab(0, vec2(31, 50)))
  expect coast.pool_at(31).has(crab.legs.column())
  expect (crab.at().y - slab.ground(coast, crab.at().x)).abs() < 0.3
}

test "a crab that's dropped on bare rock finds water" {
  coast = slab.shore_at_tide(10)
  crab = Crab(1, vec2(70, 40))
  expect verdict(crab, coast) == :dry
  expect verdict(after(10, coast, crab), coast) == :livable
}

test "at high tide, crabs come up from the sea and spread over all the hollows" {
  (flooded, drained) = (slab.shore_at_tide(30), slab.shore_at_tide(10))
  columns = List.filled_by(8, id => after(40, flooded, Crab(id, vec2(3, 3))).legs.column())
  for hollow in [31, 53, 88] {
    expect columns.any(column => drained.pool_at(hollow).has(column))
  }
}

test "a crab paddles up out of stale water" {
  var coast = slab.shore_at_tide(10)
  sample.stifle(edit coast, 22, 42, under: 15)
  crab = Crab(2, vec2(31, 10))
  expect verdict(crab, coast) == :stale
  expect verdict(after(3, coast, crab), coast) == :livable
}
