import shading { vec2 }
import ../rules/water { Amount }
import ./crab { Crab }
import ./sample

fn verdicts(world: World) -> List<Verdict> { signs(world).map(sign => sign.verdict) }

test "at noon the shallow pool turns briny, and the crabs crowd into the others" {
  noon = sample.after(46)
  [deep, weedy, shallow] = signs(noon) else panic("there should be three pools")
  expect deep.verdict == :livable and deep.suits.size == 3
  expect shallow.verdict == :briny and shallow.suits.is_empty()
  expect deep.crab_count + weedy.crab_count == noon.crabs.size
}

test "the high tide leaves no pools" { expect signs(sample.after(80)).is_empty() }

test "at night only the weedy pool grows stale" {
  expect verdicts(sample.after(129)) == [:livable, :stale, :livable]
}

test "rain freshens every pool, but leaves a refuge under it in the deep one" {
  set_time_limit(120s)
  rainy = sample.after(207)
  expect verdicts(rainy) == [:fresh, :fresh, :fresh]
  expect signs(rainy).map(sign => sign.suits.has(:red)) == [true, true, false]
}

test "a sign names just the crabs that stay in its pool" {
  var world = World { ..World(), coast: slab.shore_at_tide(10) }, lines = List<Text>()
  for degrees in [26, 27, 30, 33] {
    sample.heat(edit world.coast, 78, 98, degrees)
    shallow = signs(world)[2]
    lines.push(shallow.who_can_stay())
    for id in 0..3 {
      var one = Crab(id, vec2(88, 24))
      _ = one.step(world.coast, world.sky, [], edit world.rng)
      expect one.legs.is_leaving == not shallow.suits.has(one.species)
    }
  }

  expect lines
    == ["All can stay", "Only green and purple can stay", "Only green can stay", "None can stay"]
}

// The heading of a pool that has these cells.
fn heading_of(cells: [Water]) -> Text {
  Sign {
    ..signs(sample.calm_night())[0],
    extent: extent_of_trouble(cells),
    verdict: commonest_trouble(cells),
  }.heading()
}

test "a heading goes by the share of the water that's in trouble, to the drop" {
  headings = [0, 199, 200, 500, 501, 999, 1000].map(
    drops => heading_of(
      [Water(Amount(drops), degrees: 27), Water(Amount(1000 - drops))].filter(
        cell => cell.volume > 0
      )
    )
  )

  expect headings
    == ["Refuge", "Refuge", "Partly hot", "Partly hot", "Mostly hot", "Mostly hot", "Hot"]
}

test "a heading's share is by volume, and its trouble is the one that most cells have" {
  (briny, stale) = (Water(1, salinity: 44), Water(30, oxygen: 50))
  expect heading_of([briny, briny, briny, Water(100)]) == "Refuge"
  expect heading_of([briny, briny, stale, Water(100)]) == "Partly briny"
  expect heading_of([stale, Water(1), Water(1), Water(1), Water(1), Water(1)]) == "Mostly stale"
  expect heading_of([stale, Water(1, salinity: 9), Water(1, salinity: 9)]) == "Fresh"
}

test "the probe rounds to the nearest figure, but never back inside a crab's limits" {
  expect Reading(Water { volume: 10, heat: 144, salt: 346, oxygen: 995 })
    == Reading { degrees: 14, salinity: 35, oxygen: 100 }

  // A red crab's card says 30 to 43 parts of salt, at most 26 degrees and at least 45% oxygen.
  expect Reading(Water { volume: 10, heat: 264, salt: 434, oxygen: 446 })
    == Reading { degrees: 27, salinity: 44, oxygen: 44 }
  expect Reading(Water { volume: 10, heat: 260, salt: 296, oxygen: 450 })
    == Reading { degrees: 26, salinity: 29, oxygen: 45 }
}
