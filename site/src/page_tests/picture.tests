// What the GPU draws.
import shading { Vec2, vec2 }
import test_tabs { BrowserTab, css, open_tab, wait }
import ../draw/crabs { Figure }
import ../draw/light { Light }
import ../draw/marks
import ../life/sample
import ../life/slab
import ../life/survey
import ../life/world { World }
import ./helpers {
  Color, color, hurry, is_red_shell, open_page, open_shore, pixel_color, run, shows_near,
  sign_places, steps_shown,
}

with test_tabs

test "a browser with no GPU is told so" {
  tab = open_tab("/")
  wait(100ms)
  expect tab.is_visible("This shore needs a browser that has WebGPU.")
}

test "at night the lighthouse shines, and the weedy corner turns violet" {
  set_time_limit(40m)
  tab = open_shore()
  expect color(tab, 45, 57).b > 200
  hurry(tab, 99200ms)
  expect color(tab, 45, 57).brightness() < 70 and color(tab, 17, 43.4).brightness() > 200
  weedy = color(tab, 59.5, 20.5)
  expect weedy.b > weedy.r > weedy.g
  expect shows_near(tab, 48.5, 19.5, bare => bare.g > bare.b > bare.r + 40)
}

test "at noon a boulder shades a green refuge, and the shallow pool turns pink" {
  set_time_limit(40m)
  tab = open_shore()
  hurry(tab, 25s)
  (face, boulder) = (color(tab, 70, 19), color(tab, 73, 25))
  expect face.r > face.b + 30
  expect (boulder.r - boulder.b).abs() < 30 and boulder.b > boulder.r
  expect color(tab, 36, 15).brightness() < color(tab, 31, 15).brightness() - 15
  (sea, deep, shallow) = (color(tab, 1, 8), color(tab, 30, 14), color(tab, 88, 24.1))
  expect sea.b > sea.g > sea.r + 60
  expect deep.g > deep.b > deep.r + 40
  expect shallow.r > shallow.b > shallow.g + 30
  warm = color(tab, 50.4, 19.8)
  expect warm.r > warm.b + 60 and warm.g > warm.b + 40

  // The deep pool's surface is at about 16.7, and there's bare rock above it.
  (under, over) = (color(tab, 28, 16.1), color(tab, 28, 17.2))
  expect under.g > under.r + 40 and over.r > over.g > over.b

  expect tab.texts(css(".tide")) == ["12 pm · Low tide"]
  expect tab.texts(css(".score")) == ["3 crabs driven out"]
  expect tab.texts(css(".signs strong"))
    == ["Refuge · 5 crabs", "Mostly hot · 7 crabs", "Briny · 0 crabs"]
  expect tab.texts(css(".signs small")) == ["All can stay", "All can stay", "None can stay"]
  for index, place in sign_places(tab) {
    expect (place / 8.0 - [31.0, 53.0, 88.0][index]).abs() < 1.5
  }

  tab.click("Heat")
  run(tab, 1s)
  (cool, hot) = (color(tab, 31, 14), color(tab, 88, 24.1))
  expect cool.b > cool.r + 20 and hot.r > hot.b + 100
}

fn is_turquoise(found: Color) -> Bool { found.g > 190 and found.b > 160 and found.r < 70 }

test "the middle pool's thin refuge shows through its crabs, and the shallow pool has none" {
  set_time_limit(40m)
  tab = open_shore(1280, 800)
  for time in [28400ms, 9200ms] {
    hurry(tab, time)
    for (x, y) in [(49.5, 15.95), (50.5, 15.41), (51.5, 15.58), (52.5, 15.84)] {
      expect is_turquoise(color(tab, F32(x), F32(y)))
    }

    for x in 81..95 {
      for quarter in 92..100 {
        expect not is_turquoise(color(tab, F32(x) + 0.5, F32(quarter) / 4))
      }
    }
  }
}

// Points that are well inside both a crab of the deep pool and the bold line under it, and are
// clear of that line's thread.
fn shared_points(seen: World) -> List<Vec2> {
  (lines, glow) = (marks.gather(seen, :refuges), Light(seen.sky, 0, 0.15))
  figures = seen.crabs.map(one => Figure(one, seen.heap))
  List
    .filled_by(200 * 90, at => vec2(F32(at % 200) / 10 + 22, F32(at / 200) / 10 + 8))
    .filter(
      point => figures.any(figure => figure.color_at(point, glow).a > 0.99)
        and lines.any(line => line.color_at(point, glow).a > 0.99)
        and lines.all(line => line.thread().color_at(point, glow).a == 0)
    )
}

test "at night, the deep pool's crabs show through its underline" {
  set_time_limit(40m)
  tab = open_shore(1280, 800)
  hurry(tab, 108s)
  points = shared_points(sample.after_steps(4800 + steps_shown(tab)))
  expect points.size >= 10
  for point in points[..10] + points[points.size - 10..] {
    expect not is_turquoise(color(tab, point.x, point.y))
  }
}

// The row of the lowest cell in a column that suits all three kinds.
fn lowest_refuge(seen: World, x: Int) -> Int? {
  stack = seen.coast.columns[x]
  stack.cells
    .find_where(cell => survey.trouble_in(cell).verdict == :livable)
    .map(index => stack.bottom_row() + index)
}

test "in sun, dark and rain, each column's refuge shows, and a pool that has none shows none" {
  set_time_limit(40m)
  tab = open_shore()
  var before = sample.after(11), shown = 0, barren = 0
  for seconds in [22, 24, 72, 71] {
    // The page's clock is only known to within a second, so this goes by what holds for longer.
    hurry(tab, 1s * seconds - 200ms)
    sample.run(edit before, seconds - 1)
    var after = copy before
    sample.run(edit after, 2)
    for sign in survey.signs(before) {
      columns = List.filled_by(sign.pool.to - sign.pool.from, x => sign.pool.from + x)
      is_barren =
        columns.all(x => lowest_refuge(before, x) is none and lowest_refuge(after, x) is none)
      if is_barren { barren += 1 }
      for x in columns {
        floor = slab.to_cells(before.coast.columns[x].floor)
        if is_barren {
          expect not is_turquoise(color(tab, slab.middle_of(x), floor))
        }

        row = lowest_refuge(before, x) else continue
        if lowest_refuge(after, x) != row { continue }
        expect is_turquoise(color(tab, slab.middle_of(x), max(F32(row), floor)))
        shown += 1
      }
    }

    sample.run(edit before, 1)
  }

  expect shown > 80 and barren >= 3
  tab.click("Salt")
  run(tab, 1s)
  expect not is_turquoise(color(tab, 31.5, 8.4))
}

fn is_salt(found: Color) -> Bool { min(found.r, min(found.g, found.b)) > 225 }

test "the shallow pool's edge dries to a white crust, which the next tide washes away" {
  set_time_limit(40m)
  tab = open_shore()
  tab.click("Oxygen")  // Under this tint, no refuge's underline is drawn over the floor.
  run(tab, 0s)
  expect not is_salt(color(tab, 93.5, 24.3))
  hurry(tab, 50s)
  expect is_salt(color(tab, 93.5, 24.3))
  expect not is_salt(color(tab, 93.5, 23)) and not is_salt(color(tab, 105.5, 31.6))
  hurry(tab, 16s)
  expect not is_salt(color(tab, 93.5, 24.3))
}

test "weed and crabs are drawn where they are, and again after the GPU is lost" {
  set_time_limit(40m)
  tab = open_page()
  run(tab, 0s)
  weed = color(tab, 3.5, 4)
  expect weed.g > weed.b + 20 and weed.g > weed.r + 20
  expect shows_near(tab, 35, 12, is_red_shell)

  tab.lose_gpu(missing_for: 1s)
  run(tab, 2100ms)
  expect color(tab, 3.5, 4).g > color(tab, 3.5, 4).b + 20
}

test "a shower grays the sky, streaks the air and floats on the shallow pool" {
  set_time_limit(40m)
  tab = open_shore()
  tab.click("Call a shower")
  hurry(tab, 8s)
  expect tab.is_disabled("Call a shower")
  sky = color(tab, 45, 57)
  expect sky.b - sky.r < 50
  expect tab.texts(css(".signs strong")).any(sign => sign.starts_with("Mostly fresh"))

  // A cloud may be as bright as a drop, but it has no edge so sharp.
  row = List.filled_by(200, across => pixel_color(tab, F64(across + 350), 60.0).brightness())
  drops = List.filled_by(196, at => at + 2).filter(x => row[x] > max(row[x - 2], row[x + 2]) + 10)
  expect drops.any(x => row[x] > sky.brightness() + 15)

  // The crabs have left the pool's shallow end, so none is in the way.
  (fresh, refuge) = (color(tab, 93.8, 25.2), color(tab, 49, 19.5))
  expect fresh.b > fresh.g > fresh.r > 140 and refuge.g > refuge.r + 60
}

// The colors along a line across the picture.
fn colors_across(tab: BrowserTab, y: F32) -> List<Color> {
  List.filled_by(20, x => color(tab, F32(x) * 2 + 1, y))
}

test "the sea goes on moving in the picture while the world waits" {
  set_time_limit(40m)
  tab = open_page()
  run(tab, 0s)
  (far, near) = (colors_across(tab, 32), colors_across(tab, 27))
  run(tab, 2s)
  expect colors_across(tab, 32) != far and colors_across(tab, 27) != near and steps_shown(tab) == 0
}
