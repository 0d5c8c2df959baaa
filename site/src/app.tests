import shading { Vec2, vec2 }
import test_tabs { BrowserTab, css, open_tab, wait }
import ./draw/crabs { Figure }
import ./draw/light { Light }
import ./draw/marks
import ./life/hand { Tool }
import ./life/sample
import ./life/slab
import ./life/survey
import ./life/world { World }
import ./page_tests/helpers {
  Color, color, finger, finish_tide, first_report, hurry, in_bucket, is_asking, is_green_shell,
  is_purple_shell, is_red_shell, mouse, open_page, open_shore, pixel_color, pixel_of, report_on,
  run, second_finger, shows_boulder, shows_near, sign_places, steps_shown,
}

with test_tabs

test "a browser with no GPU is told so" {
  tab = open_tab("/")
  wait(100ms)
  expect tab.is_visible("This shore needs a browser that has WebGPU.")
}

test "at night the lighthouse shines, and the weedy corner turns violet" {
  set_time_limit(40m)
  tab = open_shore()
  expect color(tab, 45, 57).b > 200
  hurry(tab, 99200ms)
  expect color(tab, 45, 57).brightness() < 70 and color(tab, 17, 43.4).brightness() > 200
  weedy = color(tab, 59.5, 20.5)
  expect weedy.b > weedy.r > weedy.g
  expect shows_near(tab, 48.5, 19.5, bare => bare.g > bare.b > bare.r + 40)
}

test "at noon a boulder shades a green refuge, and the shallow pool turns pink" {
  set_time_limit(40m)
  tab = open_shore()
  hurry(tab, 25s)
  (face, boulder) = (color(tab, 70, 19), color(tab, 73, 25))
  expect face.r > face.b + 30
  expect (boulder.r - boulder.b).abs() < 30 and boulder.b > boulder.r
  expect color(tab, 36, 15).brightness() < color(tab, 31, 15).brightness() - 15
  (sea, deep, shallow) = (color(tab, 1, 8), color(tab, 30, 14), color(tab, 88, 24.1))
  expect sea.b > sea.g > sea.r + 60
  expect deep.g > deep.b > deep.r + 40
  expect shallow.r > shallow.b > shallow.g + 30
  warm = color(tab, 50.4, 19.8)
  expect warm.r > warm.b + 60 and warm.g > warm.b + 40

  // The deep pool's surface is at about 16.7, and there's bare rock above it.
  (under, over) = (color(tab, 28, 16.1), color(tab, 28, 17.2))
  expect under.g > under.r + 40 and over.r > over.g > over.b

  expect tab.texts(css(".tide")) == ["12 pm · Low tide"]
  expect tab.texts(css(".score")) == ["3 crabs driven out"]
  expect tab.texts(css(".signs strong"))
    == ["Refuge · 5 crabs", "Mostly hot · 7 crabs", "Briny · 0 crabs"]
  expect tab.texts(css(".signs small")) == ["All can stay", "All can stay", "None can stay"]
  for index, place in sign_places(tab) {
    expect (place / 8.0 - [31.0, 53.0, 88.0][index]).abs() < 1.5
  }

  tab.click("Heat")
  run(tab, 1s)
  (cool, hot) = (color(tab, 31, 14), color(tab, 88, 24.1))
  expect cool.b > cool.r + 20 and hot.r > hot.b + 100
}

fn is_turquoise(found: Color) -> Bool { found.g > 190 and found.b > 160 and found.r < 70 }

test "the middle pool's thin refuge shows through its crabs, and the shallow pool has none" {
  set_time_limit(40m)
  tab = open_shore(1280, 800)
  for time in [28400ms, 9200ms] {
    hurry(tab, time)
    for (x, y) in [(49.5, 15.95), (50.5, 15.41), (51.5, 15.58), (52.5, 15.84)] {
      expect is_turquoise(color(tab, F32(x), F32(y)))
    }

    for x in 81..95 {
      for quarter in 92..100 {
        expect not is_turquoise(color(tab, F32(x) + 0.5, F32(quarter) / 4))
      }
    }
  }
}

// Points that are well inside both a crab of the deep pool and the bold line under it, and are
// clear of that line's thread.
fn shared_points(seen: World) -> List<Vec2> {
  (lines, glow) = (marks.gather(seen, :refuges), Light(seen.sky, 0, 0.15))
  figures = seen.crabs.map(one => Figure(one, seen.heap))
  List
    .filled_by(200 * 90, at => vec2(F32(at % 200) / 10 + 22, F32(at / 200) / 10 + 8))
    .filter(
      point => figures.any(figure => figure.color_at(point, glow).a > 0.99)
        and lines.any(line => line.color_at(point, glow).a > 0.99)
        and lines.all(line => line.thread().color_at(point, glow).a == 0)
    )
}

test "at night, the deep pool's crabs show through its underline" {
  set_time_limit(40m)
  tab = open_shore(1280, 800)
  hurry(tab, 108s)
  points = shared_points(sample.after_steps(4800 + steps_shown(tab)))
  expect points.size >= 10
  for point in points[..10] + points[points.size - 10..] {
    expect not is_turquoise(color(tab, point.x, point.y))
  }
}

// The row of the lowest cell in a column that suits all three kinds.
fn lowest_refuge(seen: World, x: Int) -> Int? {
  stack = seen.coast.columns[x]
  stack.cells
    .find_where(cell => survey.trouble_in(cell).verdict == :livable)
    .map(index => stack.bottom_row() + index)
}

test "in sun, dark and rain, each column's refuge shows, and a pool that has none shows none" {
  set_time_limit(40m)
  tab = open_shore()
  var before = sample.after(11), shown = 0, barren = 0
  for seconds in [22, 24, 72, 71] {
    // The page's clock is only known to within a second, so this goes by what holds for longer.
    hurry(tab, 1s * seconds - 200ms)
    sample.run(edit before, seconds - 1)
    var after = copy before
    sample.run(edit after, 2)
    for report in survey.reports(before) {
      columns = List.filled_by(report.pool.to - report.pool.from, x => report.pool.from + x)
      is_barren =
        columns.all(x => lowest_refuge(before, x) is none and lowest_refuge(after, x) is none)
      if is_barren { barren += 1 }
      for x in columns {
        floor = slab.to_cells(before.coast.columns[x].floor)
        if is_barren {
          expect not is_turquoise(color(tab, slab.middle_of(x), floor))
        }

        row = lowest_refuge(before, x) else continue
        if lowest_refuge(after, x) != row { continue }
        expect is_turquoise(color(tab, slab.middle_of(x), max(F32(row), floor)))
        shown += 1
      }
    }

    sample.run(edit before, 1)
  }

  expect shown > 80 and barren >= 3
  tab.click("Salt")
  run(tab, 1s)
  expect not is_turquoise(color(tab, 31.5, 8.4))
}

test "in the rain, each heading says how much of its pool is fresh" {
  set_time_limit(40m)
  tab = open_shore()
  hurry(tab, 188800ms)
  expect tab.texts(css(".signs strong"))
    == ["Partly fresh · 4 crabs", "Mostly fresh · 6 crabs", "Fresh · 2 crabs"]
  expect tab.texts(css(".signs small"))
    == ["All can stay", "All can stay", "Only green and purple can stay"]
}

fn is_salt(found: Color) -> Bool { min(found.r, min(found.g, found.b)) > 225 }

test "the shallow pool's edge dries to a white crust, which the next tide washes away" {
  set_time_limit(40m)
  tab = open_shore()
  tab.click("Oxygen")  // Under this tint, no refuge's underline is drawn over the floor.
  run(tab, 0s)
  expect not is_salt(color(tab, 93.5, 24.3))
  hurry(tab, 50s)
  expect is_salt(color(tab, 93.5, 24.3))
  expect not is_salt(color(tab, 93.5, 23)) and not is_salt(color(tab, 105.5, 31.6))
  hurry(tab, 16s)
  expect not is_salt(color(tab, 93.5, 24.3))
}

test "weed and crabs are drawn where they are, and again after the GPU is lost" {
  set_time_limit(40m)
  tab = open_page()
  run(tab, 0s)
  weed = color(tab, 3.5, 4)
  expect weed.g > weed.b + 20 and weed.g > weed.r + 20
  expect shows_near(tab, 35, 12, is_red_shell)

  tab.lose_gpu(missing_for: 1s)
  run(tab, 2100ms)
  expect color(tab, 3.5, 4).g > color(tab, 3.5, 4).b + 20
}

test "the chisel lets water into the rock, and mortar fills it in again" {
  set_time_limit(40m)
  tab = open_shore()
  expect color(tab, 43, 14).r > color(tab, 43, 14).b
  mouse.press(tab, :shore(43, 12), time: 1200ms)
  run(tab, 0s)
  expect color(tab, 43, 14).b > color(tab, 43, 14).r + 30
  tab.click("Fill")
  mouse.press(tab, :shore(43, 12), time: 1200ms)
  run(tab, 0s)
  expect color(tab, 43, 14).r > color(tab, 43, 14).b
}

test "a boulder follows the hand, and a crab comes out of the bucket" {
  set_time_limit(40m)
  tab = open_shore()
  tab.click("Pause")
  tab.press("3")
  mouse.down(tab, :shore(73, 25))
  mouse.move_to(tab, :shore(45, 30))
  run(tab, 1s)
  mouse.up(tab)
  expect (color(tab, 45, 29.5).b - color(tab, 45, 29.5).r).abs() < 30

  tab.click("Crabs")
  for x in [10, 20, 30] { mouse.press(tab, :shore(F32(x), 29)) }

  run(tab, 0s)
  expect in_bucket(tab) == ["9"]
  expect shows_near(tab, 10, 30, is_green_shell)
  expect shows_near(tab, 20, 30, is_purple_shell)
  expect shows_near(tab, 30, 30, is_red_shell)
  tab.click("Start over")
  tab.click("Get a new shore")
  expect in_bucket(tab) == ["12"]
}

test "a second finger's tap doesn't take a boulder out of the first one's hold" {
  set_time_limit(40m)
  tab = open_shore()
  tab.click("Pause")
  tab.click("Rocks")
  finger.down(tab, :shore(73, 25))
  second_finger.press(tab, :shore(10, 30))
  finger.move_to(tab, :shore(45, 30))
  run(tab, 1s)
  expect shows_boulder(tab, 45, 30)
}

// Every order in which two fingers can each land, move and lift, with the first landing first.
const turn_orders = [
  "111222", "112122", "112212", "112221", "121122", "121212", "121221", "122112", "122121",
  "122211",
]

test "in whatever order two fingers act, each carries its own boulder" {
  set_time_limit(40m)
  tab = open_shore()
  tab.click("Pause")
  tab.click("Rocks")
  var from = [vec2(73, 25), vec2(38, 20)]
  for round, order in turn_orders {
    to = if round % 2 == 0 { [vec2(45, 30), vec2(10, 30)] } else { [vec2(60, 30), vec2(25, 30)] }
    for turn, digit in order.bytes {
      side = if digit == '1' { 0 } else { 1 }
      pointer = [finger, second_finger][side]
      match order.bytes[..turn].count(earlier => earlier == digit) {
        0 => pointer.down(tab, :shore(from[side].x, from[side].y))
        1 => pointer.move_to(tab, :shore(to[side].x, to[side].y))
        else => pointer.up(tab)
      }

      wait(300ms)
    }

    run(tab, 0s)
    expect to.all(place => shows_boulder(tab, place.x, place.y))
    from = to
  }
}

test "Start over asks first, and a no keeps what was made" {
  set_time_limit(40m)
  tab = open_shore()
  tab.click("Crabs")
  mouse.press(tab, :shore(10, 40))
  tab.click("Start over")
  expect in_bucket(tab) == ["11"]
  tab.click("Keep this one")
  expect in_bucket(tab) == ["11"]
  tab.click("Start over")
  tab.click("Get a new shore")
  expect in_bucket(tab) == ["12"]
}

test "a finger that lifts while the question is open doesn't go on chipping the new shore" {
  set_time_limit(40m)
  tab = open_shore()
  finger.down(tab, :shore(43, 12))
  tab.press_in("Start over", "enter")
  wait(200ms)
  finger.up(tab)
  tab.click("Get a new shore")
  run(tab, 1s)
  expect color(tab, 43, 14).r > color(tab, 43, 14).b
}

test "the probe reads water and not rock, and a crab's card gives its limits" {
  set_time_limit(40m)
  tab = open_shore()
  mouse.move_to(tab, :shore(15, 18))
  expect tab.texts(css(".probe")) == ["14°C · 35‰ salt · 100% oxygen"]
  mouse.move_to(tab, :shore(70, 15))
  expect tab.count(css(".probe")) == 0
  tab.hover("Red crab")
  wait(300ms)
  expect tab.is_visible("It needs 30 to 43‰ salt, at most 26°C, and at least 45% oxygen.")
}

// The keys' hand starts in the middle of the window, at about (56, 29), and moves a cell at a time.
fn steer(tab: BrowserTab, across: Int, up: Int) {
  for _ in 0..across.abs() {
    tab.press(if across < 0 { "left" } else { "right" })
  }

  for _ in 0..up.abs() {
    tab.press(if up < 0 { "down" } else { "up" })
  }
}

test "the arrow keys point at water, and stop at the window's edge" {
  set_time_limit(40m)
  tab = open_page()
  tab.press("tab")
  steer(tab, -41, -11)
  expect tab.texts(css(".probe")) == ["14°C · 35‰ salt · 100% oxygen"]
  mark = tab.bounding_box(css(".cursor"))
  expect (mark.x + mark.width / 2.0 - pixel_of(tab, 15, 18).0).abs() < 4.0
  expect (mark.y + mark.height / 2.0 - pixel_of(tab, 15, 18).1).abs() < 4.0

  steer(tab, -20, 0)
  steer(tab, 44, 0)
  expect tab.count(css(".probe")) == 0
}

fn hold_key(tab: BrowserTab, key: Str) {
  tab.key_down(key)
  run(tab, 1s)
  tab.key_up(key)
}

test "every tool can be used with the keyboard alone" {
  set_time_limit(40m)
  tab = open_page()
  tab.press("tab")
  expect tab.is_focused(css("canvas"))
  tab.press_in("Let the tide go", "enter")
  wait(11s)
  tab.focus(css("canvas"))
  for tool in Tool.all {
    tab.press("{Int(tool) + 1}")
    match tool {
      :chisel => {
        steer(tab, -13, -17)
        hold_key(tab, "space")
        expect color(tab, 43, 14).b > color(tab, 43, 14).r + 30
      }
      :mortar => {
        hold_key(tab, "enter")
        expect color(tab, 43, 14).r > color(tab, 43, 14).b
      }
      :boulders => {
        steer(tab, 30, 13)
        tab.key_down("space")
        steer(tab, -28, 5)
        run(tab, 500ms)
        expect shows_boulder(tab, 45, 30)

        // A key that's let go elsewhere is never heard, so losing the focus has to let go.
        tab.focus("Pause")
        tab.focus(css("canvas"))
        run(tab, 1s)
        expect not shows_boulder(tab, 45, 30)
        tab.key_up("space")
      }
      :weed => {
        steer(tab, -42, -26)
        expect color(tab, 3.5, 4).g > color(tab, 3.5, 4).b + 20
        hold_key(tab, "space")
        expect color(tab, 3.5, 4).g < color(tab, 3.5, 4).b
      }
      :bucket => {
        steer(tab, 0, 30)
        tab.key_down("space")
        tab.key_repeat("space")
        tab.key_up("space")
        expect in_bucket(tab) == ["11"]
      }
    }
  }
}

test "a crab's second waits while the page is paused, and scooping it up spares it" {
  set_time_limit(40m)
  tab = open_shore()
  run(tab, 8600ms)
  tab.click("Pause")
  wait(3s)
  expect tab.texts(css(".score")) == ["Can every crab keep its pool?"]

  paused = sample.after_steps(steps_shown(tab))
  red = paused.crabs.first_where(one => one.legs.is_leaving and one.legs.column() >= 80)
    else panic("two should be leaving")
  middle = paused.heap.pose_of(red).middle()
  tab.click("Crabs")
  mouse.press(tab, :shore(middle.x, middle.y))
  tab.click("Pause")
  wait(1s)
  expect in_bucket(tab) == ["13"] and tab.texts(css(".score")) == ["1 crab driven out"]
}

test "a shower grays the sky, streaks the air and floats on the shallow pool" {
  set_time_limit(40m)
  tab = open_shore()
  tab.click("Call a shower")
  hurry(tab, 8s)
  expect tab.is_disabled("Call a shower")
  sky = color(tab, 45, 57)
  expect sky.b - sky.r < 50
  expect tab.texts(css(".signs strong")).any(sign => sign.starts_with("Mostly fresh"))

  // A cloud may be as bright as a drop, but it has no edge so sharp.
  row = List.filled_by(200, across => pixel_color(tab, F64(across + 350), 60.0).brightness())
  drops = List.filled_by(196, at => at + 2).filter(x => row[x] > max(row[x - 2], row[x + 2]) + 10)
  expect drops.any(x => row[x] > sky.brightness() + 15)

  // The crabs have left the pool's shallow end, so none is in the way.
  (fresh, refuge) = (color(tab, 93.8, 25.2), color(tab, 49, 19.5))
  expect fresh.b > fresh.g > fresh.r > 140 and refuge.g > refuge.r + 60
}

// A phone shows 53.5 of the slab's 112 columns, at 7.3 pixels each. Its pixel (100, 380) is in the
// sea at one end of the slider, and in the rock of column 72 at the other.
test "a narrow window has a slider, which moves the picture, the signs and the tools together" {
  set_time_limit(40m)
  tab = open_shore(390, 700)
  tab.click("Pause")
  tab.type("Look along the shore", "0")
  run(tab, 0s)
  sea = pixel_color(tab, 100.0, 380.0)
  mouse.move_to(tab, :picture(100.0, 380.0))
  expect sea.b > sea.r + 60 and tab.count(css(".probe")) == 1
  expect sign_places(tab).all(place => place > 390.0)

  tab.type("Look along the shore", "100")
  run(tab, 0s)
  rock = pixel_color(tab, 100.0, 380.0)
  mouse.move_to(tab, :picture(100.0, 380.0))
  expect rock.r > rock.b + 30 and tab.count(css(".probe")) == 0
  expect sign_places(tab).all(place => 200.0 < place < 220.0)
  expect (pixel_of(tab, 72.2, 17).0 - 100.0).abs() < 1.0

  tab.click("Crabs")
  mouse.press(tab, :picture(100.0, 240.0))
  run(tab, 0s)
  expect [-4.0, 0.0, 4.0].any(across => is_green_shell(pixel_color(tab, 100.0 + across, 234.0)))

  tab.resize(896, 560)
  run(tab, 0s)
  expect tab.count(css(".pan")) == 0
}

// The shore, paused when the ebb has stranded all three pools.
fn open_at_low_tide() -> BrowserTab {
  tab = open_shore()
  hurry(tab, 14s)
  tab.click("Pause")
  tab
}

test "the hint leaves the deep pool's sign clear, and a small phone shows every tool" {
  set_time_limit(40m)
  tab = open_at_low_tide()
  expect not tab.bounding_boxes(css(".signs li"))[0].overlaps(tab.bounding_box(css(".hint")))
  tab.resize(300, 600)
  tray = tab.bounding_box(css(".tools .tray"))
  expect 0.0 <= tray.x and tray.x + tray.width <= 300.0
}

test "in any window, the controls are all in view, and clear of each other and of the signs" {
  set_time_limit(40m)
  tab = open_at_low_tide()
  tab.click("Weed")  // It has the longest hint.
  for width in [300, 360, 640, 641, 896, 1366] {
    for height in [360, 481, 560, 800] {
      tab.resize(width, height)
      wait(200ms)
      parts = tab.bounding_boxes(css(".heading, .tray, .hint, .legend, .pan"))
      signs = tab.bounding_boxes(css(".signs li"))
      dock = tab.bounding_box(css(".dock"))
      is_cramped = [(300, 360), (300, 481), (360, 360)].has((width, height))
      expect signs.size == (if is_cramped { 2 } else { 3 })
      expect signs.all(sign => not sign.overlaps(dock))
      for index, part in parts {
        expect 0.0 <= part.x and part.x + part.width <= F64(width)
        expect 0.0 <= part.y and part.y + part.height <= F64(height)
        expect parts[..index].all(other => not other.overlaps(part))
      }

      expect not tab.overflows_horizontally(css(".heading, .tray"))
    }
  }
}

// Expects each sign that's in view to be whole, and clear of the other signs and of the controls.
// Returns how many there are.
fn check_signs(tab: BrowserTab, width: Int, height: Int) -> Int {
  tab.resize(width, height)
  wait(200ms)
  signs = tab.bounding_boxes(css(".signs li"))
  for index, sign in signs { expect signs[..index].all(other => not other.overlaps(sign)) }

  parts = tab.bounding_boxes(css(".heading, .time, .turn, .dock"))
  in_view = signs.filter(sign => sign.x + sign.width > 0.0 and sign.x < F64(width))
  for sign in in_view {
    expect 0.0 <= sign.x and sign.x + sign.width <= F64(width) and 0.0 <= sign.y
    expect parts.all(part => not part.overlaps(sign))
  }

  expect not tab.overflows_horizontally(css(".signs strong, .signs small"))
  in_view.size
}

test "when the deep pool is walled in two, all four signs can be read" {
  set_time_limit(40m)
  tab = open_shore()
  tab.click("Fill")
  mouse.press(tab, :shore(31.5, 12), time: 2s)
  hurry(tab, 26400ms)
  tab.click("Pause")
  for (width, height) in [(1280, 800), (896, 560)] {
    expect check_signs(tab, width, height) == 4

    // Each stem runs from its sign to its own pool, where the probe finds water just past its end.
    (signs, stems) = (tab.bounding_boxes(css(".signs li")), tab.bounding_boxes(css(".stem")))
    for index, (from, to) in [(23.0, 30.0), (33.0, 39.0), (46.0, 60.0), (82.0, 93.0)] {
      (sign, stem) = (signs[index], stems[index])
      expect from < stem.x * 112.0 / F64(width) < to and sign.x < stem.x < sign.x + sign.width
      is_under = stem.y < sign.y
      gap = if is_under { sign.y - stem.y - stem.height } else { stem.y - sign.y - sign.height }
      past_end = if is_under { stem.y - 3.0 } else { stem.y + stem.height + 3.0 }
      mouse.move_to(tab, :picture(stem.x + 1.0, past_end))
      expect gap.abs() <= 1.0 and tab.count(css(".probe")) == 1
    }
  }
}

test "in any window, and however many pools there are, no sign is covered or cut off" {
  set_time_limit(40m)
  tab = open_shore()
  tab.click("Pause")
  for (tool, x, y) in [
    ("Fill", 31.5, 12), ("Fill", 53.5, 18), ("Fill", 88.5, 24), ("Chip", 67.5, 20),
    ("Chip", 75.5, 14), ("Chip", 17.5, 11),
  ] {
    tab.click(tool)
    mouse.press(tab, :shore(F32(x), F32(y)), time: if x > 80.0 { 300ms } else { 1200ms })
  }

  tab.click("Pause")
  hurry(tab, 28s)
  tab.click("Pause")
  expect check_signs(tab, 1366, 800) == 7
  for width in [300, 360, 640, 641, 896, 1366] {
    for height in [360, 481, 560, 800] { expect check_signs(tab, width, height) >= 1 }
  }
}

test "in no frame does a sign say that a crab can stay where it can't" {
  set_time_limit(40m)
  tab = open_shore()

  // At one of these, the changes might all fall just as the signs are renewed.
  run(tab, each(0s, 100ms))
  hurry(tab, 6s)
  tab.click("Hurry")
  var seen = World(), lines = Set<Text>()
  for _ in 0..40 {
    wait(100ms)
    for _ in seen.sky.steps..steps_shown(tab) { seen.step() }

    // The shallow pool only gets worse.
    line = tab.texts(css(".signs small")).last() else panic("it has a sign")
    expect survey.reports(seen).last()?.who_can_stay() == line
    _ = lines.add(line)
  }

  expect lines.size == 4
}

// ## Waiting

test "the page opens at high water, and waits until the tide is let go" {
  set_time_limit(40m)
  tab = open_page()
  tab.click("Keep going")
  tab.click("Pause")
  wait(5s)
  expect tab.texts(css(".tide")) == ["6 am · High tide"] and steps_shown(tab) == 0
  expect tab.texts(css(".forecast")) == ["Low tide at 12 pm"]
  expect tab.count(css(".signs li")) == 0 and tab.is_disabled("Call a shower")

  tab.click("Let the tide go")
  wait(1s)
  expect steps_shown(tab) == 60 and tab.attribute("Pause", "aria-pressed") == "false"
  expect tab.count(css(".forecast")) == 0 and not tab.is_disabled("Call a shower")
}

// The colors along a line across the picture.
fn colors_across(tab: BrowserTab, y: F32) -> List<Color> {
  List.filled_by(20, x => color(tab, F32(x) * 2 + 1, y))
}

test "the sea goes on moving in the picture while the world waits" {
  set_time_limit(40m)
  tab = open_page()
  run(tab, 0s)
  (far, near) = (colors_across(tab, 32), colors_across(tab, 27))
  run(tab, 2s)
  expect colors_across(tab, 32) != far and colors_across(tab, 27) != near and steps_shown(tab) == 0
}

// ## The report

test "the first tide's report and pin show in the wait after it, and fit any window" {
  set_time_limit(40m)
  tab = open_page(1280, 800)
  expect report_on(tab) == [] and tab.count(css(".pin")) == 0
  tab.click("Let the tide go")
  finish_tide(tab)
  expect tab.texts(css(".tide")) == ["7 pm · High tide"] and steps_shown(tab) == 0
  expect tab.texts(css(".forecast")) == ["Low tide at 1 am"]
  expect report_on(tab) == first_report and tab.texts(css(".pin")) == ["A"]

  pin = tab.bounding_box(css(".pin"))
  (across, down) = pixel_of(tab, 87.5, 23.3)
  expect (pin.x + 1.0 - across).abs() < 2.0 and (pin.y + pin.height - down).abs() < 4.0

  // However long the report is, it has to end above the highest rock.
  card = tab.bounding_box(css(".report"))
  desk = tab.bounding_box(css(".desk"))
  expect card.y + card.height <= desk.y + desk.height < pixel_of(tab, 0, 35).1
  expect tab.bounding_boxes(css(".heading, .tray, .pin b")).all(part => not part.overlaps(card))

  for is_folded in [false, true] {
    for width in [300, 640, 641, 881, 1366] {
      for height in [360, 481, 641] {
        tab.resize(width, height)
        wait(100ms)
        check_report(tab, width, height, is_folded)
      }
    }

    tab.click(css(".report summary"))
    expect tab.is_visible("Tries: 3") == is_folded
  }

  tab.click("Let the tide go")
  expect report_on(tab) == [] and tab.count(css(".pin")) == 0
}

// Expects the report and the controls to be in view and apart. Only an open one may cover the dock.
fn check_report(tab: BrowserTab, width: Int, height: Int, is_folded: Bool) {
  card = tab.bounding_box(css(".report"))
  controls = tab.bounding_boxes(css(".heading, .top .tray"))
  dock = tab.bounding_box(css(".dock"))
  for index, part in controls + [card] {
    expect 0.0 <= part.x and part.x + part.width <= F64(width)
    expect 0.0 <= part.y and part.y + part.height <= F64(height)
    expect controls[..index].all(other => not other.overlaps(part))
  }

  expect controls.all(part => not part.overlaps(dock))
  expect if is_folded { not card.overlaps(dock) } else { card.height >= 80.0 }
  expect not tab.overflows_horizontally(css(".report, .turn .tray"))
  if is_folded { return }

  tab.scroll_by(css(".report"), 0.0, 500.0)
  last_line = tab.bounding_box(css(".tries"))
  expect last_line.y + last_line.height <= card.y + card.height + 1.0
}

// ## Trying again

test "a child moves a boulder and tries the tide again, until Start over clears it all" {
  set_time_limit(40m)
  tab = open_page()
  expect tab.is_disabled("Try that tide again")
  tab.click("Let the tide go")
  finish_tide(tab)
  tab.click("Try that tide again")
  expect not is_asking(tab) and tab.texts(css(".tide")) == ["6 am · High tide"]
  expect report_on(tab) == first_report and tab.texts(css(".pin")) == ["A"]

  tab.click("Rocks")
  mouse.drag(tab, :shore(73, 25), :shore(88, 30))
  wait(1s)
  tab.click("Let the tide go")

  // Pausing and hurrying are no help.
  wait(300ms)
  tab.click("Pause")
  wait(1s)
  finish_tide(tab)
  expect report_on(tab)
    == ["2 crabs driven out", "A · 4 pm · 2 red crabs · too briny", "Tries: 3, 2"]

  tab.click("Start over")
  tab.click("Get a new shore")
  expect report_on(tab) == [] and tab.count(css(".pin")) == 0
  expect tab.is_disabled("Try that tide again") and tab.texts(css(".tide")) == ["6 am · High tide"]
}

test "after the bucket is used, trying again asks first, and time stands still until the answer" {
  set_time_limit(40m)
  tab = open_page()
  tab.click("Let the tide go")
  tab.click("Crabs")
  mouse.press(tab, :shore(10, 40))
  wait(1s)
  tab.click("Try that tide again")
  wait(2s)
  tab.click("Keep my changes")
  expect steps_shown(tab) == 60 and in_bucket(tab) == ["11"]
  wait(1s)
  expect steps_shown(tab) == 120
  tab.click("Try that tide again")
  tab.click("Go back to high water")
  wait(1s)
  expect steps_shown(tab) == 0 and in_bucket(tab) == ["12"]
}

test "Keep going skips a wait, but not the one after trying again" {
  set_time_limit(40m)
  tab = open_page()
  tab.click("Keep going")
  tab.click("Let the tide go")
  tab.click("Hurry")
  wait(25s)
  tab.click("Hurry")
  expect steps_shown(tab) == 1200 and tab.count(css(".signs li")) > 0
  tab.click("Try that tide again")
  expect tab.count(css(".signs li")) == 0
  wait(1s)
  expect tab.texts(css(".tide")) == ["7 pm · High tide"] and steps_shown(tab) == 0
  expect report_on(tab) == []
  tab.click("Keep going")
  tab.click("Let the tide go")
  finish_tide(tab)
  expect report_on(tab) == ["No crab was driven out", "Tries: 0"] and tab.count(css(".pin")) == 0
}

test "after going back, the button undoes a tool's work, once there's some and the answer is yes" {
  set_time_limit(40m)
  tab = open_page()
  tab.click("Let the tide go")
  wait(1s)
  tab.click("Try that tide again")
  expect tab.is_disabled("Undo my changes") and not tab.is_visible("Try that tide again")

  tab.click("Crabs")
  mouse.press(tab, :shore(10, 40))
  tab.click("Undo my changes")
  tab.click("Keep my changes")
  expect in_bucket(tab) == ["11"]
  tab.click("Undo my changes")
  tab.click("Undo them")
  expect in_bucket(tab) == ["12"] and tab.is_disabled("Undo my changes")

  tab.click("Let the tide go")
  expect not tab.is_disabled("Try that tide again") and not tab.is_visible("Undo my changes")
}

// Whether the picture has water, and not rock, a few cells under the shallow pool's first floor.
fn shows_hollow(tab: BrowserTab) -> Bool {
  run(tab, 0s)
  found = color(tab, 88.5, 20)
  found.b > found.r
}

test "a hollow that's chipped under the pin is tried without a question, unless it's undone" {
  set_time_limit(40m)
  tab = open_page()
  tab.click("Let the tide go")
  finish_tide(tab)
  mouse.press(tab, :shore(88.5, 17.3), time: 2s)
  tab.click("Try that tide again")
  expect not is_asking(tab) and tab.texts(css(".tide")) == ["6 am · High tide"]
  expect report_on(tab) == first_report and tab.texts(css(".pin")) == ["A"]
  wait(3s)
  tab.click("Undo my changes")
  tab.click("Keep my changes")
  expect shows_hollow(tab)

  is_undone = each(false, true)
  if is_undone {
    tab.click("Undo my changes")
    tab.click("Undo them")
    expect not shows_hollow(tab) and tab.is_disabled("Undo my changes")
  }

  tab.click("Let the tide go")
  expect not tab.is_disabled("Try that tide again")
  finish_tide(tab)
  if is_undone {
    expect report_on(tab) == first_report[..3] + ["Tries: 3, 3"]
  } else {
    expect report_on(tab) == ["No crab was driven out", "Tries: 3, 0"]
  }
}

// Under the sea a boulder is gray, and the water around it has hardly any red.
fn shows_sunken_boulder(tab: BrowserTab, x: F32, y: F32) -> Bool { color(tab, x, y).r > 50 }

test "a boulder that's dragged in the second tide is kept, until Start over puts it back" {
  set_time_limit(40m)
  tab = open_page()
  tab.click("Keep going")
  tab.click("Let the tide go")
  tab.click("Hurry")
  wait(25s)
  tab.click("Hurry")
  tab.click("Rocks")
  mouse.drag(tab, :shore(73, 25), :shore(88, 30))
  wait(1s)
  tab.click("Try that tide again")
  expect not is_asking(tab) and tab.texts(css(".tide")) == ["7 pm · High tide"]
  run(tab, 1s)
  expect steps_shown(tab) == 0 and report_on(tab) == []
  expect shows_sunken_boulder(tab, 88, 28) and not shows_sunken_boulder(tab, 73, 26)

  tab.click("Start over")
  tab.click("Get a new shore")
  run(tab, 0s)
  expect shows_sunken_boulder(tab, 73, 26) and not shows_sunken_boulder(tab, 88, 28)
  expect tab.is_disabled("Try that tide again") and tab.texts(css(".tide")) == ["6 am · High tide"]
}
