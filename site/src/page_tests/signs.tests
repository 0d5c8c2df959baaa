// What the pools' signs say, and where they stand.
import test_tabs { BrowserTab, css, wait }
import ../life/survey
import ../life/world { World }
import ./helpers { hurry, mouse, open_shore, run, steps_shown }

with test_tabs

test "in the rain, each heading says how much of its pool is fresh" {
  set_time_limit(40m)
  tab = open_shore()
  hurry(tab, 188800ms)
  expect tab.texts(css(".signs strong"))
    == ["Partly fresh · 4 crabs", "Mostly fresh · 6 crabs", "Fresh · 2 crabs"]
  expect tab.texts(css(".signs small"))
    == ["All can stay", "All can stay", "Only green and purple can stay"]
}

test "in no frame does a sign say that a crab can stay where it can't" {
  set_time_limit(40m)
  tab = open_shore()

  // At one of these, the changes might all fall just as the signs are renewed.
  run(tab, each(0s, 100ms))
  hurry(tab, 6s)
  tab.click("Hurry")
  var seen = World(), lines = Set<Text>()
  for _ in 0..40 {
    wait(100ms)
    for _ in seen.sky.steps..steps_shown(tab) { seen.step() }

    // The shallow pool only gets worse.
    line = tab.texts(css(".signs small")).last() else panic("it has a sign")
    expect survey.signs(seen).last()?.who_can_stay() == line
    _ = lines.add(line)
  }

  expect lines.size == 4
}

// Expects each sign that's in view to be whole, and clear of the other signs and of the controls.
// Returns how many there are.
fn check_signs(tab: BrowserTab, width: Int, height: Int) -> Int {
  tab.resize(width, height)
  wait(200ms)
  signs = tab.bounding_boxes(css(".signs li"))
  for index, sign in signs { expect signs[..index].all(other => not other.overlaps(sign)) }

  parts = tab.bounding_boxes(css(".heading, .time, .turn, .dock"))
  in_view = signs.filter(sign => sign.x + sign.width > 0.0 and sign.x < F64(width))
  for sign in in_view {
    expect 0.0 <= sign.x and sign.x + sign.width <= F64(width) and 0.0 <= sign.y
    expect parts.all(part => not part.overlaps(sign))
  }

  expect not tab.overflows_horizontally(css(".signs strong, .signs small"))
  in_view.size
}

test "when the deep pool is walled in two, all four signs can be read" {
  set_time_limit(40m)
  tab = open_shore()
  tab.click("Fill")
  mouse.press(tab, :shore(31.5, 12), time: 2s)
  hurry(tab, 26400ms)
  tab.click("Pause")
  for (width, height) in [(1280, 800), (896, 560)] {
    expect check_signs(tab, width, height) == 4

    // Each stem runs from its sign to its own pool, where the probe finds water just past its end.
    (signs, stems) = (tab.bounding_boxes(css(".signs li")), tab.bounding_boxes(css(".stem")))
    for index, (from, to) in [(23.0, 30.0), (33.0, 39.0), (46.0, 60.0), (82.0, 93.0)] {
      (sign, stem) = (signs[index], stems[index])
      expect from < stem.x * 112.0 / F64(width) < to and sign.x < stem.x < sign.x + sign.width
      is_under = stem.y < sign.y
      gap = if is_under { sign.y - stem.y - stem.height } else { stem.y - sign.y - sign.height }
      past_end = if is_under { stem.y - 3.0 } else { stem.y + stem.height + 3.0 }
      mouse.move_to(tab, :picture(stem.x + 1.0, past_end))
      expect gap.abs() <= 1.0 and tab.count(css(".probe")) == 1
    }
  }
}

test "in any window, and however many pools there are, no sign is covered or cut off" {
  set_time_limit(40m)
  tab = open_shore()
  tab.click("Pause")
  for (tool, x, y) in [
    ("Fill", 31.5, 12), ("Fill", 53.5, 18), ("Fill", 88.5, 24), ("Chip", 67.5, 20),
    ("Chip", 75.5, 14), ("Chip", 17.5, 11),
  ] {
    tab.click(tool)
    mouse.press(tab, :shore(F32(x), F32(y)), time: if x > 80.0 { 300ms } else { 1200ms })
  }

  tab.click("Pause")
  hurry(tab, 28s)
  tab.click("Pause")
  expect check_signs(tab, 1366, 800) == 7
  for width in [300, 360, 640, 641, 896, 1366] {
    for height in [360, 481, 560, 800] { expect check_signs(tab, width, height) >= 1 }
  }
}
