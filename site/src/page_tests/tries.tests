// Trying a tide again, undoing changes and starting over, with the questions that they ask.
import test_tabs { BrowserTab, css, wait }
import ./helpers {
  color, finish_tide, first_report, in_bucket, is_asking, is_on, mouse, open_page, open_shore,
  report_on, run, steps_shown,
}

with test_tabs

test "a child moves a boulder and tries the tide again, until Start over clears it all" {
  set_time_limit(40m)
  tab = open_page()
  expect tab.is_disabled("Try that tide again")
  tab.click("Let the tide go")
  finish_tide(tab)
  tab.click("Try that tide again")
  expect not is_asking(tab) and tab.texts(css(".tide")) == ["6 am · High tide"]
  expect report_on(tab) == first_report and tab.texts(css(".pin")) == ["A"]

  tab.click("Rocks")
  mouse.drag(tab, :shore(73, 25), :shore(88, 30))
  wait(1s)
  tab.click("Let the tide go")

  // Pausing and hurrying are no help.
  wait(300ms)
  tab.click("Pause")
  wait(1s)
  finish_tide(tab)
  expect report_on(tab)
    == ["2 crabs driven out", "A · 4 pm · 2 red crabs · too briny", "Tries: 3, 2"]

  tab.click("Start over")
  tab.click("Get a new shore")
  expect report_on(tab) == [] and tab.count(css(".pin")) == 0
  expect tab.is_disabled("Try that tide again") and tab.texts(css(".tide")) == ["6 am · High tide"]
}

test "after the bucket is used, trying again asks first, and time stands still until the answer" {
  set_time_limit(40m)
  tab = open_page()
  tab.click("Let the tide go")
  tab.click("Crabs")
  mouse.press(tab, :shore(10, 40))
  wait(1s)
  tab.click("Try that tide again")
  wait(2s)
  tab.click("Keep my changes")
  expect steps_shown(tab) == 60 and in_bucket(tab) == ["11"]
  wait(1s)
  expect steps_shown(tab) == 120
  tab.click("Try that tide again")
  tab.click("Go back to high water")
  wait(1s)
  expect steps_shown(tab) == 0 and in_bucket(tab) == ["12"]
}

test "after going back, the button undoes a tool's work, once there's some and the answer is yes" {
  set_time_limit(40m)
  tab = open_page()
  tab.click("Let the tide go")
  wait(1s)
  tab.click("Try that tide again")
  expect tab.is_disabled("Undo my changes") and not tab.is_visible("Try that tide again")

  tab.click("Crabs")
  mouse.press(tab, :shore(10, 40))
  tab.click("Undo my changes")
  tab.click("Keep my changes")
  expect in_bucket(tab) == ["11"]
  tab.click("Undo my changes")
  tab.click("Undo them")
  expect in_bucket(tab) == ["12"] and tab.is_disabled("Undo my changes")

  tab.click("Let the tide go")
  expect not tab.is_disabled("Try that tide again") and not tab.is_visible("Undo my changes")
}

// Whether the picture has water, and not rock, a few cells under the shallow pool's first floor.
fn shows_hollow(tab: BrowserTab) -> Bool {
  run(tab, 0s)
  found = color(tab, 88.5, 20)
  found.b > found.r
}

test "a hollow that's chipped under the pin is tried without a question, unless it's undone" {
  set_time_limit(40m)
  tab = open_page()
  tab.click("Let the tide go")
  finish_tide(tab)
  mouse.press(tab, :shore(88.5, 17.3), time: 2s)
  tab.click("Try that tide again")
  expect not is_asking(tab) and tab.texts(css(".tide")) == ["6 am · High tide"]
  expect report_on(tab) == first_report and tab.texts(css(".pin")) == ["A"]
  wait(3s)
  tab.click("Undo my changes")
  tab.click("Keep my changes")
  expect shows_hollow(tab)

  is_undone = each(false, true)
  if is_undone {
    tab.click("Undo my changes")
    tab.click("Undo them")
    expect not shows_hollow(tab) and tab.is_disabled("Undo my changes")
  }

  tab.click("Let the tide go")
  expect not tab.is_disabled("Try that tide again")
  finish_tide(tab)
  if is_undone {
    expect report_on(tab) == first_report[..3] + ["Tries: 3, 3"]
  } else {
    expect report_on(tab) == ["No crab was driven out", "Tries: 3, 0"]
  }
}

// Under the sea a boulder is gray, and the water around it has hardly any red.
fn shows_sunken_boulder(tab: BrowserTab, x: F32, y: F32) -> Bool { color(tab, x, y).r > 50 }

test "a boulder that's dragged in the second tide is kept, until Start over puts it back" {
  set_time_limit(40m)
  tab = open_page()
  tab.click("Keep going")
  tab.click("Let the tide go")
  tab.click("Hurry")
  wait(25s)
  tab.click("Hurry")
  tab.click("Rocks")
  mouse.drag(tab, :shore(73, 25), :shore(88, 30))
  wait(1s)
  tab.click("Try that tide again")
  expect not is_asking(tab) and tab.texts(css(".tide")) == ["7 pm · High tide"]
  run(tab, 1s)
  expect steps_shown(tab) == 0 and report_on(tab) == []
  expect shows_sunken_boulder(tab, 88, 28) and not shows_sunken_boulder(tab, 73, 26)

  tab.click("Start over")
  tab.click("Get a new shore")
  run(tab, 0s)
  expect shows_sunken_boulder(tab, 73, 26) and not shows_sunken_boulder(tab, 88, 28)
  expect tab.is_disabled("Try that tide again") and tab.texts(css(".tide")) == ["6 am · High tide"]
}

test "Start over asks first, and a no keeps what was made" {
  set_time_limit(40m)
  tab = open_shore()
  tab.click("Crabs")
  mouse.press(tab, :shore(10, 40))
  tab.click("Start over")
  expect in_bucket(tab) == ["11"]
  tab.click("Keep this one")
  expect in_bucket(tab) == ["11"]
  tab.click("Start over")
  tab.click("Get a new shore")
  expect in_bucket(tab) == ["12"]
}

test "time runs while Start over asks, and a yes leaves the tool, the tint and the pace as set" {
  set_time_limit(40m)
  tab = open_page(1280, 800)
  for label in ["Weed", "Heat", "Hurry", "Keep going", "Let the tide go"] { tab.click(label) }
  tab.click("Start over")
  wait(5s)
  tab.click("Keep this one")
  expect tab.texts(css(".tide")) == ["9 am · The tide is going out"]

  tab.click("Start over")
  tab.click("Get a new shore")
  wait(1s)
  expect tab.texts(css(".tide")) == ["6 am · High tide"] and steps_shown(tab) == 0
  expect tab.is_visible("Let the tide go") and tab.is_checked("Keep going")
  expect is_on(tab, "Weed") and is_on(tab, "Heat") and is_on(tab, "Hurry")
}

test "README.md's example saves the first tide's three crabs" {
  set_time_limit(40m)
  tab = open_page(1280, 800)
  tab.click("Let the tide go")
  finish_tide(tab)
  expect report_on(tab) == first_report
  pin = tab.bounding_box(css(".pin"))
  mouse.press(tab, :picture(pin.x, (pin.y + pin.height + 800.0) / 2.0), time: 2s)
  tab.click("Try that tide again")
  tab.click("Let the tide go")
  finish_tide(tab)
  expect report_on(tab) == ["No crab was driven out", "Tries: 3, 0"]
}
