// The waits at high water.
import test_tabs { BrowserTab, css, wait }
import ./helpers { finish_tide, hurry, open_page, report_on, steps_shown }

with test_tabs

test "the page opens at high water, and waits until the tide is let go" {
  set_time_limit(40m)
  tab = open_page()
  tab.click("Keep going")
  tab.click("Pause")
  wait(5s)
  expect tab.texts(css(".tide")) == ["6 am · High tide"] and steps_shown(tab) == 0
  expect tab.texts(css(".forecast")) == ["Low tide at 12 pm"]
  expect tab.count(css(".signs li")) == 0 and tab.is_disabled("Call a shower")

  tab.click("Let the tide go")
  wait(1s)
  expect steps_shown(tab) == 60 and tab.attribute("Pause", "aria-pressed") == "false"
  expect tab.count(css(".forecast")) == 0 and not tab.is_disabled("Call a shower")
}

test "Keep going skips a wait, but not the one after trying again" {
  set_time_limit(40m)
  tab = open_page()
  tab.click("Keep going")
  tab.click("Let the tide go")
  tab.click("Hurry")
  wait(25s)
  tab.click("Hurry")
  expect steps_shown(tab) == 1200 and tab.count(css(".signs li")) > 0
  tab.click("Try that tide again")
  expect tab.count(css(".signs li")) == 0
  wait(1s)
  expect tab.texts(css(".tide")) == ["7 pm · High tide"] and steps_shown(tab) == 0
  expect report_on(tab) == []
  tab.click("Keep going")
  tab.click("Let the tide go")
  finish_tide(tab)
  expect report_on(tab) == ["No crab was driven out", "Tries: 0"] and tab.count(css(".pin")) == 0
}

fn heading_on(tab: BrowserTab) -> List<Text> { tab.texts(css(".tide, .score")) }

test "the heading follows an untouched tide out, in again, and into the next wait" {
  set_time_limit(40m)
  tab = open_page(1280, 800)
  tab.click("Let the tide go")
  hurry(tab, 14800ms)
  expect heading_on(tab) == ["8 am · The tide is going out", "Can every crab keep its pool?"]
  hurry(tab, 44800ms)
  expect heading_on(tab) == ["3 pm · The tide is coming in", "3 crabs driven out"]
  hurry(tab, 22s)
  expect heading_on(tab) == ["7 pm · High tide", "0 crabs driven out · 3 last tide"]
}
