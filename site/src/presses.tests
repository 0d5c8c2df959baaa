// Which presses on the page use a tool.
import test_tabs { BrowserTab, css, wait }
import ./app { finish_tide, first_report, open_page, report_on }

with test_tabs

type Pointer = mouse | finger

// These take a pixel of the window, whatever is there.
fn Pointer.down(self, tab: BrowserTab, x: F64, y: F64) {
  front = css(if is_asking(tab) { "dialog" } else { "main" })
  box = tab.bounding_box(front)
  match self {
    :mouse => {
      tab.point_at(front, x - box.x, y - box.y)
      tab.pointer_down()
    }
    :finger => tab.finger_down(front, x - box.x, y - box.y)
  }
}

fn Pointer.up(self, tab: BrowserTab) {
  match self {
    :mouse => tab.pointer_up()
    :finger => tab.finger_up()
  }
}

fn Pointer.press(self, tab: BrowserTab, x: F64, y: F64, time: Duration = 0s) {
  @down(tab, x, y)
  wait(time)
  @up(tab)
}

fn Pointer.press_twice(self, tab: BrowserTab, x: F64, y: F64) {
  @press(tab, x, y)
  wait(100ms)
  @press(tab, x, y)
}

// This takes a place in the world, in a window of 1280 by 800.
fn Pointer.hold(self, tab: BrowserTab, x: F32, y: F32, time: Duration) {
  (across, down) = app.pixel_of(x, y, width: 1280.0)
  @press(tab, across, down, time: time)
}

fn middle_of(tab: BrowserTab, target: Str) -> (F64, F64) {
  box = tab.bounding_box(target)
  (box.x + box.width / 2.0, box.y + box.height / 2.0)
}

fn is_asking(tab: BrowserTab) -> Bool { tab.count(css("dialog")) > 0 }
fn in_bucket(tab: BrowserTab) -> List<Text> { tab.texts(css(".count")) }

// ## Presses on the controls

test "a double click near the end of Let the tide go fills nothing" {
  set_time_limit(40m)
  tab = open_page(1024, 768)
  tab.click("Fill")
  go = tab.bounding_box("Let the tide go")
  Pointer.mouse.press_twice(tab, go.x + go.width - 10.0, go.y + go.height / 2.0)
  finish_tide(tab)
  expect report_on(tab) == first_report
}

test "a double press on Let the tide go uses none of the tools" {
  set_time_limit(40m)
  pointer = each(Pointer.mouse, Pointer.finger)
  tab = open_page(1280, 800, is_touch: pointer == :finger)
  tab.click(each("Chip", "Fill", "Rocks", "Weed", "Crabs"))
  (x, y) = middle_of(tab, "Let the tide go")
  pointer.press_twice(tab, x, y)
  expect in_bucket(tab) == ["12"] and not tab.is_visible("Let the tide go")

  // There's nothing to undo, so this tide would have ended with the first report too.
  tab.click("Try that tide again")
  expect tab.is_disabled("Undo my changes")
}

test "a double click on Undo them leaves the shore as it was put back" {
  set_time_limit(40m)
  tab = open_page(1280, 800)
  tab.click("Let the tide go")
  finish_tide(tab)
  tab.click("Try that tide again")
  Pointer.mouse.hold(tab, 88, 17, 1s)
  tab.click("Undo my changes")
  (x, y) = middle_of(tab, "Undo them")
  Pointer.mouse.press_twice(tab, x, y)
  wait(1s)
  expect tab.is_disabled("Undo my changes")
  Pointer.mouse.hold(tab, 88, 17, 0s)
  expect not tab.is_disabled("Undo my changes")
}

test "a click on the legend or on the hint's words chips nothing" {
  set_time_limit(40m)
  tab = open_page(1280, 800)

  (x, y) = middle_of(tab, css(".legend .hot"))
  Pointer.mouse.press(tab, x, y)

  // The word "rock" is about 115 pixels along the hint.
  hint = tab.bounding_box(css(".hint"))
  Pointer.mouse.press(tab, hint.x + 115.0, hint.y + hint.height / 2.0)
  tab.click("Let the tide go")
  finish_tide(tab)
  expect report_on(tab) == first_report
}
