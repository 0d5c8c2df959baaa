// A press on a control uses no tool, and nor does one that's just after it and close by.
import random
import test_tabs { BoundingBox, BrowserTab, css, wait }
import ./helpers {
  Pointer, finger, finish_tide, first_report, in_bucket, is_asking, middle_of, mouse, open_page,
  report_on,
}

with test_tabs

fn press_twice(tab: BrowserTab, pointer: Pointer, x: F64, y: F64) {
  pointer.press(tab, :anywhere(x, y))
  wait(100ms)
  pointer.press(tab, :anywhere(x, y))
}

test "a double click near the end of Let the tide go fills nothing" {
  set_time_limit(40m)
  tab = open_page(1024, 768)
  tab.click("Fill")
  go = tab.bounding_box("Let the tide go")
  press_twice(tab, mouse, go.x + go.width - 10.0, go.y + go.height / 2.0)
  finish_tide(tab)
  expect report_on(tab) == first_report
}

test "a double press on Let the tide go uses none of the tools" {
  set_time_limit(40m)
  pointer = each(mouse, finger)
  tab = open_page(1280, 800, is_touch: pointer == finger)
  tab.click(each("Chip", "Fill", "Rocks", "Weed", "Crabs"))
  (x, y) = middle_of(tab, "Let the tide go")
  press_twice(tab, pointer, x, y)
  expect in_bucket(tab) == ["12"] and not tab.is_visible("Let the tide go")

  // There's nothing to undo, so this tide would have ended with the first report too.
  tab.click("Try that tide again")
  expect tab.is_disabled("Undo my changes")
}

test "a double click on Undo them leaves the shore as it was put back" {
  set_time_limit(40m)
  tab = open_page(1280, 800)
  tab.click("Let the tide go")
  finish_tide(tab)
  tab.click("Try that tide again")
  mouse.press(tab, :shore(88, 17), time: 1s)
  tab.click("Undo my changes")
  (x, y) = middle_of(tab, "Undo them")
  press_twice(tab, mouse, x, y)
  wait(1s)
  expect tab.is_disabled("Undo my changes")
  mouse.press(tab, :shore(88, 17))
  expect not tab.is_disabled("Undo my changes")
}

test "a click on the legend or on the hint's words chips nothing" {
  set_time_limit(40m)
  tab = open_page(1280, 800)

  (x, y) = middle_of(tab, css(".legend .hot"))
  mouse.press(tab, :anywhere(x, y))

  // The word "rock" is about 115 pixels along the hint.
  hint = tab.bounding_box(css(".hint"))
  mouse.press(tab, :anywhere(hint.x + 115.0, hint.y + hint.height / 2.0))
  tab.click("Let the tide go")
  finish_tide(tab)
  expect report_on(tab) == first_report
}

// All that can be pressed just now. Of the hint, it has only the start, where there are words.
fn controls_on(tab: BrowserTab) -> List<BoundingBox> {
  if is_asking(tab) { return tab.bounding_boxes(css("dialog button")) }
  tab.bounding_boxes(css("button, label, input, .heading, .forecast, .legend"))
    + [BoundingBox { ..tab.bounding_box(css(".hint")), width: 200.0 }]
}

// The bucket tells, since it does something wherever it's pressed.
test "no press on any control uses a tool, and nor does one that's just after it and close by" {
  set_time_limit(40m)
  (width, height) = each((1280, 800), (768, 1024))
  tab = open_page(width, height)
  var rng = random.new(width)
  for _ in 0..100 {
    controls = controls_on(tab)
    box = controls[rng.below(controls.size)]
    x = box.x + box.width * (0.1 + 0.8 * rng.float())
    y = box.y + box.height * (0.2 + 0.6 * rng.float())
    (angle, slip) = (rng.float() * 6.3, rng.float() * 19.0)
    pointer = [mouse, finger][rng.below(2)]

    tab.press("5")
    pointer.press(tab, :anywhere(x, y), time: if rng.below(5) == 0 { 600ms } else { 0s })
    tab.press("5")
    wait(1ms * rng.below(490))
    slipped_x = (x + slip * angle.cos()).clamp(1.0, F64(width - 1))
    slipped_y = (y + slip * angle.sin()).clamp(1.0, F64(height - 1))
    pointer.press(tab, :anywhere(slipped_x, slipped_y))
    expect in_bucket(tab) == ["12"]
  }
}

test "a press that's later or farther from a control does use the tool" {
  set_time_limit(40m)
  tab = open_page(1280, 800)
  tab.click("Crabs")
  pointer = each(mouse, finger)
  (x, y) = middle_of(tab, "Let the tide go")
  pointer.press(tab, :anywhere(x, y))
  pointer.press(tab, :anywhere(x + 15.0, y + 15.0))
  expect in_bucket(tab) == ["11"]

  // By now the new crab has dropped out of the bucket's reach.
  wait(510ms)
  pointer.press(tab, :anywhere(x, y))
  expect in_bucket(tab) == ["10"]
}

test "a sign, a pin and the room beside the hint let a press through" {
  set_time_limit(40m)
  tab = open_page(1280, 800)
  tab.click("Crabs")
  tab.click("Let the tide go")
  finish_tide(tab)
  (pin_x, pin_y) = middle_of(tab, css(".pin b"))
  mouse.press(tab, :anywhere(pin_x, pin_y))
  expect in_bucket(tab) == ["11"]

  hint = tab.bounding_box(css(".hint"))
  mouse.press(tab, :anywhere(hint.x + hint.width - 20.0, hint.y + hint.height / 2.0))
  expect in_bucket(tab) == ["10"]

  tab.click("Let the tide go")
  tab.click("Hurry")
  wait(6s)
  (sign_x, sign_y) = middle_of(tab, css(".signs li:first-child"))
  mouse.press(tab, :anywhere(sign_x, sign_y))
  expect in_bucket(tab) == ["9"]
}
