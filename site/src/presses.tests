// Which presses on the page use a tool, and which work a control.
import random
import test_tabs { BoundingBox, BrowserTab, css, wait }
import ./app { finish_tide, first_report, open_page, report_on }

with test_tabs

type Pointer = mouse | finger

// These take a pixel of the window, whatever is there.
fn Pointer.down(self, tab: BrowserTab, x: F64, y: F64) {
  front = css(if is_asking(tab) { "dialog" } else { "main" })
  box = tab.bounding_box(front)
  match self {
    :mouse => {
      tab.point_at(front, x - box.x, y - box.y)
      tab.pointer_down()
    }
    :finger => tab.finger_down(front, x - box.x, y - box.y)
  }
}

fn Pointer.up(self, tab: BrowserTab) {
  match self {
    :mouse => tab.pointer_up()
    :finger => tab.finger_up()
  }
}

fn Pointer.press(self, tab: BrowserTab, x: F64, y: F64, time: Duration = 0s) {
  @down(tab, x, y)
  wait(time)
  @up(tab)
}

fn Pointer.press_twice(self, tab: BrowserTab, x: F64, y: F64) {
  @press(tab, x, y)
  wait(100ms)
  @press(tab, x, y)
}

// This takes a place in the world, in a window of 1280 by 800.
fn Pointer.hold(self, tab: BrowserTab, x: F32, y: F32, time: Duration) {
  (across, down) = app.pixel_of(x, y, width: 1280.0)
  @press(tab, across, down, time: time)
}

fn middle_of(tab: BrowserTab, target: Str) -> (F64, F64) {
  box = tab.bounding_box(target)
  (box.x + box.width / 2.0, box.y + box.height / 2.0)
}

fn is_asking(tab: BrowserTab) -> Bool { tab.count(css("dialog")) > 0 }
fn in_bucket(tab: BrowserTab) -> List<Text> { tab.texts(css(".count")) }

// ## Presses on the controls

test "a double click near the end of Let the tide go fills nothing" {
  set_time_limit(40m)
  tab = open_page(1024, 768)
  tab.click("Fill")
  go = tab.bounding_box("Let the tide go")
  Pointer.mouse.press_twice(tab, go.x + go.width - 10.0, go.y + go.height / 2.0)
  finish_tide(tab)
  expect report_on(tab) == first_report
}

test "a double press on Let the tide go uses none of the tools" {
  set_time_limit(40m)
  pointer = each(Pointer.mouse, Pointer.finger)
  tab = open_page(1280, 800, is_touch: pointer == :finger)
  tab.click(each("Chip", "Fill", "Rocks", "Weed", "Crabs"))
  (x, y) = middle_of(tab, "Let the tide go")
  pointer.press_twice(tab, x, y)
  expect in_bucket(tab) == ["12"] and not tab.is_visible("Let the tide go")

  // There's nothing to undo, so this tide would have ended with the first report too.
  tab.click("Try that tide again")
  expect tab.is_disabled("Undo my changes")
}

test "a double click on Undo them leaves the shore as it was put back" {
  set_time_limit(40m)
  tab = open_page(1280, 800)
  tab.click("Let the tide go")
  finish_tide(tab)
  tab.click("Try that tide again")
  Pointer.mouse.hold(tab, 88, 17, 1s)
  tab.click("Undo my changes")
  (x, y) = middle_of(tab, "Undo them")
  Pointer.mouse.press_twice(tab, x, y)
  wait(1s)
  expect tab.is_disabled("Undo my changes")
  Pointer.mouse.hold(tab, 88, 17, 0s)
  expect not tab.is_disabled("Undo my changes")
}

test "a click on the legend or on the hint's words chips nothing" {
  set_time_limit(40m)
  tab = open_page(1280, 800)

  (x, y) = middle_of(tab, css(".legend .hot"))
  Pointer.mouse.press(tab, x, y)

  // The word "rock" is about 115 pixels along the hint.
  hint = tab.bounding_box(css(".hint"))
  Pointer.mouse.press(tab, hint.x + 115.0, hint.y + hint.height / 2.0)
  tab.click("Let the tide go")
  finish_tide(tab)
  expect report_on(tab) == first_report
}

// All that can be pressed just now. Of the hint, it has only the start, where there are words.
fn controls_on(tab: BrowserTab) -> List<BoundingBox> {
  if is_asking(tab) { return tab.bounding_boxes(css("dialog button")) }
  tab.bounding_boxes(css("button, label, input, .heading, .forecast, .legend"))
    + [BoundingBox { ..tab.bounding_box(css(".hint")), width: 200.0 }]
}

// The bucket tells, since it does something wherever it's pressed.
test "no press on any control uses a tool, and nor does one that's just after it and close by" {
  set_time_limit(40m)
  (width, height) = each((1280, 800), (768, 1024))
  tab = open_page(width, height)
  var rng = random.new(width)
  for _ in 0..100 {
    controls = controls_on(tab)
    box = controls[rng.below(controls.size)]
    x = box.x + box.width * (0.1 + 0.8 * rng.float())
    y = box.y + box.height * (0.2 + 0.6 * rng.float())
    (angle, slip) = (rng.float() * 6.3, rng.float() * 19.0)
    pointer = Pointer.all[rng.below(2)]

    tab.press("5")
    pointer.press(tab, x, y, time: if rng.below(5) == 0 { 600ms } else { 0s })
    tab.press("5")
    wait(1ms * rng.below(490))
    pointer.press(
      tab,
      (x + slip * angle.cos()).clamp(1.0, F64(width - 1)),
      (y + slip * angle.sin()).clamp(1.0, F64(height - 1)),
    )
    expect in_bucket(tab) == ["12"]
  }
}

test "a press that's later or farther from a control does use the tool" {
  set_time_limit(40m)
  tab = open_page(1280, 800)
  tab.click("Crabs")
  pointer = each(Pointer.mouse, Pointer.finger)
  (x, y) = middle_of(tab, "Let the tide go")
  pointer.press(tab, x, y)
  pointer.press(tab, x + 15.0, y + 15.0)
  expect in_bucket(tab) == ["11"]

  // By now the new crab has dropped out of the bucket's reach.
  wait(510ms)
  pointer.press(tab, x, y)
  expect in_bucket(tab) == ["10"]
}

test "a sign, a pin and the room beside the hint let a press through" {
  set_time_limit(40m)
  tab = open_page(1280, 800)
  tab.click("Crabs")
  tab.click("Let the tide go")
  finish_tide(tab)
  (pin_x, pin_y) = middle_of(tab, css(".pin b"))
  Pointer.mouse.press(tab, pin_x, pin_y)
  expect in_bucket(tab) == ["11"]

  hint = tab.bounding_box(css(".hint"))
  Pointer.mouse.press(tab, hint.x + hint.width - 20.0, hint.y + hint.height / 2.0)
  expect in_bucket(tab) == ["10"]

  tab.click("Let the tide go")
  tab.click("Hurry")
  wait(6s)
  (sign_x, sign_y) = middle_of(tab, css(".signs li:first-child"))
  Pointer.mouse.press(tab, sign_x, sign_y)
  expect in_bucket(tab) == ["9"]
}

// ## Presses on the water and the sky

test "a finger that reads the water with Chip chosen chips nothing" {
  set_time_limit(40m)
  tab = open_page(1280, 800, is_touch: true)
  tab.click("Let the tide go")
  wait(12s)
  (x, y) = app.pixel_of(88, 24, width: 1280.0)
  Pointer.finger.down(tab, x, y)
  wait(500ms)
  expect tab.count(css(".probe")) == 1
  Pointer.finger.up(tab)
  finish_tide(tab)
  expect report_on(tab) == first_report
}

test "Fill does nothing when it's pressed on the sky" {
  set_time_limit(40m)
  tab = open_page(1280, 800)
  tab.click("Fill")
  tab.click("Let the tide go")
  wait(1s)
  Pointer.mouse.hold(tab, 53, 45, 200ms)
  finish_tide(tab)
  expect report_on(tab) == first_report
}

test "Chip that's pressed in the sea starts once it has been on the rock, however briefly" {
  set_time_limit(40m)
  tab = open_page(1280, 800)
  tab.click("Let the tide go")
  tab.click("Try that tide again")
  (x, sea) = app.pixel_of(88, 27, width: 1280.0)
  Pointer.mouse.down(tab, x, sea)
  wait(1s)
  expect tab.is_disabled("Undo my changes")

  // No step comes between these two moves. From the water, the bowl still reaches the floor.
  tab.point_at(css("canvas"), x, app.pixel_of(88, 17, width: 1280.0).1)
  tab.point_at(css("canvas"), x, app.pixel_of(88, 24, width: 1280.0).1)
  wait(100ms)
  expect not tab.is_disabled("Undo my changes")

  tab.point_at(css("canvas"), x, app.pixel_of(88, 17, width: 1280.0).1)
  wait(2s)
  Pointer.mouse.up(tab)
  tab.click("Let the tide go")
  finish_tide(tab)
  expect report_on(tab) == ["No crab was driven out", "Tries: 0"]
}

// ## Several fingers

fn touch(tab: BrowserTab, target: Str, finger: Int) {
  box = tab.bounding_box(target)
  tab.finger_down(target, box.width / 2.0, box.height / 2.0, finger: finger)
}

// A tap by a finger that isn't the first.
fn tap_beside(tab: BrowserTab, target: Str) {
  touch(tab, target, 2)
  tab.finger_up(finger: 2)
}

fn is_on(tab: BrowserTab, target: Str) -> Bool { tab.attribute(target, "aria-pressed") == "true" }

test "while one finger carries a boulder, another works the controls and answers a question" {
  set_time_limit(40m)
  tab = open_page(1280, 800, is_touch: true)
  tab.tap("Rocks")
  (x, y) = app.pixel_of(73, 25, width: 1280.0)
  Pointer.finger.down(tab, x, y)
  for label in ["Weed", "Heat", "Hurry", "Keep going", "Let the tide go"] { tap_beside(tab, label) }
  expect is_on(tab, "Weed") and is_on(tab, "Heat") and is_on(tab, "Hurry")
  expect tab.is_checked("Keep going") and not tab.is_visible("Let the tide go")

  for (to_x, is_asked) in [(F32(88), true), (F32(45), false)] {
    (across, down) = app.pixel_of(to_x, 30, width: 1280.0)
    tab.finger_move(css("canvas"), across, down)
    app.run(tab, 300ms)
    boulder = app.color(tab, to_x, 31.5, width: 1280.0)
    expect (boulder.b - boulder.r).abs() < 30
    for (x_cells, y_cells) in [(73.5, 23.5), (88.5, 24.2), (88.5, 25.5)] {
      found = app.color(tab, F32(x_cells), F32(y_cells), width: 1280.0)
      expect found.g < max(found.r, found.b)
    }

    tab.set_gpu_drawing(false)
    if is_asked {
      tap_beside(tab, "Start over")
      expect tab.is_visible("Start over?")
      tap_beside(tab, "Keep this one")
      expect not is_asking(tab) and not tab.is_visible("Let the tide go")
    }
  }
}

test "a finger's reading comes back when another finger leaves the shore" {
  set_time_limit(40m)
  tab = open_page(is_touch: true)
  (x, y) = app.pixel_of(15, 18)
  Pointer.finger.down(tab, x, y)
  tab.finger_down(css("canvas"), 500.0, 200.0, finger: 2)
  tab.finger_up(finger: 2)
  expect tab.texts(css(".probe")) == ["14°C · 35‰ salt · 100% oxygen"]
  Pointer.finger.up(tab)
  expect tab.count(css(".probe")) == 0
}

// Presses every button and switch twice over, and answers each question, first yes and then
// no. Returns what the page showed after each press.
fn press_everything(tab: BrowserTab, press: fn(Str, BoundingBox)) -> List<Text> {
  (controls, answers) = (css(".tray button, .tray label"), css("dialog button"))
  var screens = List<Text>()
  for round in 0..2 {
    for place in tab.bounding_boxes(controls) {
      press(css("main"), place)
      screens.push(tab.screen())
      if not is_asking(tab) { continue }
      (question, answer) = (tab.bounding_box(css("dialog")), tab.bounding_boxes(answers)[1 - round])
      press(css("dialog"), BoundingBox {
        ..answer,
        x: answer.x - question.x,
        y: answer.y - question.y,
      })

      screens.push(tab.screen())
    }
  }

  screens
}

test "whatever another finger is doing, a tap on any control does just what a click does" {
  set_time_limit(40m)
  clicked = open_page()
  by_mouse = press_everything(clicked, (within, box) => {
    clicked.point_at(within, box.x + box.width / 2.0, box.y + box.height / 2.0)
    clicked.pointer_down()
    clicked.pointer_up()
  })

  clicked.close()
  for first in ["nowhere", "resting", "dragged"] {
    tab = open_page(is_touch: true)
    if first != "nowhere" { tab.finger_down(css("canvas"), 600.0, 200.0) }
    if first == "dragged" { tab.finger_move(css("canvas"), 700.0, 180.0) }
    by_finger = press_everything(tab, (within, box) => {
      tab.finger_down(within, box.x + box.width / 2.0, box.y + box.height / 2.0, finger: 2)
      tab.finger_up(finger: 2)
    })

    expect by_finger == by_mouse
    tab.close()
  }
}

test "a finger that rests or slides on any part of the page leaves another free" {
  set_time_limit(40m)
  tab = open_page(768, 1024, is_touch: true)
  tab.tap("Crabs")
  tab.tap("Let the tide go")
  finish_tide(tab)
  for index, part in [
    ".heading", ".time", ".turn .tray", ".report summary", ".tries", ".legend", ".pan",
    ".hint span",
  ] {
    box = tab.bounding_boxes(css(part))[0]
    Pointer.finger.down(tab, box.x + 2.0, box.y + box.height / 2.0)
    if index % 2 == 0 { tap_beside(tab, "Heat") }
    tab.finger_move(css("main"), box.x + 2.0, box.y + box.height / 2.0 + 40.0)
    if index % 2 == 1 { tap_beside(tab, "Heat") }
    tab.finger_down(css("canvas"), 100.0 + 50.0 * F64(index), 400.0, finger: 2)
    tab.finger_up(finger: 2)
    Pointer.finger.up(tab)
    expect in_bucket(tab) == ["{11 - index}"] and is_on(tab, "Heat")
    tab.tap("Refuges")
  }

  // The report folds and the slider moves for a second finger too.
  Pointer.finger.down(tab, 50.0, 400.0)
  expect tab.is_visible("Tries: 3")
  tap_beside(tab, css(".report summary"))
  tap_beside(tab, "Look along the shore")
  expect not tab.is_visible("Tries: 3") and tab.value("Look along the shore") == "50"
}

test "two fingers on two controls each work their own, in any order, unless one slides off" {
  set_time_limit(40m)
  tab = open_page(is_touch: true)
  for first_up in [1, 2] {
    touch(tab, "Pause", 1)
    touch(tab, "Keep going", 2)
    tab.finger_up(finger: first_up)
    tab.finger_up(finger: 3 - first_up)
    expect is_on(tab, "Pause") == (first_up == 1)
      and tab.is_checked("Keep going") == (first_up == 1)
  }

  touch(tab, "Pause", 1)
  touch(tab, "Heat", 2)
  tab.finger_move(css("canvas"), 500.0, 400.0)
  tab.finger_up()
  tab.finger_up(finger: 2)
  expect not is_on(tab, "Pause") and is_on(tab, "Heat")
}

test "a finger scrolls a report that doesn't fit, while another is on the shore" {
  set_time_limit(40m)
  tab = open_page(300, 360, is_touch: true)
  tab.tap("Let the tide go")
  finish_tide(tab)
  before = tab.bounding_box(css(".tries")).y
  card = tab.bounding_box(css(".report"))
  Pointer.finger.down(tab, 280.0, 200.0)
  tab.finger_down(css(".report"), 50.0, card.height - 5.0, finger: 2)
  tab.finger_move(css(".report"), 50.0, card.height - 45.0, finger: 2)
  tab.finger_up(finger: 2)
  last_line = tab.bounding_box(css(".tries"))
  expect last_line.y < before - 5.0 and last_line.y + last_line.height <= card.y + card.height + 1.0
}

// ## The crabs' cards

fn cards_on(tab: BrowserTab) -> List<Text> { tab.texts(css(".species .floating-panel")) }

test "a tap opens a crab's card, until the next tap on that name" {
  set_time_limit(40m)
  tab = open_page(1024, 768, is_touch: true)
  tab.tap("Red crab")
  for time in [0s, 3s] {
    wait(time)
    expect cards_on(tab) == ["It needs 30 to 43‰ salt, at most 26°C, and at least 45% oxygen."]
  }

  tab.tap("Green crab")
  wait(1s)
  expect cards_on(tab) == ["It needs 18 to 52‰ salt, at most 32°C, and at least 30% oxygen."]
  tab.tap("Green crab")
  wait(1s)
  expect cards_on(tab) == []
}

test "after any taps, the card that shows is the one a mouse gets, for a name that was just tapped" {
  set_time_limit(40m)
  tab = open_page()
  names = tab.texts(css(".species button"))
  var cards = List<List<Text>>()
  for name in names {
    tab.hover(name)
    wait(1s)
    cards.push(cards_on(tab))
    tab.hover("Pause")
    wait(1s)
  }

  expect cards.size == 3 and cards.all(card => card.size == 1)
  if each(false, true) { tab.finger_down(css("canvas"), 600.0, 200.0) }
  targets = names + ["Heat", css("canvas"), css("h1")]
  var rng = random.new(4), open: Int? = none
  for _ in 0..30 {
    index = rng.below(targets.size)
    tap_beside(tab, targets[index])
    wait(200ms)
    open = if index < names.size and open != index { some(index) } else { none }
    expect cards_on(tab) == (open.map(shown => cards[shown]) else [])
  }
}

test "a tapped card looks like the mouse's, and a tap on it closes it and presses nothing beneath" {
  set_time_limit(40m)
  tab = open_page(390, 700, is_touch: true)
  (x, y) = middle_of(tab, "Keep going")

  // The mouse goes first, since a hover within a tenth of a second of a tap may open no card.
  tab.hover("Green crab")
  wait(1s)
  hovered = tab.bounding_box(css(".floating-panel"))
  tab.hover("Hurry")
  wait(1s)
  tab.tap("Green crab")
  card = tab.bounding_box(css(".species .floating-panel"))
  expect (hovered.x, hovered.width, hovered.height) == (card.x, card.width, card.height)
  expect card.x < x < card.x + card.width and card.y < y < card.y + card.height
  Pointer.finger.press(tab, x, y)
  expect cards_on(tab) == [] and not tab.is_checked("Keep going")
}
