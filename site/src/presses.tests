// Which presses on the page use a tool, and which work a control.
import random
import test_tabs { BoundingBox, BrowserTab, css, wait }
import ./page_tests/helpers {
  Pointer, color, finger, finish_tide, first_report, in_bucket, is_asking, is_on, middle_of, mouse,
  open_page, report_on, run, second_finger,
}

with test_tabs

// ## Presses on the controls

fn press_twice(tab: BrowserTab, pointer: Pointer, x: F64, y: F64) {
  pointer.press(tab, :anywhere(x, y))
  wait(100ms)
  pointer.press(tab, :anywhere(x, y))
}

test "a double click near the end of Let the tide go fills nothing" {
  set_time_limit(40m)
  tab = open_page(1024, 768)
  tab.click("Fill")
  go = tab.bounding_box("Let the tide go")
  press_twice(tab, mouse, go.x + go.width - 10.0, go.y + go.height / 2.0)
  finish_tide(tab)
  expect report_on(tab) == first_report
}

test "a double press on Let the tide go uses none of the tools" {
  set_time_limit(40m)
  pointer = each(mouse, finger)
  tab = open_page(1280, 800, is_touch: pointer == finger)
  tab.click(each("Chip", "Fill", "Rocks", "Weed", "Crabs"))
  (x, y) = middle_of(tab, "Let the tide go")
  press_twice(tab, pointer, x, y)
  expect in_bucket(tab) == ["12"] and not tab.is_visible("Let the tide go")

  // There's nothing to undo, so this tide would have ended with the first report too.
  tab.click("Try that tide again")
  expect tab.is_disabled("Undo my changes")
}

test "a double click on Undo them leaves the shore as it was put back" {
  set_time_limit(40m)
  tab = open_page(1280, 800)
  tab.click("Let the tide go")
  finish_tide(tab)
  tab.click("Try that tide again")
  mouse.press(tab, :shore(88, 17), time: 1s)
  tab.click("Undo my changes")
  (x, y) = middle_of(tab, "Undo them")
  press_twice(tab, mouse, x, y)
  wait(1s)
  expect tab.is_disabled("Undo my changes")
  mouse.press(tab, :shore(88, 17))
  expect not tab.is_disabled("Undo my changes")
}

test "a click on the legend or on the hint's words chips nothing" {
  set_time_limit(40m)
  tab = open_page(1280, 800)

  (x, y) = middle_of(tab, css(".legend .hot"))
  mouse.press(tab, :anywhere(x, y))

  // The word "rock" is about 115 pixels along the hint.
  hint = tab.bounding_box(css(".hint"))
  mouse.press(tab, :anywhere(hint.x + 115.0, hint.y + hint.height / 2.0))
  tab.click("Let the tide go")
  finish_tide(tab)
  expect report_on(tab) == first_report
}

// All that can be pressed just now. Of the hint, it has only the start, where there are words.
fn controls_on(tab: BrowserTab) -> List<BoundingBox> {
  if is_asking(tab) { return tab.bounding_boxes(css("dialog button")) }
  tab.bounding_boxes(css("button, label, input, .heading, .forecast, .legend"))
    + [BoundingBox { ..tab.bounding_box(css(".hint")), width: 200.0 }]
}

// The bucket tells, since it does something wherever it's pressed.
test "no press on any control uses a tool, and nor does one that's just after it and close by" {
  set_time_limit(40m)
  (width, height) = each((1280, 800), (768, 1024))
  tab = open_page(width, height)
  var rng = random.new(width)
  for _ in 0..100 {
    controls = controls_on(tab)
    box = controls[rng.below(controls.size)]
    x = box.x + box.width * (0.1 + 0.8 * rng.float())
    y = box.y + box.height * (0.2 + 0.6 * rng.float())
    (angle, slip) = (rng.float() * 6.3, rng.float() * 19.0)
    pointer = [mouse, finger][rng.below(2)]

    tab.press("5")
    pointer.press(tab, :anywhere(x, y), time: if rng.below(5) == 0 { 600ms } else { 0s })
    tab.press("5")
    wait(1ms * rng.below(490))
    slipped_x = (x + slip * angle.cos()).clamp(1.0, F64(width - 1))
    slipped_y = (y + slip * angle.sin()).clamp(1.0, F64(height - 1))
    pointer.press(tab, :anywhere(slipped_x, slipped_y))
    expect in_bucket(tab) == ["12"]
  }
}

test "a press that's later or farther from a control does use the tool" {
  set_time_limit(40m)
  tab = open_page(1280, 800)
  tab.click("Crabs")
  pointer = each(mouse, finger)
  (x, y) = middle_of(tab, "Let the tide go")
  pointer.press(tab, :anywhere(x, y))
  pointer.press(tab, :anywhere(x + 15.0, y + 15.0))
  expect in_bucket(tab) == ["11"]

  // By now the new crab has dropped out of the bucket's reach.
  wait(510ms)
  pointer.press(tab, :anywhere(x, y))
  expect in_bucket(tab) == ["10"]
}

test "a sign, a pin and the room beside the hint let a press through" {
  set_time_limit(40m)
  tab = open_page(1280, 800)
  tab.click("Crabs")
  tab.click("Let the tide go")
  finish_tide(tab)
  (pin_x, pin_y) = middle_of(tab, css(".pin b"))
  mouse.press(tab, :anywhere(pin_x, pin_y))
  expect in_bucket(tab) == ["11"]

  hint = tab.bounding_box(css(".hint"))
  mouse.press(tab, :anywhere(hint.x + hint.width - 20.0, hint.y + hint.height / 2.0))
  expect in_bucket(tab) == ["10"]

  tab.click("Let the tide go")
  tab.click("Hurry")
  wait(6s)
  (sign_x, sign_y) = middle_of(tab, css(".signs li:first-child"))
  mouse.press(tab, :anywhere(sign_x, sign_y))
  expect in_bucket(tab) == ["9"]
}

// ## Presses on the water and the sky

test "a finger that reads the water with Chip chosen chips nothing" {
  set_time_limit(40m)
  tab = open_page(1280, 800, is_touch: true)
  tab.click("Let the tide go")
  wait(12s)
  finger.down(tab, :shore(88, 24))
  wait(500ms)
  expect tab.count(css(".probe")) == 1
  finger.up(tab)
  finish_tide(tab)
  expect report_on(tab) == first_report
}

test "Fill does nothing when it's pressed on the sky" {
  set_time_limit(40m)
  tab = open_page(1280, 800)
  tab.click("Fill")
  tab.click("Let the tide go")
  wait(1s)
  mouse.press(tab, :shore(53, 45), time: 200ms)
  finish_tide(tab)
  expect report_on(tab) == first_report
}

test "Chip that's pressed in the sea starts once it has been on the rock, however briefly" {
  set_time_limit(40m)
  tab = open_page(1280, 800)
  tab.click("Let the tide go")
  tab.click("Try that tide again")
  mouse.down(tab, :shore(88, 27))
  wait(1s)
  expect tab.is_disabled("Undo my changes")

  // No step comes between these two moves. From the water, the bowl still reaches the floor.
  mouse.move_to(tab, :shore(88, 17))
  mouse.move_to(tab, :shore(88, 24))
  wait(100ms)
  expect not tab.is_disabled("Undo my changes")

  mouse.move_to(tab, :shore(88, 17))
  wait(2s)
  mouse.up(tab)
  tab.click("Let the tide go")
  finish_tide(tab)
  expect report_on(tab) == ["No crab was driven out", "Tries: 0"]
}

// ## Several fingers

test "while one finger carries a boulder, another works the controls and answers a question" {
  set_time_limit(40m)
  tab = open_page(1280, 800, is_touch: true)
  tab.tap("Rocks")
  finger.down(tab, :shore(73, 25))
  for label in ["Weed", "Heat", "Hurry", "Keep going", "Let the tide go"] {
    second_finger.press(tab, :on(label))
  }

  expect is_on(tab, "Weed") and is_on(tab, "Heat") and is_on(tab, "Hurry")
  expect tab.is_checked("Keep going") and not tab.is_visible("Let the tide go")

  for (to_x, is_asked) in [(F32(88), true), (F32(45), false)] {
    finger.move_to(tab, :shore(to_x, 30))
    run(tab, 300ms)
    boulder = color(tab, to_x, 31.5)
    expect (boulder.b - boulder.r).abs() < 30
    for (x_cells, y_cells) in [(73.5, 23.5), (88.5, 24.2), (88.5, 25.5)] {
      found = color(tab, F32(x_cells), F32(y_cells))
      expect found.g < max(found.r, found.b)
    }

    if is_asked {
      second_finger.press(tab, :on("Start over"))
      expect tab.is_visible("Start over?")
      second_finger.press(tab, :on("Keep this one"))
      expect not is_asking(tab) and not tab.is_visible("Let the tide go")
    }
  }
}

test "a finger's reading comes back when another finger leaves the shore" {
  set_time_limit(40m)
  tab = open_page(is_touch: true)
  finger.down(tab, :shore(15, 18))
  second_finger.press(tab, :picture(500.0, 200.0))
  expect tab.texts(css(".probe")) == ["14°C · 35‰ salt · 100% oxygen"]
  finger.up(tab)
  expect tab.count(css(".probe")) == 0
}

// Presses every button and switch twice over, and answers each question, first yes and then
// no. Returns what the page showed after each press.
fn press_everything(tab: BrowserTab, pointer: Pointer) -> List<Text> {
  (controls, answers) = (css(".tray button, .tray label"), css("dialog button"))
  var screens = List<Text>()
  for round in 0..2 {
    for control in tab.bounding_boxes(controls) {
      press_middle(tab, pointer, control)
      screens.push(tab.screen())
      if not is_asking(tab) { continue }
      press_middle(tab, pointer, tab.bounding_boxes(answers)[1 - round])
      screens.push(tab.screen())
    }
  }

  screens
}

fn press_middle(tab: BrowserTab, pointer: Pointer, box: BoundingBox) {
  pointer.press(tab, :anywhere(box.x + box.width / 2.0, box.y + box.height / 2.0))
}

test "whatever another finger is doing, a tap on any control does just what a click does" {
  set_time_limit(40m)
  clicked = open_page()
  by_mouse = press_everything(clicked, mouse)
  clicked.close()
  for first in ["nowhere", "resting", "dragged"] {
    tab = open_page(is_touch: true)
    if first != "nowhere" { finger.down(tab, :picture(600.0, 200.0)) }
    if first == "dragged" { finger.move_to(tab, :picture(700.0, 180.0)) }
    expect press_everything(tab, second_finger) == by_mouse
    tab.close()
  }
}

test "a finger that rests or slides on any part of the page leaves another free" {
  set_time_limit(40m)
  tab = open_page(768, 1024, is_touch: true)
  tab.tap("Crabs")
  tab.tap("Let the tide go")
  finish_tide(tab)
  for index, part in [
    ".heading", ".time", ".turn .tray", ".report summary", ".tries", ".legend", ".pan",
    ".hint span",
  ] {
    box = tab.bounding_boxes(css(part))[0]
    finger.down(tab, :anywhere(box.x + 2.0, box.y + box.height / 2.0))
    if index % 2 == 0 { second_finger.press(tab, :on("Heat")) }
    finger.move_to(tab, :anywhere(box.x + 2.0, box.y + box.height / 2.0 + 40.0))
    if index % 2 == 1 { second_finger.press(tab, :on("Heat")) }
    second_finger.press(tab, :picture(100.0 + 50.0 * F64(index), 400.0))
    finger.up(tab)
    expect in_bucket(tab) == ["{11 - index}"] and is_on(tab, "Heat")
    tab.tap("Refuges")
  }

  // The report folds and the slider moves for a second finger too.
  finger.down(tab, :anywhere(50.0, 400.0))
  expect tab.is_visible("Tries: 3")
  second_finger.press(tab, :on(css(".report summary")))
  second_finger.press(tab, :on("Look along the shore"))
  expect not tab.is_visible("Tries: 3") and tab.value("Look along the shore") == "50"
}

test "two fingers on two controls each work their own, in any order, unless one slides off" {
  set_time_limit(40m)
  tab = open_page(is_touch: true)
  for first_up in [1, 2] {
    finger.down(tab, :on("Pause"))
    second_finger.down(tab, :on("Keep going"))
    Pointer.finger(first_up).up(tab)
    Pointer.finger(3 - first_up).up(tab)
    expect is_on(tab, "Pause") == (first_up == 1)
      and tab.is_checked("Keep going") == (first_up == 1)
  }

  finger.down(tab, :on("Pause"))
  second_finger.down(tab, :on("Heat"))
  finger.move_to(tab, :picture(500.0, 400.0))
  finger.up(tab)
  second_finger.up(tab)
  expect not is_on(tab, "Pause") and is_on(tab, "Heat")
}

test "a finger scrolls a report that doesn't fit, while another is on the shore" {
  set_time_limit(40m)
  tab = open_page(300, 360, is_touch: true)
  tab.tap("Let the tide go")
  finish_tide(tab)
  before = tab.bounding_box(css(".tries")).y
  card = tab.bounding_box(css(".report"))
  finger.down(tab, :anywhere(280.0, 200.0))
  second_finger.down(tab, :anywhere(card.x + 50.0, card.y + card.height - 5.0))
  second_finger.move_to(tab, :anywhere(card.x + 50.0, card.y + card.height - 45.0))
  second_finger.up(tab)
  last_line = tab.bounding_box(css(".tries"))
  expect last_line.y < before - 5.0 and last_line.y + last_line.height <= card.y + card.height + 1.0
}

// ## The crabs' cards

fn cards_on(tab: BrowserTab) -> List<Text> { tab.texts(css(".species .floating-panel")) }

test "a tap opens a crab's card, until the next tap on that name" {
  set_time_limit(40m)
  tab = open_page(1024, 768, is_touch: true)
  tab.tap("Red crab")
  for time in [0s, 3s] {
    wait(time)
    expect cards_on(tab) == ["It needs 30 to 43‰ salt, at most 26°C, and at least 45% oxygen."]
  }

  tab.tap("Green crab")
  wait(1s)
  expect cards_on(tab) == ["It needs 18 to 52‰ salt, at most 32°C, and at least 30% oxygen."]
  tab.tap("Green crab")
  wait(1s)
  expect cards_on(tab) == []
}

test "after any taps, the card that shows is the one a mouse gets, for a name that was just tapped" {
  set_time_limit(40m)
  tab = open_page()
  names = tab.texts(css(".species button"))
  var cards = List<List<Text>>()
  for name in names {
    tab.hover(name)
    wait(1s)
    cards.push(cards_on(tab))
    tab.hover("Pause")
    wait(1s)
  }

  expect cards.size == 3 and cards.all(card => card.size == 1)
  if each(false, true) { finger.down(tab, :picture(600.0, 200.0)) }
  targets = names + ["Heat", css("canvas"), css("h1")]
  var rng = random.new(4), open: Int? = none
  for _ in 0..30 {
    index = rng.below(targets.size)
    second_finger.press(tab, :on(targets[index]))
    wait(200ms)
    open = if index < names.size and open != index { some(index) } else { none }
    expect cards_on(tab) == (open.map(shown => cards[shown]) else [])
  }
}

test "a tapped card looks like the mouse's, and a tap on it closes it and presses nothing beneath" {
  set_time_limit(40m)
  tab = open_page(390, 700, is_touch: true)
  (x, y) = middle_of(tab, "Keep going")

  // The mouse goes first, since a hover within a tenth of a second of a tap may open no card.
  tab.hover("Green crab")
  wait(1s)
  hovered = tab.bounding_box(css(".floating-panel"))
  tab.hover("Hurry")
  wait(1s)
  tab.tap("Green crab")
  card = tab.bounding_box(css(".species .floating-panel"))
  expect (hovered.x, hovered.width, hovered.height) == (card.x, card.width, card.height)
  expect card.x < x < card.x + card.width and card.y < y < card.y + card.height
  finger.press(tab, :anywhere(x, y))
  expect cards_on(tab) == [] and not tab.is_checked("Keep going")
}
