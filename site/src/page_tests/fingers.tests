// Several fingers at once, on the shore and on the controls.
import shading { vec2 }
import test_tabs { BoundingBox, BrowserTab, css, wait }
import ./helpers {
  Pointer, color, finger, finish_tide, in_bucket, is_asking, is_on, mouse, open_page, open_shore,
  run, second_finger, shows_boulder,
}

with test_tabs

test "a second finger's tap doesn't take a boulder out of the first one's hold" {
  set_time_limit(40m)
  tab = open_shore()
  tab.click("Pause")
  tab.click("Rocks")
  finger.down(tab, :shore(73, 25))
  second_finger.press(tab, :shore(10, 30))
  finger.move_to(tab, :shore(45, 30))
  run(tab, 1s)
  expect shows_boulder(tab, 45, 30)
}

// Every order in which two fingers can each land, move and lift, with the first landing first.
const turn_orders = [
  "111222", "112122", "112212", "112221", "121122", "121212", "121221", "122112", "122121",
  "122211",
]

test "in whatever order two fingers act, each carries its own boulder" {
  set_time_limit(40m)
  tab = open_shore()
  tab.click("Pause")
  tab.click("Rocks")
  var from = [vec2(73, 25), vec2(38, 20)]
  for round, order in turn_orders {
    to = if round % 2 == 0 { [vec2(45, 30), vec2(10, 30)] } else { [vec2(60, 30), vec2(25, 30)] }
    for turn, digit in order.bytes {
      side = if digit == '1' { 0 } else { 1 }
      pointer = [finger, second_finger][side]
      match order.bytes[..turn].count(earlier => earlier == digit) {
        0 => pointer.down(tab, :shore(from[side].x, from[side].y))
        1 => pointer.move_to(tab, :shore(to[side].x, to[side].y))
        else => pointer.up(tab)
      }

      wait(300ms)
    }

    run(tab, 0s)
    expect to.all(place => shows_boulder(tab, place.x, place.y))
    from = to
  }
}

test "while one finger carries a boulder, another works the controls and answers a question" {
  set_time_limit(40m)
  tab = open_page(1280, 800, is_touch: true)
  tab.tap("Rocks")
  finger.down(tab, :shore(73, 25))
  for label in ["Weed", "Heat", "Hurry", "Keep going", "Let the tide go"] {
    second_finger.press(tab, :on(label))
  }

  expect is_on(tab, "Weed") and is_on(tab, "Heat") and is_on(tab, "Hurry")
  expect tab.is_checked("Keep going") and not tab.is_visible("Let the tide go")

  for (to_x, is_asked) in [(F32(88), true), (F32(45), false)] {
    finger.move_to(tab, :shore(to_x, 30))
    run(tab, 300ms)
    boulder = color(tab, to_x, 31.5)
    expect (boulder.b - boulder.r).abs() < 30
    for (x_cells, y_cells) in [(73.5, 23.5), (88.5, 24.2), (88.5, 25.5)] {
      found = color(tab, F32(x_cells), F32(y_cells))
      expect found.g < max(found.r, found.b)
    }

    if is_asked {
      second_finger.press(tab, :on("Start over"))
      expect tab.is_visible("Start over?")
      second_finger.press(tab, :on("Keep this one"))
      expect not is_asking(tab) and not tab.is_visible("Let the tide go")
    }
  }
}

test "a finger that lifts while the question is open doesn't go on chipping the new shore" {
  set_time_limit(40m)
  tab = open_shore()
  finger.down(tab, :shore(43, 12))
  tab.press_in("Start over", "enter")
  wait(200ms)
  finger.up(tab)
  tab.click("Get a new shore")
  run(tab, 1s)
  expect color(tab, 43, 14).r > color(tab, 43, 14).b
}

test "a finger that's still down goes on chipping after Undo them" {
  set_time_limit(40m)
  tab = open_page(1280, 800, is_touch: true)
  tab.tap("Let the tide go")
  wait(1s)
  tab.tap("Try that tide again")
  finger.down(tab, :shore(88, 17))
  second_finger.press(tab, :on("Undo my changes"))
  second_finger.press(tab, :on("Undo them"))
  expect tab.is_disabled("Undo my changes")
  wait(1s)
  finger.up(tab)
  expect not tab.is_disabled("Undo my changes")
}

test "a finger's reading comes back when another finger leaves the shore" {
  set_time_limit(40m)
  tab = open_page(is_touch: true)
  finger.down(tab, :shore(15, 18))
  second_finger.press(tab, :picture(500.0, 200.0))
  expect tab.texts(css(".probe")) == ["14°C · 35‰ salt · 100% oxygen"]
  finger.up(tab)
  expect tab.count(css(".probe")) == 0
}

// Presses every button and switch twice over, and answers each question, first yes and then
// no. Returns what the page showed after each press.
fn press_everything(tab: BrowserTab, pointer: Pointer) -> List<Text> {
  (controls, answers) = (css(".tray button, .tray label"), css("dialog button"))
  var screens = List<Text>()
  for round in 0..2 {
    for control in tab.bounding_boxes(controls) {
      press_middle(tab, pointer, control)
      screens.push(tab.screen())
      if not is_asking(tab) { continue }
      press_middle(tab, pointer, tab.bounding_boxes(answers)[1 - round])
      screens.push(tab.screen())
    }
  }

  screens
}

fn press_middle(tab: BrowserTab, pointer: Pointer, box: BoundingBox) {
  pointer.press(tab, :anywhere(box.x + box.width / 2.0, box.y + box.height / 2.0))
}

test "whatever another finger is doing, a tap on any control does just what a click does" {
  set_time_limit(40m)
  clicked = open_page()
  by_mouse = press_everything(clicked, mouse)
  clicked.close()
  for first in ["nowhere", "resting", "dragged"] {
    tab = open_page(is_touch: true)
    if first != "nowhere" { finger.down(tab, :picture(600.0, 200.0)) }
    if first == "dragged" { finger.move_to(tab, :picture(700.0, 180.0)) }
    expect press_everything(tab, second_finger) == by_mouse
    tab.close()
  }
}

test "a finger that rests or slides on any part of the page leaves another free" {
  set_time_limit(40m)
  tab = open_page(768, 1024, is_touch: true)
  tab.tap("Crabs")
  tab.tap("Let the tide go")
  finish_tide(tab)
  for index, part in [
    ".heading", ".time", ".turn .tray", ".report summary", ".tries", ".legend", ".pan",
    ".hint span",
  ] {
    box = tab.bounding_boxes(css(part))[0]
    finger.down(tab, :anywhere(box.x + 2.0, box.y + box.height / 2.0))
    if index % 2 == 0 { second_finger.press(tab, :on("Heat")) }
    finger.move_to(tab, :anywhere(box.x + 2.0, box.y + box.height / 2.0 + 40.0))
    if index % 2 == 1 { second_finger.press(tab, :on("Heat")) }
    second_finger.press(tab, :picture(100.0 + 50.0 * F64(index), 400.0))
    finger.up(tab)
    expect in_bucket(tab) == ["{11 - index}"] and is_on(tab, "Heat")
    tab.tap("Refuges")
  }

  // The report folds and the slider moves for a second finger too.
  finger.down(tab, :anywhere(50.0, 400.0))
  expect tab.is_visible("Tries: 3")
  second_finger.press(tab, :on(css(".report summary")))
  second_finger.press(tab, :on("Look along the shore"))
  expect not tab.is_visible("Tries: 3") and tab.value("Look along the shore") == "50"
}

test "two fingers on two controls each work their own, in any order, unless one slides off" {
  set_time_limit(40m)
  tab = open_page(is_touch: true)
  for first_up in [1, 2] {
    finger.down(tab, :on("Pause"))
    second_finger.down(tab, :on("Keep going"))
    Pointer.finger(first_up).up(tab)
    Pointer.finger(3 - first_up).up(tab)
    expect is_on(tab, "Pause") == (first_up == 1)
      and tab.is_checked("Keep going") == (first_up == 1)
  }

  finger.down(tab, :on("Pause"))
  second_finger.down(tab, :on("Heat"))
  finger.move_to(tab, :picture(500.0, 400.0))
  finger.up(tab)
  second_finger.up(tab)
  expect not is_on(tab, "Pause") and is_on(tab, "Heat")
}

test "a finger scrolls a report that doesn't fit, while another is on the shore" {
  set_time_limit(40m)
  tab = open_page(300, 360, is_touch: true)
  tab.tap("Let the tide go")
  finish_tide(tab)
  before = tab.bounding_box(css(".tries")).y
  card = tab.bounding_box(css(".report"))
  finger.down(tab, :anywhere(280.0, 200.0))
  second_finger.down(tab, :anywhere(card.x + 50.0, card.y + card.height - 5.0))
  second_finger.move_to(tab, :anywhere(card.x + 50.0, card.y + card.height - 45.0))
  second_finger.up(tab)
  last_line = tab.bounding_box(css(".tries"))
  expect last_line.y < before - 5.0 and last_line.y + last_line.height <= card.y + card.height + 1.0
}
