// What a press with each tool does, and where it does nothing.
import test_tabs { css, wait }
import ../life/sample
import ./helpers {
  color, finger, finish_tide, first_report, in_bucket, is_green_shell, is_purple_shell,
  is_red_shell, mouse, open_page, open_shore, report_on, run, shows_near, steps_shown,
}

with test_tabs

test "the chisel lets water into the rock, and mortar fills it in again" {
  set_time_limit(40m)
  tab = open_shore()
  expect color(tab, 43, 14).r > color(tab, 43, 14).b
  mouse.press(tab, :shore(43, 12), time: 1200ms)
  run(tab, 0s)
  expect color(tab, 43, 14).b > color(tab, 43, 14).r + 30
  tab.click("Fill")
  mouse.press(tab, :shore(43, 12), time: 1200ms)
  run(tab, 0s)
  expect color(tab, 43, 14).r > color(tab, 43, 14).b
}

test "a boulder follows the hand, and a crab comes out of the bucket" {
  set_time_limit(40m)
  tab = open_shore()
  tab.click("Pause")
  tab.press("3")
  mouse.down(tab, :shore(73, 25))
  mouse.move_to(tab, :shore(45, 30))
  run(tab, 1s)
  mouse.up(tab)
  expect (color(tab, 45, 29.5).b - color(tab, 45, 29.5).r).abs() < 30

  tab.click("Crabs")
  for x in [10, 20, 30] { mouse.press(tab, :shore(F32(x), 29)) }

  run(tab, 0s)
  expect in_bucket(tab) == ["9"]
  expect shows_near(tab, 10, 30, is_green_shell)
  expect shows_near(tab, 20, 30, is_purple_shell)
  expect shows_near(tab, 30, 30, is_red_shell)
  tab.click("Start over")
  tab.click("Get a new shore")
  expect in_bucket(tab) == ["12"]
}

test "a crab's second waits while the page is paused, and scooping it up spares it" {
  set_time_limit(40m)
  tab = open_shore()
  run(tab, 8600ms)
  tab.click("Pause")
  wait(3s)
  expect tab.texts(css(".score")) == ["Can every crab keep its pool?"]

  paused = sample.after_steps(steps_shown(tab))
  red = paused.crabs.first_where(one => one.legs.is_leaving and one.legs.column() >= 80)
    else panic("two should be leaving")
  middle = paused.heap.pose_of(red).middle()
  tab.click("Crabs")
  mouse.press(tab, :shore(middle.x, middle.y))
  tab.click("Pause")
  wait(1s)
  expect in_bucket(tab) == ["13"] and tab.texts(css(".score")) == ["1 crab driven out"]
}

test "a finger that reads the water with Chip chosen chips nothing" {
  set_time_limit(40m)
  tab = open_page(1280, 800, is_touch: true)
  tab.click("Let the tide go")
  wait(12s)
  finger.down(tab, :shore(88, 24))
  wait(500ms)
  expect tab.count(css(".probe")) == 1
  finger.up(tab)
  finish_tide(tab)
  expect report_on(tab) == first_report
}

test "Fill does nothing when it's pressed on the sky" {
  set_time_limit(40m)
  tab = open_page(1280, 800)
  tab.click("Fill")
  tab.click("Let the tide go")
  wait(1s)
  mouse.press(tab, :shore(53, 45), time: 200ms)
  finish_tide(tab)
  expect report_on(tab) == first_report
}

test "Chip that's pressed in the sea starts once it has been on the rock, however briefly" {
  set_time_limit(40m)
  tab = open_page(1280, 800)
  tab.click("Let the tide go")
  tab.click("Try that tide again")
  mouse.down(tab, :shore(88, 27))
  wait(1s)
  expect tab.is_disabled("Undo my changes")

  // No step comes between these two moves. From the water, the bowl still reaches the floor.
  mouse.move_to(tab, :shore(88, 17))
  mouse.move_to(tab, :shore(88, 24))
  wait(100ms)
  expect not tab.is_disabled("Undo my changes")

  mouse.move_to(tab, :shore(88, 17))
  wait(2s)
  mouse.up(tab)
  tab.click("Let the tide go")
  finish_tide(tab)
  expect report_on(tab) == ["No crab was driven out", "Tries: 0"]
}

test "Chip is no help in the rock where the sea comes in" {
  set_time_limit(40m)
  tab = open_page(1280, 800)
  tab.click("Let the tide go")
  mouse.press(tab, :shore(2, 2.5), time: 2s)
  finish_tide(tab)
  expect report_on(tab) == first_report
}

test "only the left button uses a tool" {
  set_time_limit(40m)
  tab = open_page(1280, 800)
  tab.click("Crabs")
  wait(1s)
  mouse.move_to(tab, :picture(640.0, 400.0))
  tab.right_click(css("canvas"))
  expect in_bucket(tab) == ["12"]
  mouse.press(tab, :picture(640.0, 400.0))
  expect in_bucket(tab) == ["11"]
}
