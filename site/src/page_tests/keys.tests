// The keyboard as a pointer.
import test_tabs { BrowserTab, css, wait }
import ../life/hand { Tool }
import ./helpers { color, in_bucket, open_page, pixel_of, run, shows_boulder }

with test_tabs

// The keys' hand starts in the middle of the window, at about (56, 29), and moves a cell at a time.
fn steer(tab: BrowserTab, across: Int, up: Int) {
  for _ in 0..across.abs() {
    tab.press(if across < 0 { "left" } else { "right" })
  }

  for _ in 0..up.abs() {
    tab.press(if up < 0 { "down" } else { "up" })
  }
}

test "the arrow keys point at water, and stop at the window's edge" {
  set_time_limit(40m)
  tab = open_page()
  tab.press("tab")
  steer(tab, -41, -11)
  expect tab.texts(css(".probe")) == ["14°C · 35‰ salt · 100% oxygen"]
  mark = tab.bounding_box(css(".cursor"))
  expect (mark.x + mark.width / 2.0 - pixel_of(tab, 15, 18).0).abs() < 4.0
  expect (mark.y + mark.height / 2.0 - pixel_of(tab, 15, 18).1).abs() < 4.0

  steer(tab, -20, 0)
  steer(tab, 44, 0)
  expect tab.count(css(".probe")) == 0
}

fn hold_key(tab: BrowserTab, key: Str) {
  tab.key_down(key)
  run(tab, 1s)
  tab.key_up(key)
}

test "every tool can be used with the keyboard alone" {
  set_time_limit(40m)
  tab = open_page()
  tab.press("tab")
  expect tab.is_focused(css("canvas"))
  tab.press_in("Let the tide go", "enter")
  wait(11s)
  tab.focus(css("canvas"))
  for tool in Tool.all {
    tab.press("{Int(tool) + 1}")
    match tool {
      :chisel => {
        steer(tab, -13, -17)
        hold_key(tab, "space")
        expect color(tab, 43, 14).b > color(tab, 43, 14).r + 30
      }
      :mortar => {
        hold_key(tab, "enter")
        expect color(tab, 43, 14).r > color(tab, 43, 14).b
      }
      :boulders => {
        steer(tab, 30, 13)
        tab.key_down("space")
        steer(tab, -28, 5)
        run(tab, 500ms)
        expect shows_boulder(tab, 45, 30)

        // A key that's let go elsewhere is never heard, so losing the focus has to let go.
        tab.focus("Pause")
        tab.focus(css("canvas"))
        run(tab, 1s)
        expect not shows_boulder(tab, 45, 30)
        tab.key_up("space")
      }
      :weed => {
        steer(tab, -42, -26)
        expect color(tab, 3.5, 4).g > color(tab, 3.5, 4).b + 20
        hold_key(tab, "space")
        expect color(tab, 3.5, 4).g < color(tab, 3.5, 4).b
      }
      :bucket => {
        steer(tab, 0, 30)
        tab.key_down("space")
        tab.key_repeat("space")
        tab.key_up("space")
        expect in_bucket(tab) == ["11"]
      }
    }
  }
}
