// The controls in windows of every size.
import test_tabs { BrowserTab, css, wait }
import ./helpers {
  hurry, is_green_shell, mouse, open_shore, pixel_color, pixel_of, run, sign_places,
}

with test_tabs

// A phone shows 53.5 of the slab's 112 columns, at 7.3 pixels each. Its pixel (100, 380) is in the
// sea at one end of the slider, and in the rock of column 72 at the other.
test "a narrow window has a slider, which moves the picture, the signs and the tools together" {
  set_time_limit(40m)
  tab = open_shore(390, 700)
  tab.click("Pause")
  tab.type("Look along the shore", "0")
  run(tab, 0s)
  sea = pixel_color(tab, 100.0, 380.0)
  mouse.move_to(tab, :picture(100.0, 380.0))
  expect sea.b > sea.r + 60 and tab.count(css(".probe")) == 1
  expect sign_places(tab).all(place => place > 390.0)

  tab.type("Look along the shore", "100")
  run(tab, 0s)
  rock = pixel_color(tab, 100.0, 380.0)
  mouse.move_to(tab, :picture(100.0, 380.0))
  expect rock.r > rock.b + 30 and tab.count(css(".probe")) == 0
  expect sign_places(tab).all(place => 200.0 < place < 220.0)
  expect (pixel_of(tab, 72.2, 17).0 - 100.0).abs() < 1.0

  tab.click("Crabs")
  mouse.press(tab, :picture(100.0, 240.0))
  run(tab, 0s)
  expect [-4.0, 0.0, 4.0].any(across => is_green_shell(pixel_color(tab, 100.0 + across, 234.0)))

  tab.resize(896, 560)
  run(tab, 0s)
  expect tab.count(css(".pan")) == 0
}

// The shore, paused when the ebb has stranded all three pools.
fn open_at_low_tide() -> BrowserTab {
  tab = open_shore()
  hurry(tab, 14s)
  tab.click("Pause")
  tab
}

test "the hint leaves the deep pool's sign clear, and a small phone shows every tool" {
  set_time_limit(40m)
  tab = open_at_low_tide()
  expect not tab.bounding_boxes(css(".signs li"))[0].overlaps(tab.bounding_box(css(".hint")))
  tab.resize(300, 600)
  tray = tab.bounding_box(css(".tools .tray"))
  expect 0.0 <= tray.x and tray.x + tray.width <= 300.0
}

test "in any window, the controls are all in view, and clear of each other and of the signs" {
  set_time_limit(40m)
  tab = open_at_low_tide()
  tab.click("Weed")  // It has the longest hint.
  for width in [300, 360, 640, 641, 896, 1366] {
    for height in [360, 481, 560, 800] {
      tab.resize(width, height)
      wait(200ms)
      parts = tab.bounding_boxes(css(".heading, .tray, .hint, .legend, .pan"))
      signs = tab.bounding_boxes(css(".signs li"))
      dock = tab.bounding_box(css(".dock"))
      is_cramped = [(300, 360), (300, 481), (360, 360)].has((width, height))
      expect signs.size == (if is_cramped { 2 } else { 3 })
      expect signs.all(sign => not sign.overlaps(dock))
      for index, part in parts {
        expect 0.0 <= part.x and part.x + part.width <= F64(width)
        expect 0.0 <= part.y and part.y + part.height <= F64(height)
        expect parts[..index].all(other => not other.overlaps(part))
      }

      expect not tab.overflows_horizontally(css(".heading, .tray"))
    }
  }
}
