// The report on a tide, and its pins.
import test_tabs { BrowserTab, css, wait }
import ./helpers { finish_tide, first_report, open_page, pixel_of, report_on, steps_shown }

with test_tabs

test "the first tide's report and pin show in the wait after it, and fit any window" {
  set_time_limit(40m)
  tab = open_page(1280, 800)
  expect report_on(tab) == [] and tab.count(css(".pin")) == 0
  tab.click("Let the tide go")
  finish_tide(tab)
  expect tab.texts(css(".tide")) == ["7 pm · High tide"] and steps_shown(tab) == 0
  expect tab.texts(css(".forecast")) == ["Low tide at 1 am"]
  expect report_on(tab) == first_report and tab.texts(css(".pin")) == ["A"]

  pin = tab.bounding_box(css(".pin"))
  (across, down) = pixel_of(tab, 87.5, 23.3)
  expect (pin.x + 1.0 - across).abs() < 2.0 and (pin.y + pin.height - down).abs() < 4.0

  // However long the report is, it has to end above the highest rock.
  card = tab.bounding_box(css(".report"))
  desk = tab.bounding_box(css(".desk"))
  expect card.y + card.height <= desk.y + desk.height < pixel_of(tab, 0, 35).1
  expect tab.bounding_boxes(css(".heading, .tray, .pin b")).all(part => not part.overlaps(card))

  for is_folded in [false, true] {
    for width in [300, 640, 641, 881, 1366] {
      for height in [360, 481, 641] {
        tab.resize(width, height)
        wait(100ms)
        check_report(tab, width, height, is_folded)
      }
    }

    tab.click(css(".report summary"))
    expect tab.is_visible("Tries: 3") == is_folded
  }

  tab.click("Let the tide go")
  expect report_on(tab) == [] and tab.count(css(".pin")) == 0
}

// Expects the report and the controls to be in view and apart. Only an open one may cover the dock.
fn check_report(tab: BrowserTab, width: Int, height: Int, is_folded: Bool) {
  card = tab.bounding_box(css(".report"))
  controls = tab.bounding_boxes(css(".heading, .top .tray"))
  dock = tab.bounding_box(css(".dock"))
  for index, part in controls + [card] {
    expect 0.0 <= part.x and part.x + part.width <= F64(width)
    expect 0.0 <= part.y and part.y + part.height <= F64(height)
    expect controls[..index].all(other => not other.overlaps(part))
  }

  expect controls.all(part => not part.overlaps(dock))
  expect if is_folded { not card.overlaps(dock) } else { card.height >= 80.0 }
  expect not tab.overflows_horizontally(css(".report, .turn .tray"))
  if is_folded { return }

  tab.scroll_by(css(".report"), 0.0, 500.0)
  last_line = tab.bounding_box(css(".tries"))
  expect last_line.y + last_line.height <= card.y + card.height + 1.0
}
