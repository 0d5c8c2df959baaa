// What every test of the page uses to open it, press on it and read it.
import shading { vec2 }
import test_tabs { BrowserTab, css, open_blank_tab, wait }
import ../draw/framing

// ## Opening the page, and letting time pass

// A test's GPU is slow. So the window is small, the frames are few, and only `run` draws any.
pub fn open_page(width: Int = 896, height: Int = 560, is_touch: Bool = false) -> BrowserTab {
  tab = open_blank_tab()
  tab.add_gpu()
  if is_touch { tab.add_touch_screen() }
  tab.resize(width, height)
  tab.set_gpu_drawing(false)
  tab.visit("/")
  tab.set_frame_rate(10)
  wait(200ms)
  tab
}

// The page at 8 am, which is 11 seconds into the first tide. It doesn't wait at later high waters.
pub fn open_shore(width: Int = 896, height: Int = 560) -> BrowserTab {
  tab = open_page(width, height)
  tab.click("Keep going")
  tab.click("Let the tide go")
  hurry(tab, 11200ms)
  tab
}

// Lets time pass, and then a fifth of a second more, in which it draws the picture.
pub fn run(tab: BrowserTab, time: Duration) {
  wait(time)
  tab.set_gpu_drawing(true)
  wait(200ms)
  tab.set_gpu_drawing(false)
}

// The same in a quarter of the frames.
pub fn hurry(tab: BrowserTab, time: Duration) {
  tab.click("Hurry")
  wait(time / 4)
  tab.click("Hurry")
  run(tab, 0s)
}

// Hurries on to the next wait.
pub fn finish_tide(tab: BrowserTab) {
  tab.click("Hurry")
  wait(20500ms)
  tab.click("Hurry")
}

// ## Places

// The pixel that shows a place in the world, in the window as it now is.
pub fn pixel_of(tab: BrowserTab, x: F32, y: F32) -> (F64, F64) {
  window = tab.bounding_box(css("canvas"))
  slider = if tab.count(css(".pan")) == 0 { "0" } else { tab.value(css(".pan")) }
  percent = slider.to_int() else panic("a slider has a number")
  camera = framing.camera(F32(window.width / window.height), F32(percent) / 100)
  place = framing.to_window(camera, vec2(x, y))
  (F64(place.x) * window.width, F64(place.y) * window.height)
}

pub fn middle_of(tab: BrowserTab, target: Str) -> (F64, F64) {
  box = tab.bounding_box(target)
  (box.x + box.width / 2.0, box.y + box.height / 2.0)
}

// Where a pointer can go. Unless that's `anywhere`, a test fails if something else is in the way.
pub type Place =
  | shore(x: F32, y: F32)     // A place in the world, in cells.
  | picture(x: F64, y: F64)   // A pixel of the picture.
  | anywhere(x: F64, y: F64)  // A pixel of the window, whatever is there.
  | on(target: Text)          // The middle of an element.

// The element that has to be there, and the pixel within it.
fn Place.locate(self, tab: BrowserTab) -> (Text, (F64, F64)) {
  match self {
    :shore(x, y) => (css("canvas"), pixel_of(tab, x, y))
    :picture(x, y) => (css("canvas"), (x, y))
    :anywhere(x, y) => {
      front = css(if is_asking(tab) { "dialog" } else { "main" })
      box = tab.bounding_box(front)
      (front, (x - box.x, y - box.y))
    }
    :on(target) => {
      box = tab.bounding_box(target)
      (target, (box.width / 2.0, box.height / 2.0))
    }
  }
}

// ## Pressing

pub type Pointer = mouse | finger(number: Int)

pub const mouse = Pointer.mouse
pub const finger = Pointer.finger(1)
pub const second_finger = Pointer.finger(2)

// A finger has to be down to move.
pub fn Pointer.move_to(self, tab: BrowserTab, place: Place) {
  (target, (x, y)) = place.locate(tab)
  match self {
    :mouse => tab.point_at(target, x, y)
    :finger(number) => tab.finger_move(target, x, y, finger: number)
  }
}

pub fn Pointer.down(self, tab: BrowserTab, place: Place) {
  (target, (x, y)) = place.locate(tab)
  match self {
    :mouse => {
      tab.point_at(target, x, y)
      tab.pointer_down()
    }
    :finger(number) => tab.finger_down(target, x, y, finger: number)
  }
}

pub fn Pointer.up(self, tab: BrowserTab) {
  match self {
    :mouse => tab.pointer_up()
    :finger(number) => tab.finger_up(finger: number)
  }
}

pub fn Pointer.press(self, tab: BrowserTab, place: Place, time: Duration = 0s) {
  @down(tab, place)
  wait(time)
  @up(tab)
}

// Holds what's at one place over another, for a second.
pub fn Pointer.drag(self, tab: BrowserTab, from: Place, to: Place) {
  @down(tab, from)
  @move_to(tab, to)
  wait(1s)
  @up(tab)
}

// ## Reading the picture

pub data Color { r: Int, g: Int, b: Int }

pub fn Color.brightness(self) -> Int { (@r + @g + @b) / 3 }

// These two read the picture as `run` last drew it.
pub fn pixel_color(tab: BrowserTab, across: F64, down: F64) -> Color {
  found = tab.color_at(css("canvas"), across, down)
  Color { r: found.r, g: found.g, b: found.b }
}

pub fn color(tab: BrowserTab, x: F32, y: F32) -> Color {
  (across, down) = pixel_of(tab, x, y)
  pixel_color(tab, across, down)
}

pub fn is_red_shell(found: Color) -> Bool { found.r > 170 and found.g < 110 and found.b < 80 }
pub fn is_green_shell(found: Color) -> Bool { found.g > found.r > found.b + 40 }
pub fn is_purple_shell(found: Color) -> Bool { found.b > found.r > found.g + 40 }

// Crabs fidget, and stand in front of things, so this looks a couple of cells around a place.
pub fn shows_near(tab: BrowserTab, x: F32, y: F32, is_wanted: fn(Color) -> Bool) -> Bool {
  offsets: List<F32> = [0, 1, -1, 2, -2]
  offsets.any(across => offsets.any(up => is_wanted(color(tab, x + across, y + up))))
}

// Whether a boulder hangs here, in front of the blue sea.
pub fn shows_boulder(tab: BrowserTab, x: F32, y: F32) -> Bool {
  found = color(tab, x, y - 0.5)
  (found.b - found.r).abs() < 30
}

// ## Reading the words and the controls

pub fn is_asking(tab: BrowserTab) -> Bool { tab.count(css("dialog")) > 0 }
pub fn in_bucket(tab: BrowserTab) -> List<Text> { tab.texts(css(".count")) }

pub fn is_on(tab: BrowserTab, target: Str) -> Bool {
  tab.attribute(target, "aria-pressed") == "true"
}

// How many steps the page's world has taken, since high water, by the dot on the tide's curve.
pub fn steps_shown(tab: BrowserTab) -> Int {
  across = tab.attribute(css(".heading circle"), "cx")?.to_float() else panic("the dot has a place")
  (across * 24.0).round().to_int_clamped()
}

// How many pixels from the left the middle of each sign is.
pub fn sign_places(tab: BrowserTab) -> List<F64> {
  tab.bounding_boxes(css(".signs li")).map(box => box.x + box.width / 2.0)
}

pub fn report_on(tab: BrowserTab) -> List<Text> {
  tab.texts(css(".report summary, .report li, .tries"))
}

// The report on a first tide in which nothing was touched.
pub const first_report: List<Text> = [
  "3 crabs driven out",
  "A · 9 am · 2 red crabs · too hot",
  "A · 10 am · 1 green crab · too hot",
  "Tries: 3",
]
