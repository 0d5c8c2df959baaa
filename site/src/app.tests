import shading { vec2 }
import test_tabs { BrowserTab, css, open_blank_tab, open_tab, wait }
import ./draw/framing

with test_tabs

data Color { r: Int, g: Int, b: Int }

// The window is small and the frames are few, since a test's GPU is slow.
fn open_shore() -> BrowserTab {
  tab = open_blank_tab()
  tab.add_gpu()
  tab.resize(896, 560)
  tab.visit("/")
  tab.set_frame_rate(10)
  run(tab, 200ms)
  tab
}

// Lets time pass, and draws only the last frames.
fn run(tab: BrowserTab, time: Duration) {
  tab.set_gpu_drawing(false)
  wait(time)
  tab.set_gpu_drawing(true)
  wait(200ms)
}

fn pixel_of(x: F32, y: F32) -> (F64, F64) {
  place = framing.to_window(framing.camera(1.6, 0), vec2(x, y))
  (F64(place.x) * 896.0, F64(place.y) * 560.0)
}

// The color at a place in the world.
fn color(tab: BrowserTab, x: F32, y: F32) -> Color {
  (across, down) = pixel_of(x, y)
  found = tab.color_at(css("canvas"), across, down)
  Color { r: found.r, g: found.g, b: found.b }
}

fn Color.brightness(self) -> Int { (@r + @g + @b) / 3 }

test "a browser with no GPU is told so" {
  tab = open_tab("/")
  wait(100ms)
  expect tab.is_visible("This shore needs a browser that has WebGPU.")
}

test "at night the lighthouse shines, and the weedy corner turns violet" {
  set_time_limit(10m)
  tab = open_shore()
  expect color(tab, 45, 57).b > 200
  run(tab, 95s)
  expect color(tab, 45, 57).brightness() < 70 and color(tab, 17, 43.4).brightness() > 200
  (weedy, bare) = (color(tab, 59.5, 20.5), color(tab, 48.5, 19.5))
  expect weedy.b > weedy.r > weedy.g
  expect bare.g > bare.b > bare.r
}

test "at noon a boulder shades a green refuge, and the shallow pool turns pink" {
  set_time_limit(10m)
  tab = open_shore()
  run(tab, 25s)
  (face, boulder) = (color(tab, 70, 19), color(tab, 73, 25))
  expect face.r > face.b + 30
  expect (boulder.r - boulder.b).abs() < 30 and boulder.b > boulder.r
  expect color(tab, 36, 15).brightness() < color(tab, 31, 15).brightness() - 15
  (sea, deep, shallow) = (color(tab, 1, 8), color(tab, 30, 14), color(tab, 88, 24.1))
  expect sea.b > sea.g > sea.r + 60
  expect deep.g > deep.b > deep.r + 40
  expect shallow.r > shallow.b > shallow.g + 30
}

test "weed and crabs are drawn where they are, and again after the GPU is lost" {
  set_time_limit(10m)
  tab = open_shore()
  weed = color(tab, 3.5, 4)
  expect weed.g > weed.b + 20 and weed.g > weed.r + 20
  expect shows_red_crab(tab, 35, 12)

  tab.lose_gpu(missing_for: 1s)
  wait(2300ms)
  expect color(tab, 3.5, 4).g > color(tab, 3.5, 4).b + 20
}

// Crabs fidget, so this looks a couple of cells around the place.
fn shows_red_crab(tab: BrowserTab, x: F32, y: F32) -> Bool {
  offsets: List<F32> = [0, 1, -1, 2, -2]
  offsets.any(across => offsets.any(up => {
    found = color(tab, x + across, y + up)
    found.r > 170 and found.g < 110 and found.b < 80
  }))
}
