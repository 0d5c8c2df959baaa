// The page's state: the world, and the loop that steps and draws it.
import browser
import gpu
import graphics
import ./draw/framing
import ./draw/scene
import ./draw/tint { Dye, Lens }
import ./life/weather
import ./life/world { World }

const step_ms = 1000.0 / F64(weather.steps_a_second)

pub var seashore = World()
pub var lens = Lens.refuges
pub var has_gpu: Bool? = none
var screen: HTMLCanvasElement? = none
var aspect: F32 = 1.6

pub live camera = framing.camera(@aspect, 0.3)

pub fn show_on(canvas: HTMLCanvasElement) { @screen = canvas }

// A browser may take its GPU away, as after a long sleep. The world waits, and loses nothing.
task find_gpu {
  loop {
    @has_gpu = await gpu.start()
    if @has_gpu == true {
      await gpu.lost()
      @has_gpu = none
    }

    await sleep(2s)
  }
}

task animate {
  run while @has_gpu == true and @screen is some(canvas)

  var dye = Dye()
  var last_frame = await Window.next_frame(), unspent = step_ms / 4.0
  loop {
    now = await Window.next_frame()

    // Steps are all the same length. A hidden tab gets no frames, so the gap is limited.
    gap = min(now - last_frame, 100.0)
    unspent += gap
    last_frame = now
    while unspent >= step_ms {
      step()
      unspent -= step_ms
    }

    dye.follow(@seashore, @lens, F32(gap / 1000.0))
    draw(canvas, dye)
  }
}

fn step() { @seashore.step() }

fn draw(canvas: HTMLCanvasElement, dye: Dye) {
  graphics.resize_to_display(canvas, most_pixels: 2_600_000)
  @aspect = F32(max(canvas.width, 1)) / F32(max(canvas.height, 1))
  scene.draw(@seashore, dye, canvas, @camera)
}
