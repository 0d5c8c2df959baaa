// The loop that steps the world and draws it.
import browser
import gpu
import graphics
import ./draw/scene
import ./draw/tint { Dye }
import ./life/weather
import ./play
import ./pointers
import ./questions

const step_ms = 1000.0 / F64(weather.steps_a_second)

pub var has_gpu: Bool? = none
var screen: HTMLCanvasElement? = none

// The picture's clock, which counts the steps of the waits as well as those of the tides.
var steps_drawn = 0

pub fn show_on(canvas: HTMLCanvasElement) { @screen = canvas }

// A browser may take its GPU away, as after a long sleep. The world waits, and loses nothing.
task find_gpu {
  loop {
    @has_gpu = await gpu.start()
    if @has_gpu == true {
      await gpu.lost()
      @has_gpu = none
    }

    await sleep(2s)
  }
}

// The signs change only a few times a second, so that they can be read. Only a refuge that has
// gone is taken off one at once.
task survey_pools {
  loop {
    play.renew_signs()
    await sleep(400ms)
  }
}

task animate {
  run while @has_gpu == true and @screen is some(canvas)

  var dye = Dye()
  var last_frame = await Window.next_frame(), unspent = step_ms / 4.0
  loop {
    now = await Window.next_frame()

    // Steps are all the same length. A hidden tab gets no frames, so the gap is limited.
    gap = min(now - last_frame, 100.0)
    unspent += gap
    last_frame = now
    while unspent >= step_ms {
      step()
      unspent -= step_ms
    }

    if play.signs.any(sign => sign.promises_too_much(play.visit.seashore.coast)) {
      play.renew_signs()
    }

    dye.follow(play.visit.seashore, play.lens, F32(gap / 1000.0))
    draw(canvas, dye)
  }
}

// The tools work at the same rate however fast time runs, and even while it's paused. So does what
// settles in a wait.
fn step() {
  if questions.is_holding_time() { return }

  steps = if play.visit.is_waiting { 1 } else { play.pace.steps }
  for _ in 0..steps { play.step() }
  @steps_drawn += steps
  pointers.work()
}

fn draw(canvas: HTMLCanvasElement, dye: Dye) {
  graphics.resize_to_display(canvas, most_pixels: 2_600_000)
  play.fit_to(F32(max(canvas.width, 1)) / F32(max(canvas.height, 1)))
  seconds = weather.ripple_seconds(@steps_drawn)
  scene.draw(play.visit.seashore, seconds, play.lens, dye, pointers.chisels(), canvas, play.camera)
}
