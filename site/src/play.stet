// The page's state: the world, and the loop that steps and draws it.
import browser
import gpu
import graphics
import shading { Vec2, vec2 }
import ./draw/framing
import ./draw/scene
import ./draw/tint { Dye, Lens }
import ./life/hand { Grip, Tool }
import ./life/session { Session }
import ./life/slab
import ./life/survey { Sign }
import ./life/weather
import ./presses { ControlPresses, Press }
import ./questions

const step_ms = 1000.0 / F64(weather.steps_a_second)

pub table Pace | steps: Int {
  paused       | 0
  steady       | 1
  hurried      | 4
}

pub var visit = Session()
pub var keeps_going = false
pub var signs: List<Sign> = []
pub var tool = Tool.chisel
pub var pace = Pace.steady
pub var pan_percent = 30
pub var lens = Lens.refuges
pub var has_gpu: Bool? = none
var screen: HTMLCanvasElement? = none
var aspect: F32 = 1.6

// The picture's clock, which counts the steps of the waits as well as those of the tides.
var steps_drawn = 0

// Each pointer that's down has a hold of its own, since several children may touch the screen.
data Hold { place: Vec2, grip: Grip }
var holds = Map<Int, Hold>()
var on_controls = ControlPresses()

// The place in the window that was last pointed at.
pub var pointer: Vec2? = none

// The keyboard is one more pointer, which is at `cursor`. No browser gives a pointer this id.
const keyboard = -9
pub var cursor = vec2(0.5, 0.5)

pub live camera = framing.camera(@aspect, F32(@pan_percent) / 100)
pub live is_cropped = @camera.size.x < F32(slab.width) - 1

// ## Input

pub fn show_on(canvas: HTMLCanvasElement) { @screen = canvas }
pub fn choose_tool(chosen: Tool) { @tool = chosen }
pub fn choose_lens(chosen: Lens) { @lens = chosen }

pub fn toggle_pace(chosen: Pace) {
  @pace = if @pace == chosen { :steady } else { chosen }
}

pub fn let_tide_go() {
  @visit.let_tide_go()
  if @pace == :paused { @pace = :steady }
}

pub fn try_again(may_undo: Bool = false) { @visit.try_again(may_undo: may_undo) }

pub fn undo_changes() { @visit.undo_changes() }

pub fn start_over() {
  @visit = Session()
  renew_signs()
}

pub fn pan_to(percent: Int) { @pan_percent = percent }
pub fn call_shower() { @visit.call_shower() }
pub fn keep_going(is_on: Bool) { @keeps_going = is_on }
pub fn let_go(id: Int) { _ = @holds.swap_remove(id) }

// The probe goes back to a pointer that's still down, if there is one.
pub fn point_away() { @pointer = @holds.values().last()?.place }

pub fn point_at(id: Int, place: Vec2) {
  @pointer = place
  if edit @holds.get(id) is some(hold) {
    // A quick press may touch the rock and leave it between two steps.
    grip = hold.grip.after_reaching(@visit.seashore, framing.to_world(@camera, place))
    hold = Hold { place, grip }
  }
}

pub fn press_control(pixel: Press) { @on_controls.note(pixel) }

// `ms` is the event's time stamp.
pub fn press(id: Int, place: Vec2, ms: F64) {
  @pointer = place
  (width, height) = Window.size()
  pixel = Press { x: F64(place.x) * F64(width), y: F64(place.y) * F64(height), ms }
  if @on_controls.is_stray(pixel) { return }
  grip = @visit.press(@tool, framing.to_world(@camera, place))
  @holds[id] = Hold { place, grip }
}

pub fn press_cursor(ms: F64) { press(keyboard, @cursor, ms) }
pub fn let_go_cursor() { let_go(keyboard) }

pub fn move_cursor(cells: Vec2) {
  @cursor = (@cursor + cells / @camera.size).map(shading.saturate)
  point_at(keyboard, @cursor)
}

// ## The loop

// A browser may take its GPU away, as after a long sleep. The world waits, and loses nothing.
task find_gpu {
  loop {
    @has_gpu = await gpu.start()
    if @has_gpu == true {
      await gpu.lost()
      @has_gpu = none
    }

    await sleep(2s)
  }
}

// The signs change only a few times a second, so that they can be read. Only a refuge that has
// gone is taken off one at once.
task survey_pools {
  loop {
    renew_signs()
    await sleep(400ms)
  }
}

pub fn renew_signs() { @signs = survey.signs(@visit.seashore) }

task animate {
  run while @has_gpu == true and @screen is some(canvas)

  var dye = Dye()
  var last_frame = await Window.next_frame(), unspent = step_ms / 4.0
  loop {
    now = await Window.next_frame()

    // Steps are all the same length. A hidden tab gets no frames, so the gap is limited.
    gap = min(now - last_frame, 100.0)
    unspent += gap
    last_frame = now
    while unspent >= step_ms {
      step()
      unspent -= step_ms
    }

    if @signs.any(sign => sign.promises_too_much(@visit.seashore.coast)) { renew_signs() }

    dye.follow(@visit.seashore, @lens, F32(gap / 1000.0))
    draw(canvas, dye)
  }
}

// The tools work at the same rate however fast time runs, and even while it's paused. So does what
// settles in a wait.
fn step() {
  if questions.is_holding_time() { return }

  steps = if @visit.is_waiting { 1 } else { @pace.steps }
  for _ in 0..steps { @visit.step(@keeps_going) }
  @steps_drawn += steps
  for _, edit hold in @holds {
    @visit.work(edit hold.grip, framing.to_world(@camera, hold.place))
  }
}

fn draw(canvas: HTMLCanvasElement, dye: Dye) {
  graphics.resize_to_display(canvas, most_pixels: 2_600_000)
  @aspect = F32(max(canvas.width, 1)) / F32(max(canvas.height, 1))
  chisels = @holds.values()
    .filter(hold => hold.grip == :chipping)
    .map(hold => framing.to_world(@camera, hold.place))
  seconds = weather.ripple_seconds(@steps_drawn)
  scene.draw(@visit.seashore, seconds, @lens, dye, chisels, canvas, @camera)
}
