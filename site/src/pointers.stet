// The way of a press, from its event to its tool. The mouse, each finger and the keys are all
// pointers. One that lands on the shore, and isn't a stray, holds its tool until it's lifted.
import browser
import shading { Vec2, vec2 }
import ./draw/framing
import ./life/hand { Grip }
import ./play
import ./strays { Contact, ControlContacts }

// Each pointer that's down has a hold of its own, by its id, since several children may touch the
// screen. A place runs from (0, 0) at the window's top left to (1, 1).
data Hold { place: Vec2, grip: Grip }
var holds = Map<Int, Hold>()
var on_controls = ControlContacts()

// The place that was last pointed at, which the probe reads.
pub var last_place: Vec2? = none

// The keys point at `cursor`. No browser gives a pointer their id.
const keyboard = -9
var cursor = vec2(0.5, 0.5)

// A click doesn't give it the focus, so that the keys' cursor stays out of a mouse's way.
pub view Shore(...canvas) {
  <canvas
    role="application"
    tabindex="0"
    aria-label="A slab of rocky coast, cut open to show its tide pools and the crabs in them."
    class="with-{play.tool.name}"
    on.pointerdown={if event.button == 0 { press(event.id, place_of(event), contact_of(event)) }}
    on.pointermove={point_at(event.id, place_of(event))}
    on.pointerup={lift(event.id)}
    on.pointercancel={lift(event.id)}
    on.pointerleave={point_away()}
    on.mousedown={event.prevent_default()}
    on.keydown={hear_key(event)}
    on.keyup={if is_press_key(event) { lift(keyboard) }}
    on.blur={
      lift(keyboard)
      point_away()
    }
    ...
  ></canvas>
}

// ## Any pointer

fn in_world(place: Vec2) -> Vec2 { framing.to_world(play.camera, place) }

fn press(id: Int, place: Vec2, contact: Contact) {
  @last_place = place
  if @on_controls.is_stray(contact) { return }
  grip = play.press(in_world(place))
  @holds[id] = Hold { place, grip }
}

fn point_at(id: Int, place: Vec2) {
  @last_place = place
  if edit @holds.get(id) is some(hold) {
    // A quick press may touch the rock and leave it between two steps.
    hold = Hold { place, grip: hold.grip.after_reaching(play.visit.seashore, in_world(place)) }
  }
}

// One step's work, by each tool that's held.
pub fn work() {
  for _, edit hold in @holds { play.work(edit hold.grip, in_world(hold.place)) }
}

fn lift(id: Int) { _ = @holds.swap_remove(id) }

// The probe goes back to a pointer that's still down, if there is one.
fn point_away() { @last_place = @holds.values().last()?.place }

// Where in the world the rock is being chipped.
pub fn chisels() -> List<Vec2> {
  @holds.values().filter(hold => hold.grip == :chipping).map(hold => in_world(hold.place))
}

// ## The mouse and the fingers

fn place_of(event: PointerEvent) -> Vec2 {
  vec2(F32(event.x / max(event.width, 1.0)), F32(event.y / max(event.height, 1.0)))
}

fn contact_of(event: PointerEvent) -> Contact {
  Contact { x: event.client_x, y: event.client_y, ms: event.time_stamp }
}

// Whatever takes a press, other than the shore, is a control. That press lasts until it's lifted,
// so both of its ends come here.
pub fn note_if_on_control(event: PointerEvent) {
  if browser.event_of(event.handle)?.target_element?.matches("canvas") == true { return }
  @on_controls.note(contact_of(event))
}

// ## The keys

fn is_press_key(event: KeyEvent) -> Bool { event.key == " " or event.key == "Enter" }

fn hear_key(event: KeyEvent) {
  if event.alt or event.ctrl or event.meta { return }
  match event.key {
    "ArrowLeft" => move_cursor(vec2(-1, 0))
    "ArrowRight" => move_cursor(vec2(1, 0))
    "ArrowUp" => move_cursor(vec2(0, 1))
    "ArrowDown" => move_cursor(vec2(0, -1))
    else => if is_press_key(event) and not event.repeat { press_cursor(event) }
  }
}

fn move_cursor(cells: Vec2) {
  @cursor = (@cursor + cells / play.camera.size).map(shading.saturate)
  point_at(keyboard, @cursor)
}

// A key's event has no pixel, so its contact is at the cursor's.
fn press_cursor(event: KeyEvent) {
  (width, height) = Window.size()
  (x, y) = (F64(@cursor.x) * F64(width), F64(@cursor.y) * F64(height))
  press(keyboard, @cursor, Contact { x, y, ms: event.time_stamp })
}

// Where the keys point. It shows while the shore has the focus.
pub view Cursor() {
  <p class="cursor" style.left="{F64(@cursor.x) * 100.0}%" style.top="{F64(@cursor.y) * 100.0}%">
    <small>"Arrows move, Space presses"</small>
  </p>
}
