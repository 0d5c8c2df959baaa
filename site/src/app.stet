// The page: the shore fills the window, and the signs and controls float over it.
import browser
import shading { Vec2, vec2 }
import widgets/dialog
import widgets/shortcuts
import widgets/tooltips
import ./controls
import ./heading
import ./life/hand
import ./life/session
import ./life/world
import ./play
import ./presses
import ./probe
import ./report_card
import ./rules/shore
import ./rules/walker
import ./signs
import ./taps

// No handler or task goes around the steps and strokes that are proved to keep the rules.
claim never uses shore.Shore.wash except [world.World.step, world.World.wait]
claim never uses shore.Shore.trade except [world.World.step, world.World.wait]

claim never uses shore.Shore.change except [
  world.World.step,
  hand.press,
  hand.Grip.work,
  hand.rebuild,
]

claim never uses hand.rebuild except [session.Session.try_again]
claim never uses walker.Walker.step except [world.World.step]
claim never uses world.World.step except [session.Session.step]

// No handler or task begins to use a tool without checking that the press isn't a stray one.
claim before session.Session.press(_, _, _) { presses.ControlPresses.is_stray returned false }

// No handler or task starts over without asking.
claim before play.start_over() { dialog.confirm returned true }

// Nor does any undo a tool's work without asking.
claim before session.Session.try_again(_, may_undo) { not may_undo or dialog.confirm returned true }
claim before session.Session.undo_changes(_) { dialog.confirm returned true }

fn place_of(event: PointerEvent) -> Vec2 {
  vec2(F32(event.x / max(event.width, 1.0)), F32(event.y / max(event.height, 1.0)))
}

// Whatever takes a press, other than the shore, is a control. That press lasts until it's lifted,
// so both of its ends come here.
fn hear_pointer(event: PointerEvent) {
  if browser.event_of(event.handle)?.target_element?.matches("canvas") == true { return }
  play.press_control(presses.Press { x: event.client_x, y: event.client_y, ms: event.time_stamp })
}

fn is_press(event: KeyEvent) -> Bool { event.key == " " or event.key == "Enter" }

fn hear_key(event: KeyEvent) {
  if event.alt or event.ctrl or event.meta { return }
  match event.key {
    "ArrowLeft" => play.move_cursor(vec2(-1, 0))
    "ArrowRight" => play.move_cursor(vec2(1, 0))
    "ArrowUp" => play.move_cursor(vec2(0, 1))
    "ArrowDown" => play.move_cursor(vec2(0, -1))
    else => if is_press(event) and not event.repeat { play.press_cursor(event.time_stamp) }
  }
}

view Page() {
  var keys = shortcuts.Listener()

  <main
    class="dark"
    on.mount={taps.answer_fingers(element)}
    on.keydown={if @keys.press(event, controls.commands) is some(tool) { play.choose_tool(tool) }}
    on.pointerdown={hear_pointer(event)}
    on.pointerup={hear_pointer(event)}
  >
    // A click doesn't give it the focus, so that the keyboard's cursor stays out of a mouse's way.
    <canvas
      role="application"
      tabindex="0"
      aria-label="A slab of rocky coast, cut open to show its tide pools and the crabs in them."
      class="with-{play.tool.name}"
      on.mount={play.show_on(element)}
      on.pointerdown={
        if event.button == 0 { play.press(event.id, place_of(event), event.time_stamp) }
      }
      on.pointermove={play.point_at(event.id, place_of(event))}
      on.pointerup={play.let_go(event.id)}
      on.pointercancel={play.let_go(event.id)}
      on.pointerleave={play.point_away()}
      on.mousedown={event.prevent_default()}
      on.keydown={hear_key(event)}
      on.keyup={if is_press(event) { play.let_go_cursor() }}
      on.blur={
        play.let_go_cursor()
        play.point_away()
      }
    ></canvas>
    if play.has_gpu == false {
      <p class="no-gpu">"This shore needs a browser that has WebGPU."</p>
    } else {
      <report_card.Pins/>
      <signs.PoolSigns/>
      <probe.Probe/>
      <controls.Cursor/>
      <div class="top">
        <heading.Heading/>
        <controls.Time/>
        <div class="desk">
          <controls.Turn/>
          <report_card.Card/>
        </div>
      </div>
      <footer class="dock">
        <controls.Pan/>
        <controls.Tools/>
        <controls.Dyes/>
      </footer>
    }
    <dialog.ConfirmDialog/>
    <tooltips.Tooltips/>
  </main>
}
