// The page: the shore fills the window, and the signs and controls float over it.
import browser
import widgets/dialog
import widgets/shortcuts
import widgets/tooltips
import ./controls
import ./frames
import ./heading
import ./life/hand
import ./life/session
import ./life/world
import ./play
import ./pointers
import ./probe
import ./report_card
import ./rules/shore
import ./rules/walker
import ./signs
import ./strays
import ./taps

// No handler or task goes around the steps and strokes that are proved to keep the rules.
claim never uses shore.Shore.wash except [world.World.step, world.World.wait]
claim never uses shore.Shore.trade except [world.World.step, world.World.wait]

claim never uses shore.Shore.change except [
  world.World.step,
  hand.press,
  hand.Grip.work,
  hand.rebuild,
]

claim never uses hand.rebuild except [session.Session.try_again]
claim never uses walker.Walker.step except [world.World.step]
claim never uses world.World.step except [session.Session.step]

// No handler or task begins to use a tool without checking that the press isn't a stray one.
claim before session.Session.press(_, _, _) { strays.ControlContacts.is_stray returned false }

// No handler or task starts over without asking.
claim before play.start_over() { dialog.confirm returned true }

// Nor does any undo a tool's work without asking.
claim before session.Session.try_again(_, may_undo) { not may_undo or dialog.confirm returned true }
claim before session.Session.undo_changes(_) { dialog.confirm returned true }

view Page() {
  var keys = shortcuts.Listener()

  <main
    class="dark"
    on.mount={taps.answer_fingers(element)}
    on.keydown={if @keys.press(event, controls.commands) is some(tool) { play.choose_tool(tool) }}
    on.pointerdown={pointers.note_if_on_control(event)}
    on.pointerup={pointers.note_if_on_control(event)}
  >
    <pointers.Shore on.mount={frames.show_on(element)}/>
    if frames.has_gpu == false {
      <p class="no-gpu">"This shore needs a browser that has WebGPU."</p>
    } else {
      <report_card.Pins/>
      <signs.PoolSigns/>
      <probe.Probe/>
      <pointers.Cursor/>
      <div class="top">
        <heading.Heading/>
        <controls.Time/>
        <div class="desk">
          <controls.Turn/>
          <report_card.Card/>
        </div>
      </div>
      <footer class="dock">
        <controls.Pan/>
        <controls.Tools/>
        <controls.Dyes/>
      </footer>
    }
    <dialog.ConfirmDialog/>
    <tooltips.Tooltips/>
  </main>
}
