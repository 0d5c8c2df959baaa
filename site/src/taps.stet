// A browser clicks nothing for a tap while another finger is on the screen. So the page clicks for
// each finger that lifts from the control that it landed on.
import browser

pub fn answer_fingers(page: HTMLElement) { page.on_touchend(event => answer(event)) }

fn answer(event: TouchEvent) {
  control = event.target_element?.closest("button:enabled, label, summary") else return

  // Fingers that lift together are all listed, wherever they are.
  for finger in event.changed_touches {
    under = document.element_from_point(finger.client_x, finger.client_y)
    if finger.target != event.target or not control.contains(under) { continue }

    // The browser would click too, for a finger that's alone.
    if event.cancelable { event.prevent_default() }
    click(control)
  }
}

action click(control: Element) {
  overlap if running

  _ = await control.dispatch_event(
    browser.PointerEvent("click", pointer_type: "touch", bubbles: true, cancelable: true)
  )
}
