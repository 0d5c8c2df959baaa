// Tells a press that's meant for the shore from the second half of a double click on a control,
// which lands on the shore if that control has gone or the hand has slipped.

const stray_ms = 500.0
const stray_pixels = 20.0

// A place in the window, in pixels, and an event's time stamp.
pub data Press { x: F64, y: F64, ms: F64 }

// There may be several, since several children may be at the controls.
pub type ControlPresses { recent: List<Press> = [] }

pub fn ControlPresses.new() -> ControlPresses { ControlPresses {} }

pub fn ControlPresses.note(edit self, press: Press) {
  @recent.retain(earlier => press.ms - earlier.ms <= stray_ms)
  @recent.push(press)
}

pub fn ControlPresses.is_stray(self, press: Press) -> Bool {
  @recent.any(
    earlier => press.ms - earlier.ms <= stray_ms
      and (press.x - earlier.x).hypot(press.y - earlier.y) <= stray_pixels
  )
}
