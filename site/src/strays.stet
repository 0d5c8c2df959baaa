// Tells a press that's meant for the shore from the second half of a double click on a control,
// which lands on the shore if that control has gone or the hand has slipped.

const stray_ms = 500.0
const stray_pixels = 20.0

// Where a pointer went down or came up, in the window's pixels, and that event's time stamp.
pub data Contact { x: F64, y: F64, ms: F64 }

// There may be several, since several children may be at the controls.
pub type ControlContacts { recent: List<Contact> = [] }

pub fn ControlContacts.new() -> ControlContacts { ControlContacts {} }

pub fn ControlContacts.note(edit self, contact: Contact) {
  @recent.retain(earlier => contact.ms - earlier.ms <= stray_ms)
  @recent.push(contact)
}

pub fn ControlContacts.is_stray(self, contact: Contact) -> Bool {
  @recent.any(
    earlier => contact.ms - earlier.ms <= stray_ms
      and (contact.x - earlier.x).hypot(contact.y - earlier.y) <= stray_pixels
  )
}
