// Tells the second half of a double click or tap from a new press. The first half may close a dialog
// or move the page, so the second can land on something that nobody aimed at.

// This is also how long Stet keeps a second click from another control.
const double_press_time = 500ms

// How many pixels the second half may land from the first.
table slip_allowed(is_finger: Bool) -> F64 {
  false => 8.0
  true  => 40.0
}

// How the latest press ended, for as long as a second half may follow it.
var latest: PointerEvent? = none

action note(event: PointerEvent) {
  restart if running

  @latest = event

  // A press may stall the page, and nobody can aim at what it did until that has been drawn.
  _ = await Window.next_frame()
  await sleep(double_press_time)
  @latest = none
}

// The page calls this as a press ends, unless a paper took it.
pub fn note_off_paper(event: PointerEvent) { note(event) }

pub fn is_aimed_at_paper(event: PointerEvent) -> Bool {
  first = @latest else return true
  slip = (event.client_x - first.client_x).hypot(event.client_y - first.client_y)
  slip > slip_allowed(first.touch or first.pen)
}

var began_in_dialog = false

// What was behind a dialog mustn't take the focus from a second half, or have its words selected.
pub fn keep_focus(mousedown: PointerEvent) {
  has_dialog = not Window.find("dialog", "open").is_empty()
  if mousedown.click_count < 2 {
    @began_in_dialog = has_dialog
  } else if @began_in_dialog and not has_dialog {
    mousedown.prevent_default()
  }
}
