// Tells the second half of a double click or tap from a new press. The first half may close a
// dialog, or move the page or a paper, so the second can land on something that nobody aimed at.
import ../rules/grid { Square }

// This is also how long Stet keeps a second click from another control.
const double_press_time = 500ms

// How a press ended. If it was on a paper, `side` is how many pixels wide its square was.
pub data Press { event: PointerEvent, square: Square? = none, side: F64 = 0.0 }

// How many pixels the second half may land from the first. On a paper, one that's any further off
// is aimed at a square of its own. A mouse can pick out the smallest squares, but a finger can't.
fn Press.slip_allowed(self) -> F64 {
  is_finger = @event.touch or @event.pen
  match @square {
    some(_) => if is_finger { 10.0 } else { min(5.0, 0.75 * @side) }
    none => if is_finger { 40.0 } else { 8.0 }
  }
}

// Whether a second half of this press would only have slipped, in going from one to the other.
pub fn Press.is_slip(self, from: PointerEvent, to: PointerEvent) -> Bool {
  (to.client_x - from.client_x).hypot(to.client_y - from.client_y) <= @slip_allowed()
}

// The latest press, for as long as a second half may follow it.
var latest: Press? = none

pub action note(press: Press) {
  restart if running

  @latest = press

  // A press may stall the page, and nobody can aim at what it did until that has been drawn.
  _ = await Window.next_frame()
  await sleep(double_press_time)
  @latest = none
}

// Returns none if this begins a new press.
pub fn first_half_of(pointerdown: PointerEvent) -> Press? {
  first = try @latest
  if first.is_slip(first.event, pointerdown) { first } else { none }
}

var began_in_dialog = false

// What was behind a dialog mustn't take the focus from a second half, or have its words selected.
pub fn keep_focus(mousedown: PointerEvent) {
  has_dialog = not Window.find("dialog", "open").is_empty()
  if mousedown.click_count < 2 {
    @began_in_dialog = has_dialog
  } else if @began_in_dialog and not has_dialog {
    mousedown.prevent_default()
  }
}
