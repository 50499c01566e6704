// Tells the second half of a double click or tap from a new press. The first half may close a
// dialog, or move the page or a paper, so the second can land on something that nobody aimed at.
//
// The page notes each press as it ends. A paper then asks whether a new one is a second half, and
// if so sends it to the first one's square, or drops it if the first wasn't on a paper.
import ../rules/grid { Square }

// This is also how long Stet keeps a second click from another control.
const double_press_time = 500ms

// A square of a paper, and how many pixels wide it was drawn.
pub data Spot { square: Square, side: F64 }

// How a press ended, and where, if that was on a paper.
pub data Press { event: PointerEvent, spot: Spot? = none }

// How many pixels the second half may land from the first. On a paper, one that's any further off
// is aimed at a square of its own. A mouse can pick out the smallest squares, but a finger can't.
fn Press.slip_allowed(self) -> F64 {
  is_finger = @event.touch or @event.pen
  match @spot {
    some(spot) => if is_finger { 10.0 } else { min(5.0, 0.75 * spot.side) }
    none => if is_finger { 40.0 } else { 8.0 }
  }
}

// Whether a second half of this press would only have slipped, in going from one to the other.
pub fn Press.is_slip(self, from: PointerEvent, to: PointerEvent) -> Bool {
  (to.client_x - from.client_x).hypot(to.client_y - from.client_y) <= @slip_allowed()
}

// The latest press, for as long as a second half may follow it.
var latest: Press? = none

// A paper hears a press end just before the page does, and leaves it here.
var from_paper: Press? = none

pub fn end_on_paper(take press: Press) { @from_paper = press }

pub action note(pointerup: PointerEvent) {
  restart if running

  @latest = @from_paper.take() else Press { event: pointerup }

  // A press may stall the page, and nobody can aim at what it did until that has been drawn.
  _ = await Window.next_frame()
  await sleep(double_press_time)
  @latest = none
}

// Returns none if this begins a new press.
pub fn first_half_of(pointerdown: PointerEvent) -> Press? {
  first = try @latest
  if first.is_slip(first.event, pointerdown) { first } else { none }
}

// For a click or a mousedown, the browser does the counting itself.
pub fn is_second_click(event: PointerEvent) -> Bool { event.click_count >= 2 }

var began_in_dialog = false

// What was behind a dialog mustn't take the focus from a second half, or have its words selected.
pub fn keep_focus(mousedown: PointerEvent) {
  has_dialog = not Window.find("dialog", "open").is_empty()
  if not is_second_click(mousedown) {
    @began_in_dialog = has_dialog
  } else if @began_in_dialog and not has_dialog {
    mousedown.prevent_default()
  }
}
