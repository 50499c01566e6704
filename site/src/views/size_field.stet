// A field for a size as people write it, which says what it will be drawn as if that's different.
import ../rules/length { Length }
import ../state/desk

// Returns none unless the text is a size of 1 to `most` squares.
pub fn squares_in(typed: Str, most: Int) -> Int? {
  (try Length.read(typed, desk.units)).squares(desk.grid, most)
}

fn rounding_note(typed: Str, most: Int) -> Text? {
  length = try Length.read(typed, desk.units)
  squares = try length.squares(desk.grid, most)
  if length.is_whole_squares(desk.grid) { none } else { "Drawn as {desk.length(squares)}" }
}

// It has a whole keyboard, since a phone's number pad has no units.
pub view SizeField(name: Str, edit typed: Text, most: Int) {
  note_id: HtmlName = "note-{name.lower_ascii()}"

  <div class="size-field">
    <label>
      "{name} ({desk.units.symbol})"
      <input autocomplete="off" spellcheck="false" aria-describedby={note_id} value={edit @typed}/>
    </label>
    <small id={note_id} aria-live="polite">{rounding_note(@typed, most) else ""}</small>
  </div>
}

pub view Refusal(limits: Str) {
  <p class="danger" role="alert">
    "{limits} Write a size like 3.5 m, 350 cm, 12 ft, 144 in, 11' 6\" or just 6."
  </p>
}
