// Graph paper that takes strokes from a pointer or from the keys.
import ../rules/grid { Block, Square }
import ../rules/stroke { Stroke }
import ../state/desk
import ../state/presses { Press }
import ./frame { Frame, OnGrid }
import ./ground { Dimensions }
import ./paths

// `stroke` is the one that's under way, and `on.finish` gets it unless it's called off. The
// children are measured in squares, and `measured` is the block whose size is written beside it.
pub view Sketchpad(
  sheet: Block,
  frame: Frame,
  measured: Block,
  edit stroke: Stroke?,
  shows_size: Bool = true,
  children: view(),
  on.finish: Stroke,
  ...svg,
) {
  var aim = Square(sheet.x + sheet.width / 2, sheet.y + sheet.height / 2)

  // How the pointer that's drawing was put down.
  var held_by: PointerEvent? = none

  // While the pointer is down for the second half of a double press, and hasn't been dragged away.
  var first_half: Press? = none
  live cursor = sheet.nearest(@aim)

  fn move_to(square: Square) {
    @aim = square
    if edit @stroke is some(it) { it.extend(@cursor) }
  }

  fn call_off() { (@stroke, @held_by, @first_half) = (none, none, none) }

  // Undo or another tab can switch the squares in the middle of a drag, which began on the old
  // ones.
  task follow_grid {
    restart on desk.grid

    call_off()
  }

  fn finish() {
    finished = copy @stroke
    call_off()
    if finished is some(it) { on.finish(it) }
  }

  fn follow(event: PointerEvent) {
    if @stroke is not none and @held_by?.id != event.id { return }
    if @first_half is some(first) and @held_by is some(down) and first.is_slip(down, event) {
      return
    }

    @first_half = none
    move_to(frame.square_at(event))
  }

  // A second half goes where the first was aimed, so it's dropped if that wasn't at a paper.
  fn put_down(event: PointerEvent) {
    if event.button != 0 or @held_by is not none { return }
    first = presses.first_half_of(event)
    aimed_at = if first is some(press) { press.square } else { frame.square_at(event) }
    move_to(aimed_at else return)
    (@stroke, @held_by, @first_half) = (Stroke.tap(@cursor), event, first)
  }

  fn lift(event: PointerEvent) {
    if @held_by?.id != event.id { return }

    // The page would note it as a press that wasn't on a paper.
    event.stop_propagation()
    presses.note(@first_half else Press { event, square: @cursor, side: frame.square_side(event) })
    finish()
  }

  fn press(event: KeyEvent) {
    step = if event.shift { 10 } else { 1 }
    match event.key {
      "ArrowLeft" => move_to(@cursor.moved(-step, 0))
      "ArrowRight" => move_to(@cursor.moved(step, 0))
      "ArrowUp" => move_to(@cursor.moved(0, -step))
      "ArrowDown" => move_to(@cursor.moved(0, step))
      " " | "Enter" if event.repeat => {}
      " " | "Enter" if @stroke is none => @stroke = Stroke.tap(@cursor)
      " " | "Enter" => finish()
      "Escape" => call_off()
      else => return
    }

    event.prevent_default()
  }

  <svg
    class="sketchpad"
    viewBox="0 0 {frame.width} {frame.height}"
    role="application"
    tabindex="0"
    on.pointerdown={put_down(event)}
    on.pointermove={follow(event)}
    on.pointerup={lift(event)}
    on.pointercancel={call_off()}
    on.blur={call_off()}
    on.keydown={press(event)}
    ...
  >
    <OnGrid frame={frame}>
      <GraphPaper sheet={sheet} scale={frame.scale}/>
      children()
      if shows_size and @stroke is some(it) {
        <path class="stroke" d={paths.of_blocks([it.block()])}/>
      }
      <rect class="cursor" x={@cursor.x} y={@cursor.y} width="1" height="1"/>
    </OnGrid>
    <Dimensions frame={frame} block={measured}/>
    if shows_size and @stroke is some(it) { <SizeTag frame={frame} block={it.block()}/> }
  </svg>
  <small class="keys">"Arrows move, Space starts and ends a drag, and Escape cancels it."</small>
}

// It has a bold line for each meter, or for five feet. Where the squares are too small to see,
// those are its fine lines, and every tenth is bold.
view GraphPaper(sheet: Block, scale: F64) {
  step = if desk.grid == :half_meter { 2 } else { 5 }
  (fine, bold) = if scale > 6.0 { (1, step) } else { (step, 10 * step) }

  <path class="fine" d={paths.of_grid(sheet, fine)}/>
  <path class="bold" d={paths.of_grid(sheet, bold)}/>
}

view SizeTag(frame: Frame, block: Block) {
  middle = (frame.x(block.x) + frame.x(block.right())) / 2.0

  <text
    class="size-tag"
    x={middle.clamp(80.0, frame.width - 80.0)}
    y={(frame.y(block.y) + frame.y(block.bottom())) / 2.0}
  >
    "{desk.length(block.width)} × {desk.length(block.height)}"
  </text>
}
