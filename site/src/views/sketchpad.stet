// Graph paper that takes strokes from a pointer or from the keys.
import ../rules/grid { Block, Square }
import ../rules/stroke { Stroke }
import ../state/desk
import ../state/presses { Press, Spot }
import ./frame { Frame, OnGrid }
import ./ground { Dimensions }
import ./paths

// A stroke that's under way. It has no grip if the keys are making it.
pub type Drag { pub readonly stroke: Stroke, grip: Grip? = none }

// How the pointer was put down. The second half of a double press has the first, until it's dragged
// away from there.
data Grip { pointerdown: PointerEvent, first_half: Press? }

fn Grip.has_only_slipped(self, event: PointerEvent) -> Bool {
  @first_half?.is_slip(@pointerdown, event) else false
}

// `on.finish` gets the drag's stroke unless it's called off. The children are measured in squares,
// and `measured` is the block whose size is written beside it.
pub view Sketchpad(
  sheet: Block,
  frame: Frame,
  measured: Block,
  edit drag: Drag?,
  shows_size: Bool = true,
  children: view(),
  on.finish: Stroke,
  ...svg,
) {
  var aim = Square(sheet.x + sheet.width / 2, sheet.y + sheet.height / 2)
  live cursor = sheet.nearest(@aim)

  fn move_to(square: Square) {
    @aim = square
    if edit @drag is some(it) { it.stroke.extend(@cursor) }
  }

  fn call_off() { @drag = none }

  // Undo or another tab can switch the squares in the middle of a drag, which began on the old
  // ones.
  task follow_grid {
    restart on desk.grid

    call_off()
  }

  fn finish() {
    if @drag.take() is some(it) { on.finish(it.stroke) }
  }

  // A second half goes where the first was aimed, so it's dropped if that wasn't at a paper.
  fn put_down(event: PointerEvent) {
    if event.button != 0 or @drag?.grip is not none { return }
    first_half = presses.first_half_of(event)
    aimed_at = if first_half is some(press) { press.spot?.square } else { frame.square_at(event) }
    move_to(aimed_at else return)
    @drag = Drag { stroke: Stroke.tap(@cursor), grip: Grip { pointerdown: event, first_half } }
  }

  // The cursor follows any pointer while there's no drag, and then just the one that's making it.
  fn follow_pointer(event: PointerEvent) {
    if edit @drag is some(it) {
      edit grip = it.grip else return
      if grip.pointerdown.id != event.id or grip.has_only_slipped(event) { return }
      grip.first_half = none
    }

    move_to(frame.square_at(event))
  }

  // A second half counts as its first again, so a third press goes to that square too.
  fn lift(event: PointerEvent) {
    grip = copy @drag?.grip else return
    if grip.pointerdown.id != event.id { return }
    spot = Spot { square: @cursor, side: frame.square_side(event) }
    presses.end_on_paper(grip.first_half else Press { event, spot })
    finish()
  }

  fn follow_key(event: KeyEvent) {
    step = if event.shift { 10 } else { 1 }
    match event.key {
      "ArrowLeft" => move_to(@cursor.moved(-step, 0))
      "ArrowRight" => move_to(@cursor.moved(step, 0))
      "ArrowUp" => move_to(@cursor.moved(0, -step))
      "ArrowDown" => move_to(@cursor.moved(0, step))
      " " | "Enter" if event.repeat => {}
      " " | "Enter" if @drag is none => @drag = Drag { stroke: Stroke.tap(@cursor) }
      " " | "Enter" => finish()
      "Escape" => call_off()
      else => return
    }

    event.prevent_default()
  }

  <svg
    class="sketchpad"
    viewBox="0 0 {frame.width} {frame.height}"
    role="application"
    tabindex="0"
    on.pointerdown={put_down(event)}
    on.pointermove={follow_pointer(event)}
    on.pointerup={lift(event)}
    on.pointercancel={call_off()}
    on.blur={call_off()}
    on.keydown={follow_key(event)}
    ...
  >
    <OnGrid frame={frame}>
      <GraphPaper sheet={sheet} scale={frame.scale}/>
      children()
      if shows_size and @drag?.stroke is some(it) {
        <path class="stroke" d={paths.of_blocks([it.block()])}/>
      }
      <rect class="cursor" x={@cursor.x} y={@cursor.y} width="1" height="1"/>
    </OnGrid>
    <Dimensions frame={frame} block={measured}/>
    if shows_size and @drag?.stroke is some(it) { <SizeTag frame={frame} block={it.block()}/> }
  </svg>
  <small class="keys">"Arrows move, Space starts and ends a drag, and Escape cancels it."</small>
}

// It has a bold line for each meter, or for five feet. Where the squares are too small to see,
// those are its fine lines, and every tenth is bold.
view GraphPaper(sheet: Block, scale: F64) {
  step = if desk.grid == :half_meter { 2 } else { 5 }
  (fine, bold) = if scale > 6.0 { (1, step) } else { (step, 10 * step) }

  <path class="fine" d={paths.of_grid(sheet, fine)}/>
  <path class="bold" d={paths.of_grid(sheet, bold)}/>
}

view SizeTag(frame: Frame, block: Block) {
  middle = (frame.x(block.x) + frame.x(block.right())) / 2.0

  <text
    class="size-tag"
    x={middle.clamp(80.0, frame.width - 80.0)}
    y={(frame.y(block.y) + frame.y(block.bottom())) / 2.0}
  >
    "{desk.length(block.width)} × {desk.length(block.height)}"
  </text>
}
