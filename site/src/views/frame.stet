// Where the grid sits in a picture. Labels are drawn in the picture's own units, so that they stay
// the same size whether it shows a bedroom or a ball field.
import ../rules/grid { Block, Square }

pub data Frame { width: F64, height: F64, left: F64, top: F64, scale: F64 }

// Centers the block, as large as it can be with a margin for labels.
pub fn Frame.new(
  block: Block,
  width: F64 = 1000.0,
  height: F64 = 580.0,
  margin: F64 = 44.0,
) -> Frame {
  (across, down) = (F64(max(block.width, 1)), F64(max(block.height, 1)))
  scale = min((width - 2.0 * margin) / across, (height - 2.0 * margin) / down)
  left = (width - across * scale) / 2.0 - F64(block.x) * scale
  top = (height - down * scale) / 2.0 - F64(block.y) * scale
  Frame { width, height, left, top, scale }
}

pub fn Frame.x(self, squares: Int) -> F64 { @left + F64(squares) * @scale }
pub fn Frame.y(self, squares: Int) -> F64 { @top + F64(squares) * @scale }

// How many pixels each of the picture's own units takes. It may not fill its element.
fn Frame.zoom(self, event: PointerEvent) -> F64 {
  min(event.width / @width, event.height / @height)
}

// In pixels.
pub fn Frame.square_side(self, event: PointerEvent) -> F64 { @scale * @zoom(event) }

// The square under the pointer. The picture is centered in its element.
pub fn Frame.square_at(self, event: PointerEvent) -> Square {
  zoom = @zoom(event)
  x = (event.x - event.width / 2.0) / zoom + @width / 2.0
  y = (event.y - event.height / 2.0) / zoom + @height / 2.0
  Square(whole((x - @left) / @scale), whole((y - @top) / @scale))
}

fn whole(squares: F64) -> Int { squares.floor().to_int_clamped(-100_000, 100_000) }

// Its children are measured in squares. In their styles, --line is one of the picture's own units.
pub view OnGrid(frame: Frame, children: view()) {
  <g
    transform="translate({frame.left} {frame.top}) scale({frame.scale})"
    style.--line="{1.0 / frame.scale}px"
  >
    children()
  </g>
}
