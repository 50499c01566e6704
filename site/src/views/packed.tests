import test_tabs { BrowserTab, css, wait }
import ../rules/grid { Square }
import ../rules/pictures { floor_of, open_floor }
import ../visitor { drawn_squares, headline, numbers_in, open_with }

with test_tabs

// The squares that one copy is drawn on. This follows SVG's own rule for a transform, and uses none
// of the page's geometry.
fn squares_of_copy(tab: BrowserTab, number: Int) -> List<Square> {
  shift = numbers_in(tab.attribute(css("#bedroom"), "transform") else "")
  style = tab.attribute(css(".copy:nth-of-type({number})"), "style") else ""
  transform = numbers_in(style.cut_text("translate").1 else "")
  angle = F64(transform[2]) * 3.14159265 / 180.0
  drawn_squares(tab, "#bedroom .carpet").map(square => {
    (x, y) = (F64(square.x + shift[0]) + 0.5, F64(square.y + shift[1]) + 0.5)
    right = (x * angle.cos() - y * angle.sin()).floor().to_int_clamped(-99, 99)
    down = (x * angle.sin() + y * angle.cos()).floor().to_int_clamped(-99, 99)
    Square(transform[0] + right, transform[1] + down)
  })
}

test "the drawn copies and the hatching cover the floor once, and no copy crosses a wall" {
  // The room fits each space in just one way, and each needs a different turn.
  floor = floor_of("aaaabbb...cd.. aaaeebb.cccdd. aeeeebbccccdd. ......b....ddd")
  tab = open_with("#### ###. #...", floor)
  count = tab.count(css(".copy"))
  expect headline(tab) == "Exactly {count} bedrooms fit" and count == 4

  var drawn = drawn_squares(tab, ".leftover")
  for number in 1..=count {
    squares = squares_of_copy(tab, number)
    expect Set.of(squares.map(square => floor.spaces[square])).size == 1
    drawn.append(squares)
  }

  expect drawn.sorted_by(square => (square.y, square.x)) == floor.spaces.keys()
}

test "with reduced motion, nothing pours" {
  tab = open_with("### ### ###", open_floor(7, 4))
  tab.set_reduced_motion(true)
  tab.click("Melt")
  wait(100ms)
  expect (tab.count(css(".pouring")), tab.count(css(".caption"))) == (0, 2)
}
