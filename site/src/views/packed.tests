import test_tabs { css, wait }
import ../helpers/opening { open_with }
import ../helpers/reading { drawn_squares, headline, squares_of_copy }
import ../rules/pictures { by_rows, floor_of, open_floor }

with test_tabs

test "the drawn copies and the hatching cover the floor once, and no copy crosses a wall" {
  // The room fits each space in just one way, and each needs a different turn.
  floor = floor_of("aaaabbb...cd.. aaaeebb.cccdd. aeeeebbccccdd. ......b....ddd")
  tab = open_with("#### ###. #...", floor)
  count = tab.count(css(".copy"))
  expect headline(tab) == "Exactly {count} bedrooms fit" and count == 4

  var drawn = drawn_squares(tab, ".leftover")
  for number in 1..=count {
    squares = squares_of_copy(tab, number)
    expect Set.of(squares.map(square => floor.spaces[square])).size == 1
    drawn.append(squares)
  }

  expect by_rows(drawn) == floor.spaces.keys()
}

test "with reduced motion, nothing pours" {
  tab = open_with("### ### ###", open_floor(7, 4))
  tab.set_reduced_motion(true)
  tab.click("Melt")
  wait(100ms)
  expect (tab.count(css(".pouring")), tab.count(css(".caption"))) == (0, 2)
}
