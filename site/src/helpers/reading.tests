// Reads back what the page says and draws.
import test_tabs { BrowserTab, css, wait }
import ../rules/grid { Block, Square }
import ../rules/pictures { by_rows, fits }
import ./saves { saved_floor }

// The text of what matches, once any search is over.
pub fn shown(tab: BrowserTab, selector: Str) -> Text {
  wait(1s)
  tab.texts(css(selector)).join(" | ")
}

pub fn headline(tab: BrowserTab) -> Text { shown(tab, ".answer h2") }

pub fn count(tab: BrowserTab) -> Int { numbers_in(headline(tab))[0] }

// The squares that are covered, left over and in all.
pub fn ledger(tab: BrowserTab) -> List<Int> { numbers_in(shown(tab, ".ledger b").replace(",", "")) }

// The squares that a path of blocks fills, in reading order.
pub fn drawn_squares(tab: BrowserTab, selector: Str) -> List<Square> {
  path = tab.attribute(css(selector), "d") else panic("that isn't a path")
  var squares = List<Square>(), understood = ""
  for block in numbers_in(path).chunks(5) {
    [x, y, width, height, _] = block else panic("a block has five numbers")
    understood.add("M{x} {y}h{width}v{height}h{-width}z")
    squares.append(Block(x, y, width, height).squares())
  }

  expect understood == path
  by_rows(squares)
}

pub fn sketched_squares(tab: BrowserTab) -> List<Square> { drawn_squares(tab, ".sketch .carpet") }

// One side of a square, as the two squares that it's between. The upper or the left one is first.
pub data Side { before: Square, after: Square }

// The sides that a path of straight walls runs along.
pub fn drawn_walls(tab: BrowserTab, selector: Str) -> Set<Side> {
  path = tab.attribute(css(selector), "d") else panic("that isn't a path")
  var sides = Set<Side>(), understood = ""
  for wall in numbers_in(path).chunks(4) {
    [x, y, right, down] = wall else panic("a wall has four numbers")
    expect min(right, down) == 0
    understood.add("M{x} {y}l{right} {down}")
    for at in x..x + right {
      sides.add(Side { before: Square(at, y - 1), after: Square(at, y) })
    }

    for at in y..y + down {
      sides.add(Side { before: Square(x - 1, at), after: Square(x, at) })
    }
  }

  expect understood == path
  sides
}

// The squares that one copy is drawn on. This follows SVG's own rule for a transform, and uses none
// of the page's geometry.
pub fn squares_of_copy(tab: BrowserTab, number: Int) -> List<Square> {
  shift = numbers_in(tab.attribute(css("#bedroom"), "transform") else "")
  style = tab.attribute(css(".copy:nth-of-type({number})"), "style") else ""
  transform = numbers_in(style.cut_text("translate").1 else "")
  angle = F64(transform[2]) * 3.14159265 / 180.0
  drawn_squares(tab, "#bedroom .carpet").map(square => {
    (x, y) = (F64(square.x + shift[0]) + 0.5, F64(square.y + shift[1]) + 0.5)
    right = (x * angle.cos() - y * angle.sin()).floor().to_int_clamped(-99, 99)
    down = (x * angle.sin() + y * angle.cos()).floor().to_int_clamped(-99, 99)
    Square(transform[0] + right, transform[1] + down)
  })
}

// The squares of each copy, from the picture. Reading that needs Chromium, which is slow.
pub fn drawn_copies(tab: BrowserTab) -> List<List<Square>> {
  List.filled_by(tab.count(css(".copy")), index => squares_of_copy(tab, index + 1))
}

// Checks that the copies fit the hall, and that the page's figures are theirs.
pub fn check_packing(tab: BrowserTab, copies: [List<Square>]) {
  (floor, covered) = (saved_floor(tab), copies.flat_map(squares => squares))
  expect copies.all(squares => fits(squares, floor)) and Set.of(covered).size == covered.size
  expect numbers_in(tab.texts(css(".answer h2, .ledger b, tbody b")).join(" "))
    == [copies.size, covered.size, floor.area() - covered.size, floor.area(), copies.size]
  expect tab.count(css(".copy")) == copies.size
}

pub fn numbers_in(text: Str) -> List<Int> {
  spaced = text.bytes.map(byte => if byte.is_digit() or byte == '-' { byte } else { ' ' })
  spaced.utf8_lossy().words().list().filter_map(word => word.to_int())
}

// For comparing copies whose squares may be listed in another order.
pub fn as_sets(copies: [List<Square>]) -> List<Set<Square>> {
  copies.map(squares => Set.of(squares))
}
