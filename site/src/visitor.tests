// What the page tests do and read again and again.
import json
import test_tabs { BrowserTab, css, open_blank_tab, role, wait }
import ./rules/bedroom { Bedroom }
import ./rules/building { Work }
import ./rules/floor { Floor }
import ./rules/grid { Block, Square }
import ./rules/pictures { floor_of }
import ./rules/plan { Plan }
import ./rules/project { Project }

// A bare bedroom, one square in from the paper's corner, and a place called Hall.
pub fn project_of(bedroom: Str, hall: Floor) -> Project {
  squares = floor_of(bedroom).spaces.keys().map(square => square.moved(1, 1))
  var project = Project { bedroom: Bedroom { squares } }
  project.add("Hall", :studio, Plan(hall))
  project
}

pub fn open_project(project: Project) -> BrowserTab {
  tab = open_blank_tab()
  tab.store(:local, "project", json.encode(project))
  tab.visit("/")
  wait(1s)
  tab
}

pub fn open_with(bedroom: Str, hall: Floor) -> BrowserTab {
  open_project(project_of(bedroom, hall))
}

// A test can't write to `:unsent` before the page has loaded. So it starts from where earlier
// builds saved, which is what the page reads until it has saved something itself.
pub fn saved_text(tab: BrowserTab, key: Str) -> Text {
  tab.stored(:unsent, key) else tab.stored(:local, key) else ""
}

// A tab that starts from the same saves, and is then too busy to hear of any others.
pub fn open_out_of_earshot(tab: BrowserTab) -> BrowserTab {
  busy = open_blank_tab(browser: "busy")
  for key in ["packings", "project"] { busy.store(:local, key, saved_text(tab, key)) }
  busy.visit("/")
  wait(1s)
  busy
}

// A tab that's slow to wake may hear of the project before it has read the packings. It then
// hears of those, which takes a change to their text.
pub fn pass_on_saves(from: BrowserTab, to: BrowserTab, is_project_first: Bool) {
  packings = saved_text(from, "packings")
  to.store(:unsent, "packings", packings, is_heard: not is_project_first)
  to.store(:unsent, "project", saved_text(from, "project"))
  if is_project_first and saved_text(to, "packings") == packings {
    to.store(:unsent, "packings", "{packings} ")
  }
}

pub fn saved_project(tab: BrowserTab) -> Project {
  json.decode<Project>(saved_text(tab, "project"))
}

// The text of what matches, once any search is over.
pub fn shown(tab: BrowserTab, selector: Str) -> Text {
  wait(1s)
  tab.texts(css(selector)).join(" | ")
}

pub fn headline(tab: BrowserTab) -> Text { shown(tab, ".answer h2") }

pub fn add_by_size(tab: BrowserTab, length: Str, width: Str, unit: Str = "m") {
  if not tab.is_visible(role(:dialog)) { tab.click("Add a place") }
  tab.type("Length ({unit})", length)
  tab.type("Width ({unit})", width)
  tab.click("Add")
}

pub fn type_size(tab: BrowserTab, length: Str, width: Str, unit: Str = "m") {
  if not tab.is_visible(role(:dialog)) { tab.click("Type its size") }
  tab.type("Length ({unit})", length)
  tab.type("Width ({unit})", width)
  tab.click("Draw it")
}

// Points at the middle of one of the paper's half-meter squares.
pub fn point_at_square(tab: BrowserTab, x: Int, y: Int) {
  tab.point_at("Bedroom sketch", F64(45 + 30 * x), F64(45 + 30 * y))
}

pub fn sketch(tab: BrowserTab, from: (Int, Int), to: (Int, Int)) {
  point_at_square(tab, from.0, from.1)
  tab.pointer_down()
  point_at_square(tab, to.0, to.1)
  tab.pointer_up()
}

// Makes one change to the chosen place, by the keys, and lets no time pass.
pub fn reshape(tab: BrowserTab, work: Work, from: (Int, Int), to: (Int, Int)) {
  tab.click("Reshape")
  tab.click(work.label)
  drag_by_keys(tab, ".reshape .sketchpad", from, to)
  tab.click("Pack")
}

// Makes one change to the bedroom in the same way.
pub fn resketch(tab: BrowserTab, tool: Str, from: (Int, Int), to: (Int, Int)) {
  tab.click(tool)
  drag_by_keys(tab, ".sketch .sketchpad", from, to)
}

pub fn drag_by_keys(tab: BrowserTab, pad: Str, from: (Int, Int), to: (Int, Int)) {
  tab.focus(css(pad))
  for (x, y) in [from, to] {
    move_cursor(tab, pad, "x", x, "left", "right")
    move_cursor(tab, pad, "y", y, "up", "down")
    tab.press("space")
  }
}

fn move_cursor(tab: BrowserTab, pad: Str, axis: Str, to: Int, back: Str, forward: Str) {
  distance = to - numbers_in(tab.attribute(css("{pad} .cursor"), axis) else "")[0]
  arrow = if distance < 0 { back } else { forward }
  for _ in 0..distance.abs() / 10 { tab.press("shift+{arrow}") }
  for _ in 0..distance.abs() % 10 { tab.press(arrow) }
}

// The squares that a path of blocks fills, in reading order.
pub fn drawn_squares(tab: BrowserTab, selector: Str) -> List<Square> {
  path = tab.attribute(css(selector), "d") else panic("that isn't a path")
  var squares = List<Square>(), understood = ""
  for block in numbers_in(path).chunks(5) {
    [x, y, width, height, _] = block else panic("a block has five numbers")
    understood.add("M{x} {y}h{width}v{height}h{-width}z")
    squares.append(Block(x, y, width, height).squares())
  }

  expect understood == path
  squares.sorted_by(square => (square.y, square.x))
}

// One side of a square, as the two squares that it's between. The upper or the left one is first.
pub data Side { before: Square, after: Square }

// The sides that a path of straight walls runs along.
pub fn drawn_walls(tab: BrowserTab, selector: Str) -> Set<Side> {
  path = tab.attribute(css(selector), "d") else panic("that isn't a path")
  var sides = Set<Side>(), understood = ""
  for wall in numbers_in(path).chunks(4) {
    [x, y, right, down] = wall else panic("a wall has four numbers")
    expect min(right, down) == 0
    understood.add("M{x} {y}l{right} {down}")
    for at in x..x + right {
      sides.add(Side { before: Square(at, y - 1), after: Square(at, y) })
    }

    for at in y..y + down {
      sides.add(Side { before: Square(x - 1, at), after: Square(x, at) })
    }
  }

  expect understood == path
  sides
}

// The squares that one copy is drawn on. This follows SVG's own rule for a transform, and uses none
// of the page's geometry.
pub fn squares_of_copy(tab: BrowserTab, number: Int) -> List<Square> {
  shift = numbers_in(tab.attribute(css("#bedroom"), "transform") else "")
  style = tab.attribute(css(".copy:nth-of-type({number})"), "style") else ""
  transform = numbers_in(style.cut_text("translate").1 else "")
  angle = F64(transform[2]) * 3.14159265 / 180.0
  drawn_squares(tab, "#bedroom .carpet").map(square => {
    (x, y) = (F64(square.x + shift[0]) + 0.5, F64(square.y + shift[1]) + 0.5)
    right = (x * angle.cos() - y * angle.sin()).floor().to_int_clamped(-99, 99)
    down = (x * angle.sin() + y * angle.cos()).floor().to_int_clamped(-99, 99)
    Square(transform[0] + right, transform[1] + down)
  })
}

pub fn numbers_in(text: Str) -> List<Int> {
  spaced = text.bytes.map(byte => if byte.is_digit() or byte == '-' { byte } else { ' ' })
  spaced.utf8_lossy().words().list().filter_map(word => word.to_int())
}
