// What the page tests do again and again.
import test_tabs { BrowserTab, css, role, wait }
import ../rules/building { Work }
import ./reading { count, headline, numbers_in }

// The example isn't saved until something in it changes. Sending the cat out changes no outline.
pub fn save_example(tab: BrowserTab) { tab.click("Cat") }

pub fn try_harder(tab: BrowserTab) -> Int {
  wait(1s)
  tab.click("Try harder")
  count(tab)
}

// Adds a place from the catalog, and skips its guess.
pub fn add_from_catalog(tab: BrowserTab, name: Str) {
  for step in ["Add a place", "Add {name}", "Just show me"] { tab.click(step) }
}

pub fn add_by_size(tab: BrowserTab, length: Str, width: Str, unit: Str = "m") {
  if not tab.is_visible(role(:dialog)) { tab.click("Add a place") }
  tab.type("Length ({unit})", length)
  tab.type("Width ({unit})", width)
  tab.click("Add")
}

pub fn type_size(tab: BrowserTab, length: Str, width: Str, unit: Str = "m") {
  if not tab.is_visible(role(:dialog)) { tab.click("Type its size") }
  tab.type("Length ({unit})", length)
  tab.type("Width ({unit})", width)
  tab.click("Draw it")
}

// Points at the middle of one of the paper's half-meter squares.
pub fn point_at_square(tab: BrowserTab, x: Int, y: Int) {
  tab.point_at("Bedroom sketch", F64(45 + 30 * x), F64(45 + 30 * y))
}

pub fn sketch(tab: BrowserTab, from: (Int, Int), to: (Int, Int)) {
  point_at_square(tab, from.0, from.1)
  tab.pointer_down()
  point_at_square(tab, to.0, to.1)
  tab.pointer_up()
}

// Makes one change to the chosen place, by the keys, and lets no time pass.
pub fn reshape(tab: BrowserTab, work: Work, from: (Int, Int), to: (Int, Int)) {
  tab.click("Reshape")
  tab.click(work.label)
  drag_by_keys(tab, ".reshape .sketchpad", from, to)
  tab.click("Pack")
}

// Makes one change to the bedroom in the same way.
pub fn resketch(tab: BrowserTab, tool: Str, from: (Int, Int), to: (Int, Int)) {
  tab.click(tool)
  drag_by_keys(tab, ".sketch .sketchpad", from, to)
}

pub fn drag_by_keys(tab: BrowserTab, pad: Str, from: (Int, Int), to: (Int, Int)) {
  tab.focus(css(pad))
  for (x, y) in [from, to] {
    move_cursor(tab, pad, "x", x, "left", "right")
    move_cursor(tab, pad, "y", y, "up", "down")
    tab.press("space")
  }
}

fn move_cursor(tab: BrowserTab, pad: Str, axis: Str, to: Int, back: Str, forward: Str) {
  distance = to - numbers_in(tab.attribute(css("{pad} .cursor"), axis) else "")[0]
  arrow = if distance < 0 { back } else { forward }
  for _ in 0..distance.abs() / 10 { tab.press("shift+{arrow}") }
  for _ in 0..distance.abs() % 10 { tab.press(arrow) }
}

// A click that took the focus from a paper would move the test to Chromium, which is slow. So this
// takes it first, to a button that's always there.
pub fn leave_paper(tab: BrowserTab) { tab.focus("Add floor") }

// The top square along the example's far right wall.
pub fn cut_corner(tab: BrowserTab) { resketch(tab, "Cut away", (10, 4), (10, 4)) }

pub fn add_stray(tab: BrowserTab) {
  resketch(tab, "Add floor", (0, 0), (0, 0))
  expect headline(tab) == "Your bedroom is in pieces"
}

pub fn cut_stray(tab: BrowserTab) { resketch(tab, "Cut away", (0, 0), (0, 0)) }
