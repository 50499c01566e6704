import test_tabs { BrowserTab, css, open_tab }
import ../helpers/acting { drag_by_keys, leave_paper, point_at_square, resketch, sketch }
import ../helpers/opening { open_with }
import ../helpers/reading { count, headline, ledger, shown, sketched_squares }
import ../rules/grid { Block }
import ../rules/pictures { open_floor }

with test_tabs

fn open_small() -> BrowserTab { open_with("#### ####", open_floor(12, 4)) }

fn area(tab: BrowserTab) -> Text { shown(tab, ".size b") }

test "a new sketch is measured as it's drawn, and then packed" {
  tab = open_small()
  tab.click("Clear")
  expect headline(tab) == "Sketch your bedroom first"
  expect tab.count(css(".copy")) == 0

  point_at_square(tab, 8, 7)
  tab.pointer_down()
  point_at_square(tab, 6, 4)
  expect shown(tab, ".size-tag") == "1.5 m × 2 m"
  tab.pointer_up()
  expect shown(tab, ".size") == "3 m² 12 squares, 0.5 m a side"
  expect shown(tab, ".sketch .dimension") == "1.5 m | 2 m"
  expect tab.attribute(css(".sketch .carpet"), "d") == "M6 4h3v4h-3z"
  expect headline(tab) == "Exactly 4 bedrooms fit"
}

test "a bedroom that's cut in two isn't packed, until that's undone" {
  tab = open_with("###### ######", open_floor(12, 4))
  tab.click("Cut away")
  sketch(tab, (3, 0), (3, 5))
  expect headline(tab) == "Your bedroom is in pieces"
  tab.press("ctrl+z")
  expect headline(tab) == "Exactly 4 bedrooms fit"
  tab.click("Redo")
  expect area(tab) == "2.5 m²"
}

test "a drag that leaves the paper stops at its edge" {
  tab = open_small()
  sketch(tab, (1, 1), (16, 2))
  expect area(tab) == "6.5 m²"
}

test "a drag that's called off, or changes nothing, leaves nothing to undo" {
  tab = open_small()
  point_at_square(tab, 1, 1)
  tab.pointer_down()
  point_at_square(tab, 4, 4)
  expect area(tab) == "4 m²"
  tab.press("escape")
  tab.pointer_up()
  sketch(tab, (1, 1), (2, 2))
  expect area(tab) == "2 m²" and tab.is_disabled("Undo")
}

test "a second finger is ignored, and an interrupted touch draws nothing" {
  tab = open_small()
  tab.finger_down("Bedroom sketch", 75.0, 75.0)
  tab.finger_move("Bedroom sketch", 165.0, 135.0)
  tab.finger_down("Bedroom sketch", 300.0, 300.0, finger: 2)
  tab.finger_move("Bedroom sketch", 350.0, 350.0, finger: 2)
  tab.finger_up(finger: 2)
  expect area(tab) == "3 m²"
  tab.cancel_touch()
  expect area(tab) == "2 m²"
}

test "the keys can sketch too" {
  tab = open_small()
  tab.click("Clear")
  for key in ["space", "left", "left", "up", "up", "up", "enter"] {
    tab.press_in("Bedroom sketch", key)
  }

  expect tab.attribute(css(".sketch .carpet"), "d") == "M5 3h3v4h-3z"
}

test "one tab's Undo can't erase another tab's sketching" {
  tab = open_small()
  sketch(tab, (1, 3), (4, 3))
  other = open_tab("/")
  sketch(other, (1, 4), (4, 4))
  expect area(tab) == "4 m²" and tab.is_disabled("Undo")
}

fn bed_in(tab: BrowserTab, picture: Str) -> Text? {
  tab.attribute(css("{picture} [data-item=bed]"), "transform")
}

test "furniture is added, moved and turned, and the copies follow" {
  tab = open_with("##### ##### ##### #####", open_floor(12, 4))
  tab.click("Bed")
  expect bed_in(tab, ".sketchpad") == "translate(1 1) rotate(0)"
  sketch(tab, (2, 2), (9, 2))
  expect bed_in(tab, ".sketchpad") == "translate(4 1) rotate(0)"
  sketch(tab, (4, 2), (4, 2))
  expect bed_in(tab, ".sketchpad") == "translate(6 1) rotate(90)"
  expect bed_in(tab, "#bedroom") == "translate(6 1) rotate(90)"
  expect area(tab) == "5 m²"
}

test "furniture that doesn't fit waits until it does" {
  tab = open_small()
  tab.click("Bed")
  tab.click("Desk")
  expect shown(tab, ".waiting") == "Waiting for floor: Desk"
  tab.click("Bed")
  expect shown(tab, ".waiting") == ""
  expect tab.attribute(css(".sketchpad [data-item]"), "data-item") == "desk"
}

test "with Shift, an arrow moves ten squares, or as far as the paper's edge" {
  tab = open_small()
  tab.click("Clear")
  for key in ["space", "shift+right", "shift+up", "enter"] { tab.press_in("Bedroom sketch", key) }
  expect sketched_squares(tab) == Block(7, 0, 7, 7).squares()
}

test "a sketch that's a square short is too small, and one that's made up by a stray is in pieces" {
  tab = open_small()
  for step in ["One-foot squares", "Clear"] { tab.click(step) }
  drag_by_keys(tab, ".sketch .sketchpad", (1, 1), (7, 3))
  expect headline(tab) == "Sketch your bedroom first"
  drag_by_keys(tab, ".sketch .sketchpad", (20, 10), (20, 10))
  expect headline(tab) == "Your bedroom is in pieces"

  for (tool, square) in [("Cut away", (20, 10)), ("Add floor", (8, 1))] {
    leave_paper(tab)
    resketch(tab, tool, square, square)
  }

  expect area(tab) == "22 ft²" and ledger(tab)[0] == 22 * count(tab) and count(tab) > 0
}
