// What's kept when the logbook is full, or when the browser saves nothing at all.
import json
import test_tabs
import ../helpers/acting { cut_corner, drag_by_keys, reshape }
import ../helpers/opening { open_gym_of_46, open_hall_of_51 }
import ../helpers/reading { as_sets, count, drawn_copies, headline }
import ../helpers/saves { fill_logbook, saved_book }
import ../helpers/visit { counts_after }
import ../rules/logbook { Entry, Logbook }
import ../rules/placement { Placement }

with test_tabs

test "undoing a slip of the pen brings a hall's packing back, though the logbook is full" {
  tab = open_hall_of_51()
  fill_logbook(tab)
  drag_by_keys(tab, ".sketch .sketchpad", (0, 1), (0, 1))
  expect count(tab) < 50
  tab.press("ctrl+z")
  expect count(tab) == 51
}

test "undoing a switch brings a hall's packing back, though the logbook is full" {
  tab = open_hall_of_51()
  fill_logbook(tab)
  tab.click("One-foot squares")
  expect count(tab) > 0
  tab.click("Undo")
  expect count(tab) == 51
}

test "the copies are drawn on the same squares after a turn, though the logbook is full" {
  tab = open_hall_of_51()
  before = as_sets(drawn_copies(tab))
  fill_logbook(tab)
  tab.click("Turn it")
  expect count(tab) == 51 and as_sets(drawn_copies(tab)) == before
}

test "turns push no earlier outline's packing out of the logbook" {
  tab = open_hall_of_51()

  // This leaves room for the hall's packing once more, but not twice.
  earlier = Entry { puzzle: "earlier", copies: List.filled(19_900, Placement(0, 0, :left)) }
  book = Logbook { entries: [earlier] + saved_book(tab).entries }
  tab.store(:unsent, "packings", json.encode(book))
  for _ in 0..3 { tab.click("Turn it") }
  expect count(tab) == 51 and saved_book(tab).entries.any(it => it.puzzle == "earlier")
}

test "a full logbook drops no place's packing, whichever place is being packed" {
  expect counts_after([
    (:fill_logbook, :hurry),
    (:try_harder(0), :wait_it_out),
    (:fill_logbook, :hurry),
    (:reshape(0, :wall_off, :east_end), :reload),
  ]) == [2, 6]
}

test "a full logbook drops what was left longest ago, and not what was packed longest ago" {
  expect counts_after([
    (:fill_logbook, :hurry),
    (:remove(0), :hurry),
    (:reshape(0, :cut, :pillar), :hurry),
    (:undo, :hurry),
    (:undo, :hurry),
  ]) == [2, 2]
}

test "the page still answers when nothing can be saved" {
  tab = test_tabs.open_blank_tab()
  tab.set_storage_full(true)
  tab.visit("/")
  expect headline(tab).starts_with("At least 4")
}

test "a hall keeps its copies when nothing can be saved" {
  tab = open_hall_of_51()
  tab.set_storage_full(true)
  for y in [-2, 20] { reshape(tab, :add, (0, y), (9, y)) }
  expect headline(tab) == "At least 51 bedrooms fit"
}

test "a smaller bedroom keeps its copies when nothing can be saved" {
  set_time_limit(120s)
  tab = open_gym_of_46()
  tab.set_storage_full(true)
  cut_corner(tab)
  expect count(tab) >= 46
}
