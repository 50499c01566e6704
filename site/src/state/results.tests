import test_tabs { css, open_tab, wait }
import ../helpers/acting { reshape, sketch }
import ../helpers/opening { open_project, open_with, project_of }
import ../helpers/reading { headline, shown }
import ../helpers/saves { log_for_hall, logged_copies, saved_book, saved_text }
import ../rules/catalog { rectangle }
import ../rules/pictures { open_floor }

with test_tabs

const bed_sized = "#### ####"

pub fn puzzle_name(room: Room, plan: Plan) -> Text { Puzzle(room, plan).name }

test "a count is called the maximum when the area proves it" {
  tab = open_with(bed_sized, open_floor(9, 4))
  expect headline(tab) == "Exactly 4 bedrooms fit"
  expect shown(tab, ".answer p")
    == "Proved maximum The floor has 4 squares left, and a bedroom needs 8."
  expect not tab.is_visible("Try harder")
}

test "a count that can't be beaten is still only the best so far, if the area doesn't prove it" {
  tab = open_with("### ### ###", open_floor(5, 5))
  expect headline(tab) == "At least 1 bedroom fits"
  expect shown(tab, ".answer p")
    == "Best so far Nothing beat it in 4,061 tries, but the area alone doesn't rule out 2."
  tab.click("Try harder")
  tab.click("Try harder")
  expect shown(tab, ".news") == "No better this time."
  expect shown(tab, ".answer p")
    == "Best so far Nothing beat it in 44,671 tries, but the area alone doesn't rule out 2."
}

test "a floor that's too small is told apart from one that's too narrow" {
  expect headline(open_with(bed_sized, open_floor(7, 1))) == "Not even one bedroom fits"
  expect headline(open_with(bed_sized, open_floor(8, 1))) == "No bedroom has fit so far"
}

test "what trying harder gains is kept, through a reload and in another tab" {
  tab = open_with("### ### ###", open_floor(8, 8))
  log_for_hall(tab, [Placement(2, 2, :upright)])
  tab.reload()
  expect headline(tab) == "At least 1 bedroom fits"

  other = open_tab("/")
  wait(1s)
  tab.click("Try harder")
  other.click("Try harder")
  expect shown(tab, ".news") == "Squeezed in 3 more!"
  expect headline(other) == "At least 4 bedrooms fit"
  tab.reload()
  expect headline(tab) == "At least 4 bedrooms fit"
}

test "a gain outlasts another tab's save of the logbook as it was before" {
  tab = open_with("### ### ###", open_floor(8, 8))
  log_for_hall(tab, [Placement(2, 2, :upright)])
  tab.reload()
  before = saved_text(tab, "packings")
  tab.click("Try harder")
  expect headline(tab) == "At least 4 bedrooms fit"

  tab.store(:unsent, "packings", before)
  tab.reload()
  expect headline(tab) == "At least 4 bedrooms fit"
}

const in_corners = [(0, 0), (5, 0), (0, 5), (5, 5)].map(((x, y)) => Placement(x, y, :upright))

test "a better packing from another tab is taken up, and not written over" {
  tab = open_with("### ### ###", open_floor(8, 8))
  log_for_hall(tab, [])
  tab.reload()
  expect headline(tab) == "No bedroom has fit so far"

  log_for_hall(tab, in_corners, is_heard: true)
  tab.click("Try harder")
  expect headline(tab) == "At least 4 bedrooms fit"
  expect saved_book(tab).entries[0].copies == in_corners
}

test "a tab that missed a better packing doesn't write over it by reshaping a place" {
  var project = project_of("### ### ###", open_floor(8, 8))
  project.add("Closet", :custom, rectangle(4, 4))
  tab = open_project(project)
  log_for_hall(tab, [Placement(2, 2, :upright)])
  tab.reload()
  expect shown(tab, "tbody b") == "1 | 1"

  log_for_hall(tab, in_corners)
  tab.click("Show Closet")
  reshape(tab, :add, (0, 0), (7, 7))
  expect logged_copies(tab, project) == in_corners
  expect shown(tab, "tbody b") == "4 | 4"
}

test "a packing outlasts new furniture, and comes back with its outline" {
  tab = open_with("### ### ###", open_floor(5, 5))

  // No search would leave its copy in the middle of the floor.
  log_for_hall(tab, [Placement(1, 1, :upright)])
  tab.reload()
  sketch(tab, (1, 1), (5, 5))
  expect headline(tab) == "Exactly 1 bedroom fits"
  tab.click("Undo")
  tab.click("Cat")
  wait(1s)
  expect (tab.attribute(css(".copy"), "style") else "").contains("translate(1px, 1px)")
}

test "saved copies that overlap or stick out are neither drawn nor counted" {
  tab = open_with(bed_sized, open_floor(5, 2))
  log_for_hall(tab, [
    Placement(0, 0, :upright), Placement(1, 0, :upright), Placement(4, 0, :upright),
  ])
  tab.reload()
  expect headline(tab) == "Exactly 1 bedroom fits"
  expect tab.count(css(".copy")) == 1
}

test "the page still answers when nothing can be saved" {
  tab = test_tabs.open_blank_tab()
  tab.set_storage_full(true)
  tab.visit("/")
  expect headline(tab).starts_with("At least 4")
}
