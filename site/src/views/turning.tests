// Turning the bedroom on its paper.
import test_tabs { BrowserTab, css, open_tab, role }
import ../helpers/acting { add_by_size, leave_paper, resketch, type_size }
import ../helpers/opening { open_project, open_with }
import ../helpers/reading { headline, shown, sketched_squares }
import ../helpers/saves { saved_project }
import ../rules/bedroom { Bedroom }
import ../rules/catalog { rectangle }
import ../rules/grid { Block, Square }
import ../rules/pictures { open_floor }
import ../rules/project { Project }

with test_tabs

// The example bedroom, with a hall in place of the places that take a while to pack.
fn open_example_with_hall() -> BrowserTab {
  var project = Project { bedroom: Bedroom.example() }
  project.add("Hall", :custom, rectangle(7, 7))
  open_project(project)
}

fn drawn_at(tab: BrowserTab, item: Str) -> Text? {
  tab.attribute(css(".sketchpad [data-item={item}]"), "transform")
}

fn refusal(tab: BrowserTab) -> Text { shown(tab, ".sketch [role=alert]") }

test "the example turns with its furniture, is saved, and is back after three more turns" {
  set_time_limit(120s)
  tab = open_tab("/")
  tab.click("Turn it")
  for _ in 0..2 {
    expect shown(tab, ".size span") == "43 squares, 0.5 m a side"
    expect sketched_squares(tab) == Block(4, 2, 7, 4).squares() + Block(4, 6, 5, 3).squares()

    // The pillow is at the bed's own origin, which is now the room's top right corner.
    expect drawn_at(tab, "bed") == "translate(11 2) rotate(90)"
    expect drawn_at(tab, "plant") == "translate(5 8) rotate(90)"
    tab.reload()
  }

  for _ in 0..3 { tab.click("Turn it") }
  expect saved_project(tab) == Project.example()
}

test "the corner moves only as far as the paper requires, and each turn is one step for Undo" {
  tab = open_example_with_hall()
  type_size(tab, "6", "2.5")
  expect sketched_squares(tab) == Block(2, 2, 12, 5).squares()
  tab.click("Turn it")
  expect sketched_squares(tab) == Block(2, 0, 5, 12).squares()
  expect shown(tab, ".sketch .dimension") == "2.5 m | 6 m"
  tab.click("Turn it")
  expect sketched_squares(tab) == Block(2, 0, 12, 5).squares()
  for _ in 0..2 { tab.click("Undo") }
  expect sketched_squares(tab) == Block(2, 2, 12, 5).squares()
  tab.click("Redo")
  expect sketched_squares(tab) == Block(2, 0, 5, 12).squares()
}

test "a sketch that's too long is refused in the units on show, which adds no step" {
  tab = open_example_with_hall()
  type_size(tab, "6.5", "3")
  before = saved_project(tab)
  expect refusal(tab) == ""
  tab.click("Turn it")
  expect saved_project(tab) == before
  expect refusal(tab)
    == "To turn, it may be 6 m long at most. Any longer would be too tall for the paper."
  tab.click("Feet")
  expect refusal(tab).contains("it may be 19.7 ft long at most.")
  tab.click("Undo")
  expect saved_project(tab).bedroom == Bedroom.example() and tab.is_disabled("Undo")
  expect refusal(tab) == ""
}

test "on one-foot squares it may be 20 ft long" {
  tab = open_example_with_hall()
  tab.click("One-foot squares")
  type_size(tab, "20", "8", unit: "ft")
  expect sketched_squares(tab) == Block(3, 3, 20, 8).squares()
  tab.click("Turn it")
  expect sketched_squares(tab) == Block(3, 0, 8, 20).squares()
  expect shown(tab, ".sketch .dimension, .size span") == "8 ft | 20 ft | 160 squares, 1 ft a side"

  type_size(tab, "21", "8", unit: "ft")
  before = saved_project(tab)
  tab.click("Turn it")
  expect saved_project(tab) == before and refusal(tab).contains("it may be 20 ft long at most.")
}

test "a sketch in pieces turns as one, and empty paper can't be turned" {
  tab = open_example_with_hall()
  resketch(tab, "Add floor", (0, 0), (0, 0))
  leave_paper(tab)
  tab.click("Turn it")
  expect headline(tab) == "Your bedroom is in pieces"
  expect sketched_squares(tab)
    == [Square(8, 0)] + Block(0, 4, 7, 4).squares() + Block(0, 8, 5, 3).squares()
  tab.click("Clear")
  expect tab.is_disabled("Turn it")
}

test "a sketch that's too small turns too, and its furniture goes on waiting" {
  tab = open_with("### #..", open_floor(7, 4))
  for step in ["Bed", "Turn it"] { tab.click(step) }
  expect sketched_squares(tab) == [Square(1, 1), Square(2, 1), Square(2, 2), Square(2, 3)]
  expect headline(tab) == "Sketch your bedroom first"
  expect shown(tab, ".waiting") == "Waiting for floor: Bed"
}

test "a turn that changes nothing adds no step, but one that only moves the furniture does" {
  tab = open_with("### ### ###", open_floor(7, 4))
  tab.click("Turn it")
  expect tab.is_disabled("Undo") and refusal(tab) == ""
  for step in ["Cat", "Turn it", "Undo"] { tab.click(step) }
  expect drawn_at(tab, "cat") == "translate(2 2) rotate(0)"
}

test "a guess stays, a place goes on waiting for one, and the places don't turn" {
  tab = open_example_with_hall()
  tab.click("One-foot squares")
  type_size(tab, "10", "12", unit: "ft")
  add_by_size(tab, "30", "24", unit: "ft")
  tab.type("Your guess", "6")
  tab.click("Pack them in")
  expect shown(tab, ".remark") == "You guessed 6. Spot on!"
  add_by_size(tab, "40", "40", unit: "ft")

  tab.click("Turn it")
  expect shown(tab, ".sketch .dimension") == "12 ft | 10 ft"
  expect headline(tab) == "How many do you think will fit?"
  tab.click(role(:tab, "My place"))
  expect shown(tab, ".picture .dimension") == "30 ft | 24 ft"
  expect shown(tab, ".remark") == "You guessed 6. Spot on!"

  // A drag over floor that's already there leaves the outline as the turn did.
  resketch(tab, "Add floor", (8, 4), (9, 5))
  expect shown(tab, ".remark") == "You guessed 6. Spot on!"
}
