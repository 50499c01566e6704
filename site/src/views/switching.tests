// Switching between half-meter and one-foot squares.
import test_tabs { BrowserTab, css, open_tab, role }
import ../helpers/opening { open_gym_of_46, open_project, open_with, project_of }
import ../helpers/reading { count, headline, shown, sketched_squares }
import ../helpers/saves { saved_project }
import ../rules/bedroom { Bedroom }
import ../rules/catalog { rectangle }
import ../rules/grid { Block }
import ../rules/pictures { open_floor }
import ../rules/project { Project }

with test_tabs

const to_feet = "One-foot squares"
const to_half_meters = "Half-meter squares"

fn pressed(tab: BrowserTab) -> List<Text> {
  tab.texts(css(`:is([aria-label=Units], [aria-label="Size of the squares"]) [aria-pressed=true]`))
}

// The chosen place's sides, and its squares.
fn measures(tab: BrowserTab) -> Text { shown(tab, ".picture .dimension, .term:last-child b") }

test "the examples are redrawn in feet, and one Undo brings them back" {
  set_time_limit(120s)
  tab = open_tab("/")
  expect pressed(tab) == ["Meters", to_half_meters]
  tab.click(to_feet)
  expect pressed(tab) == ["Feet", to_feet]
  expect shown(tab, ".sketch .dimension, .size")
    == "11 ft | 11 ft | 109 ft² 109 squares, 1 ft a side"
  expect tab.attribute(css(".sketchpad [data-item=bed]"), "transform")
    == "translate(7 3) rotate(0) scale(1.5 1.75)"
  expect measures(tab) == "102 ft | 62 ft | 5,862 squares"
  expect (tab.attribute(css(".picture .markings"), "transform") else "").starts_with("scale(1.640")
  tab.click(role(:tab, "Soccer field"))
  expect measures(tab) == "344 ft | 223 ft | 76,712 squares"
  tab.click(role(:tab, "Family apartment"))
  expect measures(tab) == "44 ft | 33 ft | 1,281 squares"

  tab.click(role(:tab, "School gym"))
  tab.click("Undo")
  expect pressed(tab) == ["Feet", to_half_meters] and tab.is_disabled("Undo")
  expect shown(tab, ".size").contains("43 squares") and measures(tab).ends_with("2,196 squares")
  expect saved_project(tab) == Project.example()
}

test "going to feet and back leaves the bedroom on its spot, and the gym its best packing" {
  set_time_limit(120s)
  tab = open_gym_of_46()
  tab.click(to_feet)
  expect count(tab) > 0
  tab.click(to_half_meters)
  expect sketched_squares(tab) == Bedroom.example().squares
  expect count(tab) >= 46 and measures(tab) == "31 m | 19 m | 2,196 squares"
  expect saved_project(tab) == Project.example()
}

test "the squares are saved, and the figures' units don't touch them" {
  tab = open_with("### ### ###", open_floor(6, 3))
  other = open_tab("/")
  tab.click(to_feet)
  tab.click("Meters")
  tab.reload()
  for it in [tab, other] {
    expect pressed(it) == ["Meters", to_feet]
    expect shown(it, ".size") == "2.32 m² 25 squares, 0.3 m a side"
    expect headline(it) == "Exactly 2 bedrooms fit" and measures(it) == "3 m | 1.5 m | 50 squares"
  }
}

fn open_with_guesses() -> BrowserTab {
  var project = project_of("### ### ###", open_floor(6, 3))
  project.places[0].guess = :made(2)
  project.add("Barn", :custom, rectangle(9, 3), guess: :awaited)
  open_project(project)
}

test "a switch drops a guess until it's undone, and a place that's waiting goes on waiting" {
  tab = open_with_guesses()
  tab.click(to_feet)
  expect headline(tab) == "Exactly 2 bedrooms fit" and shown(tab, ".remark") == ""
  tab.click("Undo")
  expect shown(tab, ".remark") == "You guessed 2. Spot on!"
  tab.click("Redo")
  tab.click(role(:tab, "Barn"))
  expect headline(tab) == "How many do you think will fit?"
}

test "choosing the current size only turns the figures" {
  tab = open_with_guesses()
  tab.click("Feet")
  tab.click(to_half_meters)
  expect pressed(tab) == ["Meters", to_half_meters] and tab.is_disabled("Undo")
  expect shown(tab, ".remark") == "You guessed 2. Spot on!"
}

test "a bedroom that comes out too small gets the usual message" {
  tab = open_with("#### ####", open_floor(8, 2))
  tab.click(to_feet)
  expect shown(tab, ".answer")
    == "Sketch your bedroom first It needs at least 22 squares of floor, which is just enough for a bed."
  tab.click(to_half_meters)
  expect headline(tab) == "Exactly 2 bedrooms fit"
}

test "so does one that comes out in pieces" {
  // No half-meter square has its middle on the row that joins these two.
  squares = Block(0, 0, 7, 7).squares() + Block(7, 1, 3, 1).squares() + Block(10, 0, 7, 7).squares()
  var project = Project { bedroom: Bedroom { squares, grid: :one_foot } }
  project.add("Hall", :custom, rectangle(8, 2))
  tab = open_project(project)
  expect headline(tab) == "Not even one bedroom fits"
  tab.click(to_half_meters)
  expect headline(tab) == "Your bedroom is in pieces"
}

test "a drag is called off if the squares change under it" {
  tab = open_with("### ### ###", open_floor(6, 3))
  tab.click(to_feet)
  tab.press_in("Bedroom sketch", "space")
  expect tab.count(css(".stroke")) == 1
  tab.press("ctrl+z")
  expect tab.count(css(".stroke")) == 0
}
