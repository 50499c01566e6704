import test_tabs { BrowserTab, css, role }
import ../helpers/acting { add_by_size }
import ../helpers/opening { open_project, open_small_hall, open_with, project_of }
import ../helpers/reading { shown }
import ../helpers/saves { saved_project }
import ../rules/catalog { rectangle }
import ../rules/pictures { open_floor }

with test_tabs

const examples = `Write a size like 3.5 m, 350 cm, 12 ft, 144 in, 11' 6" or just 6.`

test "a place from the catalog has its real size, and a second one gets a number" {
  tab = open_small_hall()
  for _ in 0..2 {
    tab.click("Add a place")
    tab.click("Add Olympic pool")
  }

  expect tab.texts(role(:tab)) == ["Hall", "Olympic pool", "Olympic pool 2"]
  expect shown(tab, ".picture .dimension") == "50 m | 25 m"
}

test "a size in feet goes to the nearest square" {
  tab = open_small_hall()
  tab.click("Feet")
  tab.click("Add a place")
  tab.type("Name", " Barn ")
  add_by_size(tab, "32.5", "10", unit: "ft")
  tab.click("Meters")
  expect tab.texts(role(:tab)) == ["Hall", "Barn"]
  expect shown(tab, ".picture .dimension") == "10 m | 3 m"
}

test "a size that's missing or out of range is refused" {
  tab = open_small_hall()
  add_by_size(tab, "10", each("", "0", "-4", "120.5", "99999999999999999999999"))
  expect tab.texts(role(:alert))
    == ["Give a length and a width, each from 0.5 m to 120 m. {examples}"]
  tab.click("Cancel")
  expect tab.texts(role(:tab)) == ["Hall"]
}

fn open_hall_in_feet() -> BrowserTab {
  tab = open_with("### ### ###", open_floor(6, 3))
  tab.click("One-foot squares")
  tab
}

// What the length's field says before the place is added, and how many squares it's then given.
fn note_and_squares(tab: BrowserTab, length: Str, unit: Str) -> (Text, Int) {
  tab.click("Add a place")
  tab.type("Length ({unit})", length)
  note = tab.texts(css("#note-length")).join("")
  add_by_size(tab, length, "3", unit: unit)
  (note, saved_project(tab).places.last()?.plan.bounds().width else 0)
}

test "a size can have its own units, and its field says if it's drawn as something else" {
  tab = open_hall_in_feet()
  for exact in ["12", "12'", "12 FT", "144 in"] {
    expect note_and_squares(tab, exact, "ft") == ("", 12)
  }

  for near in ["11'6", "11’ 6”", "11 ft 6 in", "3,66 m", "366cm"] {
    expect note_and_squares(tab, near, "ft") == ("Drawn as 12 ft", 12)
  }

  expect note_and_squares(tab, "11'5", "ft") == ("Drawn as 11 ft", 11)
}

test "so it does on half-meter squares, in the units on show" {
  tab = open_small_hall()
  expect note_and_squares(tab, "7,5", "m") == ("", 15)
  expect note_and_squares(tab, "3.25", "m") == ("Drawn as 3.5 m", 7)
  expect note_and_squares(tab, "12 ft", "m") == ("Drawn as 3.5 m", 7)
  tab.click("Feet")
  expect note_and_squares(tab, "12", "ft") == ("Drawn as 11.5 ft", 7)
}

test "a refusal keeps what was typed, and changes nothing" {
  tab = open_hall_in_feet()
  before = saved_project(tab)
  for length in ["", "abc", "-3", "0", "5 in", "11'12", "3 m 20", "395"] {
    add_by_size(tab, length, "9'", unit: "ft")
    expect tab.texts(role(:alert))
      == ["Give a length and a width, each from 1 ft to 394 ft. {examples}"]
    expect tab.value("Length (ft)") == length and tab.value("Width (ft)") == "9'"
    expect saved_project(tab) == before and not tab.screen().contains("Drawn as")
  }

  add_by_size(tab, "394", "9'", unit: "ft")
  expect shown(tab, ".picture .dimension") == "394 ft | 9 ft"
}

test "the last place can be removed, and brought back" {
  tab = open_small_hall()
  tab.click("Remove Hall")
  expect shown(tab, "#stage .empty").starts_with("Add an apartment")
  tab.click("Undo")
  expect shown(tab, ".answer h2") == "Exactly 2 bedrooms fit"
}

test "twelve places are the limit, and a double click removes only one" {
  var project = project_of("#### ####", open_floor(8, 2))
  for _ in 0..10 { project.add("My place", :custom, rectangle(4, 2)) }
  tab = open_project(project)
  add_by_size(tab, "2", "1")
  expect tab.is_disabled("12 is the limit")
  tab.double_click("Remove My place 11")
  expect tab.count(role(:tab)) == 11 and tab.is_enabled("Add a place")
}
