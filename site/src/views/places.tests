import test_tabs { BrowserTab, role }
import ../rules/catalog { rectangle }
import ../rules/pictures { open_floor }
import ../visitor { add_by_size, open_project, open_with, project_of, shown }

with test_tabs

fn open_hall() -> BrowserTab { open_with("#### ####", open_floor(8, 2)) }

test "a place from the catalog has its real size, and a second one gets a number" {
  tab = open_hall()
  for _ in 0..2 {
    tab.click("Add a place")
    tab.click("Add Olympic pool")
  }

  expect tab.texts(role(:tab)) == ["Hall", "Olympic pool", "Olympic pool 2"]
  expect shown(tab, ".picture .dimension") == "50 m | 25 m"
}

test "a size in feet goes to the nearest square" {
  tab = open_hall()
  tab.click("Feet")
  tab.click("Add a place")
  tab.type("Name", " Barn ")
  add_by_size(tab, "32.5", "10", unit: "ft")
  tab.click("Meters")
  expect tab.texts(role(:tab)) == ["Hall", "Barn"]
  expect shown(tab, ".picture .dimension") == "10 m | 3 m"
}

test "a size that's missing or out of range is refused" {
  tab = open_hall()
  add_by_size(tab, "10", each("", "0", "-4", "120.5", "99999999999999999999999"))
  expect tab.texts(role(:alert)) == ["Give a length and a width, each from 0.5 m to 120 m."]
  tab.click("Cancel")
  expect tab.texts(role(:tab)) == ["Hall"]
}

test "the last place can be removed, and brought back" {
  tab = open_hall()
  tab.click("Remove Hall")
  expect shown(tab, "#stage .empty").starts_with("Add an apartment")
  tab.click("Undo")
  expect shown(tab, ".answer h2") == "Exactly 2 bedrooms fit"
}

test "twelve places are the limit, and a double click removes only one" {
  var project = project_of("#### ####", open_floor(8, 2))
  for _ in 0..10 { project.add("My place", :custom, rectangle(4, 2)) }
  tab = open_project(project)
  add_by_size(tab, "2", "1")
  expect tab.is_disabled("12 is the limit")
  tab.double_click("Remove My place 11")
  expect tab.count(role(:tab)) == 11 and tab.is_enabled("Add a place")
}
