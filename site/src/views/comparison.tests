import test_tabs { css }
import ../helpers/opening { open_project, project_of }
import ../helpers/reading { headline }
import ../rules/catalog { rectangle }
import ../rules/pictures { open_floor }

with test_tabs

test "each row has its own place's figures, and leads to it" {
  var project = project_of("### ### ###", open_floor(7, 4))
  project.add("Barn", :custom, rectangle(10, 6))
  project.add("Shed", :custom, rectangle(5, 5))
  tab = open_project(project)
  expect tab.texts(css("tbody tr")) == [
    "Shed 6.25 m² Best so far 1 2.7 64%",
    "Hall 7 m² Best so far 2 3.1 35.7%",
    "Barn 15 m² Proved maximum 6 6.6 10%",
  ]

  tab.click("Wasted")
  expect tab.texts(css("tbody .link")) == ["Barn", "Hall", "Shed"]
  expect (tab.attribute(css("tbody tr:first-child .bar span"), "style") else "").contains("10%")
  tab.click("Show Barn")
  expect headline(tab) == "Exactly 6 bedrooms fit"
}
