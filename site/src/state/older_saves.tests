// Work that an older build saved still opens, with its packings.
import json
import test_tabs
import ../helpers/acting { add_by_size, leave_paper, reshape, resketch }
import ../helpers/opening { logbook_of_51, open_hall_of_51, open_project, open_with, project_of_51 }
import ../helpers/reading { headline }
import ../helpers/saves { saved_copies }
import ../rules/pictures { open_floor }

with test_tabs

test "what an earlier build saved is taken up, and is left as it was for a rollback" {
  tab = open_project(project_of_51(), logbook_of_51)
  expect headline(tab) == "Exactly 51 bedrooms fit"

  reshape(tab, :add, (0, -2), (9, -2))
  tab.reload()
  expect headline(tab) == "At least 51 bedrooms fit"
  expect tab.stored(:local, "project") == json.encode(project_of_51())
    and tab.stored(:local, "packings") == logbook_of_51
}

test "a bedroom that an earlier build left in pieces is packed once it's whole" {
  tab = open_with("#### #### .... #...", open_floor(8, 2))
  expect headline(tab) == "Your bedroom is in pieces"
  reshape(tab, :add, (7, 0), (11, 1))
  resketch(tab, "Cut away", (1, 4), (1, 4))
  expect headline(tab) == "Exactly 3 bedrooms fit"
}

test "a packing that an earlier build saved is found for a smaller bedroom, once it has been left" {
  tab = open_hall_of_51()
  tab.click("Remove Hall")
  resketch(tab, "Cut away", (1, 3), (1, 3))
  leave_paper(tab)
  add_by_size(tab, "13.5", "9.5")
  expect saved_copies(tab).size == 51
}

test "a packing that an earlier build saved comes back, whichever way up it left the bedroom" {
  var project = project_of_51()
  for _ in 0..each(0..4) {
    project = project.with_bedroom_turned() else panic("it's short enough")
  }

  tab = open_project(project, logbook_of_51)
  expect headline(tab) == "Exactly 51 bedrooms fit" and saved_copies(tab).size == 51
}
