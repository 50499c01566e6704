// Work that an older build saved still opens, with its packings.
import json
import test_tabs
import ../helpers/acting {
  add_by_size, add_from_catalog, cut_corner, leave_paper, reshape, resketch,
}
import ../helpers/opening { logbook_of_51, open_hall_of_51, open_project, open_with, project_of_51 }
import ../helpers/reading { count, headline }
import ../helpers/saves { saved_copies }
import ../rules/bedroom { Bedroom }
import ../rules/pictures { open_floor }
import ../rules/project { Project }

with test_tabs

test "what an earlier build saved is taken up, and is left as it was for a rollback" {
  tab = open_project(project_of_51(), logbook_of_51)
  expect headline(tab) == "Exactly 51 bedrooms fit"

  reshape(tab, :add, (0, -2), (9, -2))
  tab.reload()
  expect headline(tab) == "At least 51 bedrooms fit"
  expect tab.stored(:local, "project") == json.encode(project_of_51())
    and tab.stored(:local, "packings") == logbook_of_51
}

test "a bedroom that an earlier build left in pieces is packed once it's whole" {
  tab = open_with("#### #### .... #...", open_floor(8, 2))
  expect headline(tab) == "Your bedroom is in pieces"
  reshape(tab, :add, (7, 0), (11, 1))
  resketch(tab, "Cut away", (1, 4), (1, 4))
  expect headline(tab) == "Exactly 3 bedrooms fit"
}

test "a packing that an earlier build saved is found for a smaller bedroom, once it has been left" {
  tab = open_hall_of_51()
  tab.click("Remove Hall")
  resketch(tab, "Cut away", (1, 3), (1, 3))
  leave_paper(tab)
  add_by_size(tab, "13.5", "9.5")
  expect saved_copies(tab).size == 51
}

test "a packing that an earlier build saved comes back, whichever way up it left the bedroom" {
  var project = project_of_51()
  for _ in 0..each(0..4) {
    project = project.with_bedroom_turned() else panic("it's short enough")
  }

  tab = open_project(project, logbook_of_51)
  expect headline(tab) == "Exactly 51 bedrooms fit" and saved_copies(tab).size == 51
}

// An older build saved this for the example's gym, after trying harder. It pins the form of a
// label, and how a floor is named in one.
const logbook_of_46 = """
  \{"entries": [\{"puzzle": "b821c8b25af30f8b0640f89e", "rounds": 22, "tries": 44671, "copies": [
    [28,-4,"right"], [42,-4,"right"], [16,0,"right"], [55,0,"right"], [26,1,"upright"],
    [35,3,"about"], [40,3,"right"], [40,5,"upright"], [0,6,"upright"], [54,6,"upright"],
    [8,7,"about"], [14,7,"right"], [47,7,"upright"], [48,7,"about"], [62,7,"about"], [14,8,"left"],
    [33,10,"upright"], [19,12,"left"], [41,12,"upright"], [1,13,"upright"], [55,13,"upright"],
    [12,15,"left"], [15,15,"upright"], [26,15,"left"], [26,19,"about"], [40,19,"upright"],
    [47,19,"upright"], [0,20,"upright"], [7,20,"upright"], [22,20,"upright"], [55,21,"about"],
    [15,22,"about"], [26,22,"left"], [40,24,"about"], [49,26,"right"], [0,27,"upright"],
    [7,27,"upright"], [14,27,"upright"], [28,27,"upright"], [62,27,"about"], [22,29,"about"],
    [36,29,"about"], [21,34,"left"], [35,34,"left"], [48,34,"left"], [62,34,"about"]
  ], "earlier_packings": [],
  "label": \{"rows": [15,15,127,127,127,127,127], "floor": "3f443ece395e88c1b348d753"\}\}]\}
  """

test "a removed gym's packing is found by its label, for a bedroom that's since been cut and turned" {
  set_time_limit(120s)

  // With nothing saved, the search alone falls short.
  (packings, expected) = each((logbook_of_46, 46), ("", 44))
  tab = open_project(Project { bedroom: Bedroom.example() }, packings)
  cut_corner(tab)
  leave_paper(tab)
  tab.click("Turn it")
  add_from_catalog(tab, "School gym")
  expect count(tab) == expected
}
