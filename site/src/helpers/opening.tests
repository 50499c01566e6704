// The work that page tests start from, and the tabs that they open on it.
import json
import test_tabs { BrowserTab, open_blank_tab, open_tab, wait }
import ../rules/bedroom { Bedroom }
import ../rules/floor { Floor }
import ../rules/pictures { floor_of, open_floor }
import ../rules/plan { Plan }
import ../rules/project { Project }
import ./acting { try_harder }
import ./reading { count }
import ./saves { saved_project, saved_text }

// A bare bedroom, one square in from the paper's corner, and a place called Hall.
pub fn project_of(bedroom: Str, hall: Floor) -> Project {
  squares = floor_of(bedroom).spaces.keys().map(square => square.moved(1, 1))
  var project = Project { bedroom: Bedroom { squares } }
  project.add("Hall", :studio, Plan(hall))
  project
}

// A test can't write to `:unsent` before the page has loaded. So this saves where older builds did,
// which is what the page reads until it has saved something itself. The tab has to be blank.
pub fn load_work(tab: BrowserTab, project: Project, packings: Str? = none) {
  tab.store(:local, "project", json.encode(project))
  tab.store(:local, "packings", packings)
  tab.visit("/")
  wait(1s)
}

pub fn open_project(project: Project, packings: Str? = none, browser: Str = "tab") -> BrowserTab {
  tab = open_blank_tab(browser: browser)
  load_work(tab, project, packings)
  tab
}

pub fn open_with(bedroom: Str, hall: Floor) -> BrowserTab {
  open_project(project_of(bedroom, hall))
}

// It holds just two bedrooms.
pub fn open_small_hall() -> BrowserTab { open_with("#### ####", open_floor(8, 2)) }

// A tab that starts from the same saves, and is then too busy to hear of any others.
pub fn open_out_of_earshot(tab: BrowserTab) -> BrowserTab {
  open_project(saved_project(tab), saved_text(tab, "packings"), browser: "busy")
}

// The first search of the gym, or of anything much like it, finds only 44.
pub fn open_gym_of_46() -> BrowserTab {
  tab = open_tab("/")
  expect try_harder(tab) == 46
  tab
}

pub fn project_of_51() -> Project { project_of("##### ####. #....", open_floor(27, 19)) }

// An older build saved this for `project_of_51` after trying harder. A first search seldom matches
// it, so a lost copy shows. Its digest also pins how puzzles are named: if that changed, nobody's
// saved packings would be found again. So never bring the digest up to date.
pub const logbook_of_51 = """
  \{"entries": [\{"puzzle": "a23141c4f9453799ca1b3f79", "rounds": 15, "tries": 30231, "copies": [
    [4,0,"right"], [8,0,"right"], [12,0,"right"], [16,0,"right"], [20,0,"right"], [22,0,"upright"],
    [27,4,"about"], [27,4,"right"], [0,5,"left"], [4,5,"right"], [4,5,"left"], [8,5,"right"],
    [8,5,"left"], [12,5,"left"], [12,5,"right"], [16,5,"left"], [16,5,"right"], [18,5,"upright"],
    [20,5,"left"], [23,9,"about"], [23,9,"left"], [23,9,"right"], [27,9,"right"], [0,10,"left"],
    [4,10,"right"], [4,10,"left"], [8,10,"left"], [8,10,"right"], [12,10,"right"], [12,10,"left"],
    [14,10,"upright"], [16,10,"left"], [19,14,"right"], [19,14,"left"], [19,14,"about"],
    [23,14,"right"], [23,14,"left"], [27,14,"right"], [0,15,"upright"], [0,15,"left"],
    [4,15,"left"], [5,15,"upright"], [8,15,"left"], [10,15,"upright"], [12,15,"left"],
    [5,19,"about"], [10,19,"about"], [15,19,"left"], [15,19,"about"], [19,19,"left"], [23,19,"left"]
  ]\}]\}
  """

pub fn open_hall_of_51() -> BrowserTab {
  tab = open_project(project_of_51(), logbook_of_51)
  expect count(tab) == 51
  tab
}
