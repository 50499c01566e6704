import test_tabs { BrowserTab, css, open_tab, role }
import ../helpers/acting { add_by_size, reshape, sketch }
import ../helpers/opening { open_project, open_small_hall, project_of }
import ../helpers/reading { Side, drawn_squares, drawn_walls, headline, shown }
import ../helpers/saves { saved_project }
import ../rules/building { Work }
import ../rules/grid { Square }
import ../rules/pictures { floor_of }

with test_tabs

// The court is 48 squares by 22, which is 12 bedrooms by 11.
fn add_tennis_court() -> BrowserTab {
  tab = open_small_hall()
  tab.click("Add a place")
  tab.click("Add Tennis court")
  tab
}

test "nothing gives the answer away before the guess" {
  tab = add_tennis_court()
  tab.reload()
  for mode in ["Pack", "Reshape", "Melt"] {
    tab.click(mode)
    expect headline(tab) == "How many do you think will fit?"
    expect not tab.screen().contains("132")
  }

  expect tab.count(css(".copy")) == 1 and tab.is_disabled("Pack them in")
  tab.click("Just show me")
  expect headline(tab) == "Exactly 132 bedrooms fit"
  expect tab.count(css(".copy")) == 132
}

test "a guess is compared with the count, until the bedroom's outline changes" {
  tab = add_tennis_court()
  tab.type("Your guess", "100")
  tab.press("enter")
  expect tab.is_focused("Pack")
  tab.click("Cat")
  expect shown(tab, ".remark") == "You guessed 100, and 32 more went in."
  tab.click("Add floor")
  sketch(tab, (1, 1), (4, 3))
  expect shown(tab, ".remark") == ""
}

test "a waiting guess doesn't take the focus from someone who's sketching" {
  tab = add_tennis_court()
  expect tab.is_focused("Your guess")
  tab.click("Clear")
  sketch(tab, (1, 1), (4, 3))
  expect tab.is_focused("Bedroom sketch")
}

// It's 20 m by 10 m, which is 40 squares by 20.
fn add_hall() -> BrowserTab {
  tab = open_tab("/")
  add_by_size(tab, "20", "10")
  tab
}

test "demolishing half of a place drops its guess, and Undo brings it back" {
  set_time_limit(120s)
  tab = add_hall()
  tab.type("Your guess", "15")
  tab.click("Pack them in")
  expect shown(tab, ".remark") == "You guessed 15. Spot on!"
  reshape(tab, :cut, (41, 0), (41, 0))
  expect shown(tab, ".remark") == "You guessed 15. Spot on!"

  reshape(tab, :cut, (20, 0), (39, 19))
  expect headline(tab).contains("bedrooms fit") and shown(tab, ".remark") == ""
  expect shown(tab, ".ledger b").ends_with("| 400 squares")
  tab.click("Undo")
  expect shown(tab, ".remark") == "You guessed 15. Spot on!"
  tab.click("Redo")
  expect headline(tab).contains("bedrooms fit") and shown(tab, ".remark") == ""
}

test "a place that's reshaped before its guess goes on waiting for it" {
  set_time_limit(120s)
  tab = add_hall()
  reshape(tab, :cut, (20, 0), (39, 19))
  expect headline(tab) == "How many do you think will fit?"
  expect tab.texts(css("tbody tr:first-child :is(th, td)"))[..3] == ["My place", "100 m²", "?"]
}

// The hall has two wings, which count as one space. So walling one off changes the plan that's
// saved, but nothing that anyone can see.
table Drag   | from: (Int, Int) | to: (Int, Int) {
  west_wing  | (0, 0)           | (3, 1)
  gap        | (4, 0)           | (4, 1)
  pillar     | (1, 1)           | (1, 1)
  everything | (0, 0)           | (8, 1)
}

type Step = reshape(Work, Drag) | undo | redo
type Steps = List<Step> where 1 <= it.size <= 6

test "walling off a wing that already has walls all round keeps the guess" {
  var project = project_of("#### ####", floor_of("####.#### ####.####"))
  project.places[0].guess = :made(2)
  tab = open_project(project)
  reshape(tab, :wall_off, (0, 0), (3, 1))
  expect shown(tab, ".remark") == "You guessed 2. Spot on!"
  reshape(tab, :wall_off, (0, 0), (3, 0))
  expect shown(tab, ".remark") == ""
}

fn floor_and_walls(tab: BrowserTab) -> (List<Square>, Set<Side>) {
  (drawn_squares(tab, ".picture .surface"), drawn_walls(tab, ".picture .walls"))
}

test "a guess lasts just until its own place's floor or walls change" (
  steps: Steps,
  is_made: Bool,
) {
  set_time_limit(120s)
  var project = project_of("#### ####", floor_of("####.#### ####.####"))
  project.places[0].guess = if is_made { :made(7) } else { :awaited }
  project.add("Twin", :custom, project.places[0].plan, guess: :made(2))
  tab = open_project(project)

  // Whether the hall has its guess, at each step that Undo and Redo can reach.
  var has_guess: List<Bool> = [is_made], now = 0
  for step in steps {
    (saved, drawn) = (saved_project(tab), floor_and_walls(tab))
    match step {
      :reshape(work, drag) => {
        reshape(tab, work, drag.from, drag.to)
        if saved_project(tab) != saved {
          has_guess.truncate(now + 1)
          has_guess.push(has_guess[now] and floor_and_walls(tab) == drawn)
          now += 1
        }
      }
      :undo => if now > 0 {
        tab.click("Undo")
        now -= 1
      }
      :redo => if now + 1 < has_guess.size {
        tab.click("Redo")
        now += 1
      }
    }

    expect shown(tab, ".remark").starts_with("You guessed 7") == has_guess[now]
    expect tab.is_visible("How many do you think will fit?") == not is_made
  }

  tab.click(role(:tab, "Twin"))
  expect shown(tab, ".remark") == "You guessed 2. Spot on!"
}
