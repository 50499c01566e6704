// Correcting the bedroom costs no copies, if it ends up turned or smaller.
import test_tabs { open_tab, role, wait }
import ../helpers/acting { cut_corner, resketch, save_example, try_harder, type_size }
import ../helpers/opening { open_gym_of_46, open_hall_of_51, open_project, project_of }
import ../helpers/reading {
  as_sets, check_packing, count, drawn_copies, headline, ledger, numbers_in, shown,
}
import ../helpers/saves { saved_copies }
import ../rules/grid { Grid }
import ../rules/pictures { open_floor }
import ../rules/units { units_of }

with test_tabs

test "a gym keeps its bedrooms when one of their corners is cut away, through a reload too" {
  set_time_limit(120s)
  tab = open_gym_of_46()
  cut_corner(tab)
  kept = count(tab)
  expect kept >= 46
  expect ledger(tab) == [42 * kept, 2196 - 42 * kept, 2196]
  tab.reload()
  expect count(tab) == kept
  expect ledger(tab) == [42 * kept, 2196 - 42 * kept, 2196]
}

test "a place that isn't on show keeps its bedrooms too" {
  set_time_limit(480s)
  tab = open_tab("/")
  tab.click(role(:tab, "Soccer field"))
  expect try_harder(tab) == 626
  tab.click(role(:tab, "School gym"))
  cut_corner(tab)
  expect numbers_in(shown(tab, "tbody b"))[2] >= 626
}

test "a smaller bedroom is judged by its own area, and Undo brings the maximum back" {
  set_time_limit(120s)
  tab = open_tab("/")
  tab.click("Clear")
  resketch(tab, "Add floor", (2, 1), (8, 9))
  tab.click(role(:tab, "Soccer field"))
  _ = try_harder(tab)
  expect headline(tab) == "Exactly 453 bedrooms fit"

  resketch(tab, "Cut away", (8, 9), (8, 9))
  kept = count(tab)
  expect kept >= 453 and ledger(tab)[0] == 62 * kept
  expect shown(tab, ".answer .badge") == if kept == 460 { "Proved maximum" } else { "Best so far" }

  tab.click("Undo")
  expect headline(tab) == "Exactly 453 bedrooms fit"
  expect ledger(tab) == [28_539, 21, 28_560]
}

// These take the bedroom's left column and its top row, so its corner moves each time.
test "two quick cuts leave each copy where it stood, and a reload loses none of them" {
  set_time_limit(120s)
  tab = open_gym_of_46()
  save_example(tab)
  before = saved_copies(tab)
  resketch(tab, "Cut away", (4, 2), (4, 8))
  resketch(tab, "Cut away", (5, 2), (7, 2))
  expect tab.is_visible("Packing…")
  tab.reload()

  after = saved_copies(tab)
  expect after.size == 46
  for at, squares in after {
    expect squares.size == 33 and squares.all(square => before[at].has(square))
  }

  // The search goes on from there, and a bedroom that's this much smaller fits many more times.
  expect count(tab) > 50
}

test "the copies that are kept are drawn with the new outline" {
  tab = open_hall_of_51()
  resketch(tab, "Cut away", (1, 3), (1, 3))
  wait(1s)
  drawn = drawn_copies(tab)
  check_packing(tab, drawn)
  expect drawn.size >= 51 and drawn.all(squares => squares.size == 9)
}

test "a smaller size keeps the copies where they stood, and drops a guess, on either squares" {
  var project = project_of("#### #### ####", open_floor(9, 7))
  (grid, unit, length, width) =
    each((Grid.half_meter, "m", "1.5", "1.5"), (Grid.one_foot, "ft", "6", "4"))
  project = project.redrawn(grid)
  project.places[0].guess = :made(3)
  tab = open_project(project)
  tab.click(units_of(grid).label)
  expect shown(tab, ".remark").starts_with("You guessed 3")
  before = saved_copies(tab)

  type_size(tab, length, width, unit: unit)
  after = saved_copies(tab)
  expect tab.is_visible("Packing…") and after.size == before.size and after.size >= 4
  for at, squares in after { expect squares.all(square => before[at].has(square)) }
  expect shown(tab, ".remark") == ""
}

// A fresh search of the gym finds 44 with the example, and 45 once it's turned.
test "a turn leaves every answer as it was, and Undo brings along what's gained since" {
  set_time_limit(120s)
  tab = open_tab("/")
  answers = shown(tab, ".answer, tbody")
  tab.click("Turn it")
  expect not tab.is_visible("Packing…") and shown(tab, ".answer, tbody") == answers

  gained = try_harder(tab)
  expect gained > 44
  tab.click("Undo")
  expect count(tab) == gained
}

test "the gym's best packing stays where it stood through each turn, and a reload" {
  set_time_limit(120s)
  tab = open_gym_of_46()
  save_example(tab)
  before = as_sets(saved_copies(tab))
  for _ in 0..3 {
    tab.click("Turn it")
    expect as_sets(saved_copies(tab)) == before
  }

  tab.reload()
  expect count(tab) == 46
}
