// Correcting the bedroom costs no copies, if it ends up the same or smaller.
import test_tabs { open_tab, role, wait }
import ../helpers/acting {
  add_stray, cut_corner, cut_stray, drag_by_keys, leave_paper, reshape, resketch, save_example,
  try_harder,
}
import ../helpers/opening { open_gym_of_46, open_hall_of_51, open_with }
import ../helpers/reading {
  check_packing, count, drawn_copies, headline, ledger, numbers_in, shown,
}
import ../helpers/saves { saved_copies }
import ../rules/pictures { open_floor }

with test_tabs

test "a gym keeps its bedrooms when one of their corners is cut away, through a reload too" {
  set_time_limit(120s)
  tab = open_gym_of_46()
  cut_corner(tab)
  kept = count(tab)
  expect kept >= 46
  expect ledger(tab) == [42 * kept, 2196 - 42 * kept, 2196]
  tab.reload()
  expect count(tab) == kept
  expect ledger(tab) == [42 * kept, 2196 - 42 * kept, 2196]
}

test "a place that isn't on show keeps its bedrooms too" {
  set_time_limit(480s)
  tab = open_tab("/")
  tab.click(role(:tab, "Soccer field"))
  expect try_harder(tab) == 626
  tab.click(role(:tab, "School gym"))
  cut_corner(tab)
  expect numbers_in(shown(tab, "tbody b"))[2] >= 626
}

test "a smaller bedroom is judged by its own area, and Undo brings the maximum back" {
  set_time_limit(120s)
  tab = open_tab("/")
  tab.click("Clear")
  resketch(tab, "Add floor", (2, 1), (8, 9))
  tab.click(role(:tab, "Soccer field"))
  _ = try_harder(tab)
  expect headline(tab) == "Exactly 453 bedrooms fit"

  resketch(tab, "Cut away", (8, 9), (8, 9))
  kept = count(tab)
  expect kept >= 453 and ledger(tab)[0] == 62 * kept
  expect shown(tab, ".answer .badge") == if kept == 460 { "Proved maximum" } else { "Best so far" }

  tab.click("Undo")
  expect headline(tab) == "Exactly 453 bedrooms fit"
  expect ledger(tab) == [28_539, 21, 28_560]
}

// These take the bedroom's left column and its top row, so its corner moves each time.
test "two quick cuts leave each copy where it stood, and a reload loses none of them" {
  set_time_limit(120s)
  tab = open_gym_of_46()
  save_example(tab)
  before = saved_copies(tab)
  resketch(tab, "Cut away", (4, 2), (4, 8))
  resketch(tab, "Cut away", (5, 2), (7, 2))
  expect tab.is_visible("Packing…")
  tab.reload()

  after = saved_copies(tab)
  expect after.size == 46
  for at, squares in after {
    expect squares.size == 33 and squares.all(square => before[at].has(square))
  }

  // The search goes on from there, and a bedroom that's this much smaller fits many more times.
  expect count(tab) > 50
}

test "the copies that are kept are drawn with the new outline" {
  tab = open_hall_of_51()
  resketch(tab, "Cut away", (1, 3), (1, 3))
  wait(1s)
  drawn = drawn_copies(tab)
  check_packing(tab, drawn)
  expect drawn.size >= 51 and drawn.all(squares => squares.size == 9)
}

test "a smaller bedroom keeps its copies when nothing can be saved" {
  set_time_limit(120s)
  tab = open_gym_of_46()
  tab.set_storage_full(true)
  cut_corner(tab)
  expect count(tab) >= 46
}

test "a gym that's extended while the bedroom is in pieces keeps its bedrooms, through a reload" {
  set_time_limit(120s)
  tab = open_gym_of_46()
  add_stray(tab)
  reshape(tab, :add, (62, 0), (62, 0))
  tab.reload()
  expect headline(tab) == "Your bedroom is in pieces" and shown(tab, "tbody b") == ""
  cut_stray(tab)
  expect count(tab) >= 46 and ledger(tab)[2] == 2197
}

test "a bedroom that gets smaller while it's in pieces fits as many times" {
  set_time_limit(120s)
  tab = open_gym_of_46()
  add_stray(tab)
  cut_corner(tab)
  cut_stray(tab)
  expect count(tab) >= 46
}

test "a bedroom that's cleared and sketched again elsewhere keeps a reshaped hall's copies" {
  tab = open_with("### ### ###", open_floor(5, 5))
  expect count(tab) == 1
  before = saved_copies(tab)
  tab.click("Clear")
  reshape(tab, :add, (-1, 0), (-1, 4))
  resketch(tab, "Add floor", (7, 6), (9, 8))
  expect tab.is_visible("Packing…") and saved_copies(tab) == before
}

test "a bedroom that's turned and cut while it's in pieces fits as many times, in either order" {
  set_time_limit(120s)
  tab = open_gym_of_46()
  add_stray(tab)
  is_cut_first = each(false, true)
  if is_cut_first { resketch(tab, "Cut away", (10, 8), (10, 8)) }
  leave_paper(tab)
  tab.click("Turn it")
  tab.click("Cut away")
  if not is_cut_first { drag_by_keys(tab, ".sketch .sketchpad", (0, 10), (0, 10)) }
  drag_by_keys(tab, ".sketch .sketchpad", (8, 0), (8, 0))
  expect shown(tab, ".size span").starts_with("42 squares") and count(tab) >= 46
}
