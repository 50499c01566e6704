// Correcting the bedroom costs no copies, if it ends up the same or smaller.
import test_tabs { BrowserTab, css, open_tab, role, wait }
import ../visitor { headline, numbers_in, resketch, shown }
import ./reshaping { count, open_gym_of_46, try_harder }

with test_tabs

// The top square along the example's far right wall.
fn cut_corner(tab: BrowserTab) { resketch(tab, "Cut away", (10, 4), (10, 4)) }

// The squares that are covered, left over and in all.
fn ledger(tab: BrowserTab) -> List<Int> { numbers_in(shown(tab, ".ledger b").replace(",", "")) }

test "a gym keeps its bedrooms when one of their corners is cut away, through a reload too" {
  set_time_limit(120s)
  tab = open_gym_of_46()
  cut_corner(tab)
  kept = count(tab)
  expect kept >= 46
  expect ledger(tab) == [42 * kept, 2196 - 42 * kept, 2196]
  tab.reload()
  expect count(tab) == kept
  expect ledger(tab) == [42 * kept, 2196 - 42 * kept, 2196]
}

test "a place that isn't on show keeps its bedrooms too" {
  set_time_limit(120s)
  tab = open_tab("/")
  tab.click(role(:tab, "Soccer field"))
  expect try_harder(tab) == 626
  tab.click(role(:tab, "School gym"))
  cut_corner(tab)
  expect numbers_in(shown(tab, "tbody b"))[2] >= 626
}

test "a smaller bedroom is judged by its own area, and Undo brings the maximum back" {
  set_time_limit(120s)
  tab = open_tab("/")
  tab.click("Clear")
  resketch(tab, "Add floor", (2, 1), (8, 9))
  tab.click(role(:tab, "Soccer field"))
  _ = try_harder(tab)
  expect headline(tab) == "Exactly 453 bedrooms fit"

  resketch(tab, "Cut away", (8, 9), (8, 9))
  kept = count(tab)
  expect kept >= 453 and ledger(tab)[0] == 62 * kept
  expect shown(tab, ".answer .badge") == if kept == 460 { "Proved maximum" } else { "Best so far" }

  tab.click("Undo")
  expect headline(tab) == "Exactly 453 bedrooms fit"
  expect ledger(tab) == [28_539, 21, 28_560]
}
