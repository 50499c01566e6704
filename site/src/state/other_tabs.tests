// Open tabs share their best packings, and nothing that one does costs another what it has gained.
import json
import test_tabs { css, open_tab, role, wait }
import ../helpers/acting { cut_corner, reshape, save_example, try_harder }
import ../helpers/opening {
  open_hall_of_51, open_out_of_earshot, open_project, open_with, project_of,
}
import ../helpers/reading { count, headline, numbers_in, shown, sketched_squares }
import ../helpers/saves {
  log_for_hall, logged_copies, pass_on_saves, saved_book, saved_copies, saved_floor, saved_project,
  saved_text,
}
import ../helpers/visit { Step, Visit, counts_after }
import ../rules/catalog { rectangle }
import ../rules/grid { Block }
import ../rules/pictures { open_floor }
import ../rules/placement { Placement }
import ../rules/plan { Plan }

with test_tabs

test "what trying harder gains is kept, through a reload and in another tab" {
  tab = open_with("### ### ###", open_floor(8, 8))
  log_for_hall(tab, [Placement(2, 2, :upright)])
  tab.reload()
  expect headline(tab) == "At least 1 bedroom fits"

  other = open_tab("/")
  wait(1s)
  tab.click("Try harder")
  other.click("Try harder")
  expect shown(tab, ".news") == "Squeezed in 3 more!"
  expect headline(other) == "At least 4 bedrooms fit"
  tab.reload()
  expect headline(tab) == "At least 4 bedrooms fit"
}

test "a gain outlasts another tab's save of the logbook as it was before" {
  tab = open_with("### ### ###", open_floor(8, 8))
  log_for_hall(tab, [Placement(2, 2, :upright)])
  tab.reload()
  before = saved_text(tab, "packings")
  tab.click("Try harder")
  expect headline(tab) == "At least 4 bedrooms fit"

  tab.store(:unsent, "packings", before)
  tab.reload()
  expect headline(tab) == "At least 4 bedrooms fit"
}

const in_corners = [(0, 0), (5, 0), (0, 5), (5, 5)].map(((x, y)) => Placement(x, y, :upright))

test "a better packing from another tab is taken up, and not written over" {
  tab = open_with("### ### ###", open_floor(8, 8))
  log_for_hall(tab, [])
  tab.reload()
  expect headline(tab) == "No bedroom has fit so far"

  log_for_hall(tab, in_corners, is_heard: true)
  tab.click("Try harder")
  expect headline(tab) == "At least 4 bedrooms fit"
  expect saved_book(tab).entries[0].copies == in_corners
}

test "a tab that missed a better packing doesn't write over it by reshaping a place" {
  var project = project_of("### ### ###", open_floor(8, 8))
  project.add("Closet", :custom, rectangle(4, 4))
  tab = open_project(project)
  log_for_hall(tab, [Placement(2, 2, :upright)])
  tab.reload()
  expect shown(tab, "tbody b") == "1 | 1"

  log_for_hall(tab, in_corners)
  tab.click("Show Closet")
  reshape(tab, :add, (0, 0), (7, 7))
  expect logged_copies(tab, project) == in_corners
  expect shown(tab, "tbody b") == "4 | 4"
}

test "a hall that takes a worse packed place's outline never shows less, in either tab" {
  tab = open_hall_of_51()
  var project = saved_project(tab), floor = saved_floor(tab)
  floor.lay(Block(0, 20, 10, 1), 1)
  project.add("Twin", :custom, Plan(floor))
  tab.store(:unsent, "project", json.encode(project))
  other = open_tab("/")
  expect shown(other, "tbody b") == "51 | 50"

  reshape(tab, :add, (0, 20), (9, 20))
  expect tab.texts(css("tbody b")) == ["51", "51"]
  expect shown(other, "tbody b") == "51 | 51"
}

test "Redo brings along what the larger bedroom has gained since, in another tab too" {
  set_time_limit(480s)
  tab = open_tab("/")
  tab.click(role(:tab, "Soccer field"))
  cut_corner(tab)
  expect count(tab) < 626
  other = open_tab("/")
  expect numbers_in(shown(other, "tbody b"))[2] < 626

  tab.click("Undo")
  expect try_harder(tab) == 626
  tab.click("Redo")
  expect tab.texts(css(".answer h2")) == ["At least 626 bedrooms fit"]
  expect other.texts(css("tbody b"))[2] == "626"
}

test "two tabs that try harder at once keep each other's gains" {
  expect counts_after([
    (:try_harder(0), :hurry), (:switch_tabs, :hurry), (:try_harder(1), :wait_it_out),
    (:furnish, :reload),
  ]) == [4, 6]
}

test "a lost race costs no place what it has gained or carried" {
  expect counts_after([
    (:try_harder(0), :lose_a_race),
    (:reshape(0, :wall_off, :east_end), :lose_a_race),
    (:furnish, :reload),
  ]) == [2, 6]
}

test "an extension in a tab that hasn't heard of a gain doesn't lower it" {
  set_time_limit(120s)
  tab = open_tab("/")
  reshape(tab, :add, (61, 0), (62, 0))
  at_first = count(tab)
  busy = open_out_of_earshot(tab)
  gained = try_harder(tab)

  reshape(busy, :add, (62, 0), (63, 0))
  pass_on_saves(busy, tab, is_project_first: false)
  expect gained > at_first and saved_copies(tab).size == gained
}

test "a turn in a tab that hasn't heard of a gain doesn't lower it" {
  set_time_limit(120s)
  tab = open_tab("/")
  expect count(tab) == 44
  save_example(tab)
  busy = open_out_of_earshot(tab)
  expect try_harder(tab) == 46

  busy.click("Turn it")
  pass_on_saves(busy, tab, is_project_first: each(false, true))
  expect count(tab) == 46 and sketched_squares(tab) == sketched_squares(busy)
  tab.reload()
  expect count(tab) == 46
}

test "a gain that another tab saves just after a turn is taken up, though that tab then closes" {
  set_time_limit(120s)
  tab = open_tab("/")
  expect count(tab) == 44
  save_example(tab)
  late = open_out_of_earshot(tab)
  tab.click("Turn it")
  expect try_harder(late) == 46
  tab.store(:unsent, "packings", saved_text(late, "packings"))
  expect count(tab) == 46
}

test "no change in a tab that hasn't heard of a gain costs a place that gain" {
  changes: List<Step> = each(
    [:turn],
    [:sketch(:nick)],
    [:reshape(0, :cut, :pillar)],
    [:sketch(:add_stray), :turn],
    [:sketch(:nick), :turn, :reshape(0, :wall_off, :east_end)],
    [:remove(0)],
    [:sketch(:widen)],
    [:switch_squares],
  )

  // Both tabs start from a project that the page has saved itself.
  var visit = Visit()
  visit.take_step(:furnish)
  visit.pause(:reload)
  var busy = Visit { tabs: [open_out_of_earshot(visit.tabs[0])], last_whole: visit.last_whole }
  visit.take_step(:try_harder(0))
  visit.pause(:wait_it_out)
  expect [visit, busy].map(it => it.tabs[0].texts(css("tbody b"))) == [["2", "6"], ["2", "2"]]

  for change in changes { busy.take_step(change) }
  is_project_first = each(false, true)
  pass_on_saves(busy.tabs[0], visit.tabs[0], is_project_first)
  visit.check()

  // The gain is still there once the changes have been undone, even by a tab that has forgotten it.
  visit.pause(:reload)
  for _ in changes { busy.take_step(:undo) }
  visit.tabs[0].store(:unsent, "project", saved_text(busy.tabs[0], "project"))
  visit.check()
}
