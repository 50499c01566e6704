// Reshaping a place costs only the copies that the change runs into.
import test_tabs { open_tab, role, wait }
import ../helpers/acting { add_from_catalog, reshape, try_harder }
import ../helpers/opening { open_gym_of_46, open_hall_of_51, open_project, open_with }
import ../helpers/reading { check_packing, count, drawn_copies, headline, shown }
import ../helpers/saves { saved_copies, saved_floor }
import ../helpers/visit { Afterward, counts_after }
import ../rules/bedroom { Bedroom }
import ../rules/building { Work }
import ../rules/grid { Block }
import ../rules/pictures { fits, open_floor }
import ../rules/project { Project }

with test_tabs

test "a gym with one more square keeps its bedrooms, through a reload too" {
  set_time_limit(120s)
  tab = open_gym_of_46()
  reshape(tab, :add, (61, 0), (62, 0))
  extended = count(tab)
  expect extended >= 46
  expect shown(tab, ".ledger b").ends_with("| 2,197 squares")
  tab.reload()
  expect count(tab) == extended
}

test "an extended pool keeps its bedrooms, and Redo brings along those gained since" {
  set_time_limit(120s)
  tab = open_tab("/")
  add_from_catalog(tab, "Olympic pool")
  expect count(tab) == 102
  reshape(tab, :add, (99, 0), (100, 0))
  expect count(tab) >= 102
  expect shown(tab, ".ledger b").ends_with("| 5,001 squares")

  tab.click("Undo")
  before_redo = try_harder(tab)
  expect before_redo >= 104
  tab.click("Redo")
  expect count(tab) >= before_redo
}

test "demolishing a square costs only the copy that stood on it" {
  set_time_limit(120s)
  tab = open_gym_of_46()
  reshape(tab, :cut, (61, 33), (61, 33))
  expect count(tab) >= 45
  expect shown(tab, ".ledger b").ends_with("| 2,195 squares")
  tab.click("Undo")
  expect count(tab) >= 46
}

test "a maximum stays one if the larger floor still proves it" {
  set_time_limit(120s)
  bedroom = Bedroom { squares: Block(0, 0, 7, 9).squares() }
  tab = open_project(Project { ..Project.example(), bedroom })
  tab.click(role(:tab, "Soccer field"))
  expect try_harder(tab) == 453
  reshape(tab, :add, (209, 0), (210, 0))
  expect headline(tab) == "Exactly 453 bedrooms fit"
  expect shown(tab, ".answer .badge") == "Proved maximum"
  expect shown(tab, ".ledger b") == "28,539 squares | 22 squares | 28,561 squares"
}

test "a reload straight after three quick extensions loses nothing" {
  set_time_limit(120s)
  tab = open_gym_of_46()
  for x in 61..64 { reshape(tab, :add, (x, 0), (x + 1, 0)) }
  expect tab.is_visible("Packing…")
  tab.reload()
  expect count(tab) >= 46
  expect shown(tab, ".ledger b").ends_with("| 2,199 squares")
}

test "the new floor is judged by its own area, and is searched too" {
  tab = open_with("#### ####", open_floor(12, 2))
  expect headline(tab) == "Exactly 3 bedrooms fit"
  reshape(tab, :add, (0, -1), (7, -1))
  expect headline(tab) == "At least 3 bedrooms fit"
  expect shown(tab, ".answer .badge") == "Best so far"
  expect shown(tab, ".ledger b") == "24 squares | 8 squares | 32 squares"

  tab.click("Undo")
  reshape(tab, :add, (12, 0), (15, 1))
  expect headline(tab) == "Exactly 4 bedrooms fit"
  expect shown(tab, ".ledger b") == "32 squares | 0 squares | 32 squares"
}

test "a copy that's been walled through or undermined is neither drawn nor counted" {
  tab = open_hall_of_51()
  before = drawn_copies(tab)
  reshape(tab, each(Work.wall_off, :cut), (25, 17), (26, 18))
  wait(1s)
  (floor, after) = (saved_floor(tab), drawn_copies(tab))
  check_packing(tab, after)
  expect after == saved_copies(tab)
  spared = before.count(squares => fits(squares, floor))
  expect spared < 51 and after.size >= spared
}

test "a hall gets its copies back if a wall is knocked through before it's packed" {
  tab = open_hall_of_51()
  reshape(tab, :wall_off, (0, 0), (13, 18))
  wait(each(0ms, 15ms))
  if each(false, true) { tab.reload() }
  expect tab.is_visible("Packing…")
  reshape(tab, :add, (26, 0), (27, 0))
  reshape(tab, :add, (14, 0), (0, 18))
  expect headline(tab) == "Exactly 51 bedrooms fit"
}

type Column = Int where -2 <= it <= 28
type Row = Int where -2 <= it <= 20
type Reach = Int where -3 <= it <= 3
type Change = drag(work: Work, x: Column, y: Row, right: Reach, down: Reach) | undo | redo

// A round of the search takes 10 ms in a test, and a new outline gets two.
type Pause = hurry | wait_one_round | wait_it_out | reload
type Steps = List<(Change, Pause)> where 1 <= it.size <= 6

test "no count ever shows that's below what still fits of the last one" (steps: Steps) {
  set_time_limit(120s)
  tab = open_hall_of_51()
  var owed = saved_copies(tab)
  for index, (change, pause) in steps {
    match change {
      :drag(work, x, y, right, down) => reshape(tab, work, (x, y), (x + right, y + down))
      :undo => if tab.is_enabled("Undo") { tab.click("Undo") }
      :redo => if tab.is_enabled("Redo") { tab.click("Redo") }
    }

    match pause {
      :hurry => {}
      :wait_one_round => wait(15ms)
      :wait_it_out => wait(1s)
      :reload => tab.reload()
    }

    if index == steps.size - 1 { expect headline(tab) != "Packing…" }
    if tab.is_visible("Packing…") { continue }
    (floor, copies) = (saved_floor(tab), saved_copies(tab))
    check_packing(tab, copies)
    expect copies.size >= owed.count(squares => fits(squares, floor))
    owed = copies
  }
}

test "a place that's reshaped while it's trying harder keeps what it has gained" {
  expect counts_after([
    (:try_harder(0), :wait_one_round),
    (:reshape(0, :wall_off, :east_end), :hurry),
    (:undo, :reload),
  ]) == [2, 6]
}

test "two places that pass through one outline are each offered the copies that they last showed" {
  expect counts_after([
    (:reshape(0, :cut, :pillar), :wait_it_out),
    (:add_place, :wait_it_out),
    (:reshape(0, :wall_off, :west_end), :hurry),
    (:reshape(2, :wall_off, :west_end), :hurry),
    (:reshape(2, :cut, :pillar), each(Afterward.hurry, :reload)),
    (:reshape(0, :add, :everything), :hurry),
  ]) == [2, 4, 6]
}
