// Reshaping a place costs only the copies that the change runs into.
import json
import test_tabs { BrowserTab, css, open_tab, role, wait }
import ../rules/bedroom { Bedroom }
import ../rules/building { Work }
import ../rules/floor { Floor }
import ../rules/grid { Block, Square }
import ../rules/pictures { open_floor }
import ../rules/project { Project }
import ../visitor { headline, numbers_in, open_project, open_with, reshape, shown, squares_of_copy }

with test_tabs

fn count(tab: BrowserTab) -> Int { numbers_in(headline(tab))[0] }

fn try_harder(tab: BrowserTab) -> Int {
  wait(1s)
  tab.click("Try harder")
  count(tab)
}

// The first search of the gym, or of anything much like it, finds only 44.
fn open_gym_of_46() -> BrowserTab {
  tab = open_tab("/")
  expect try_harder(tab) == 46
  tab
}

test "a gym with one more square keeps its bedrooms, through a reload too" {
  tab = open_gym_of_46()
  reshape(tab, :add, (61, 0), (62, 0))
  extended = count(tab)
  expect extended >= 46
  expect shown(tab, ".ledger b").ends_with("| 2,197 squares")
  tab.reload()
  expect count(tab) == extended
}

test "an extended pool keeps its bedrooms, and Redo brings along those gained since" {
  tab = open_tab("/")
  for step in ["Add a place", "Add Olympic pool", "Just show me"] { tab.click(step) }
  expect count(tab) == 102
  reshape(tab, :add, (99, 0), (100, 0))
  expect count(tab) >= 102
  expect shown(tab, ".ledger b").ends_with("| 5,001 squares")

  tab.click("Undo")
  expect try_harder(tab) == 104
  tab.click("Redo")
  expect count(tab) >= 104
}

test "demolishing a square costs only the copy that stood on it" {
  tab = open_gym_of_46()
  reshape(tab, :cut, (61, 33), (61, 33))
  expect count(tab) >= 45
  expect shown(tab, ".ledger b").ends_with("| 2,195 squares")
  tab.click("Undo")
  expect count(tab) >= 46
}

test "a maximum stays one if the larger floor still proves it" {
  bedroom = Bedroom { squares: Block(0, 0, 7, 9).squares() }
  tab = open_project(Project { ..Project.example(), bedroom })
  tab.click(role(:tab, "Soccer field"))
  expect try_harder(tab) == 453
  reshape(tab, :add, (209, 0), (210, 0))
  expect headline(tab) == "Exactly 453 bedrooms fit"
  expect shown(tab, ".answer .badge") == "Proved maximum"
  expect shown(tab, ".ledger b") == "28,539 squares | 22 squares | 28,561 squares"
}

test "a reload straight after three quick extensions loses nothing" {
  tab = open_gym_of_46()
  for x in 61..64 { reshape(tab, :add, (x, 0), (x + 1, 0)) }
  expect tab.is_visible("Packing…")
  tab.reload()
  expect count(tab) >= 46
  expect shown(tab, ".ledger b").ends_with("| 2,199 squares")
}

test "the new floor is judged by its own area, and is searched too" {
  tab = open_with("#### ####", open_floor(12, 2))
  expect headline(tab) == "Exactly 3 bedrooms fit"
  reshape(tab, :add, (0, -1), (7, -1))
  expect headline(tab) == "At least 3 bedrooms fit"
  expect shown(tab, ".answer .badge") == "Best so far"
  expect shown(tab, ".ledger b") == "24 squares | 8 squares | 32 squares"

  tab.click("Undo")
  reshape(tab, :add, (12, 0), (15, 1))
  expect headline(tab) == "Exactly 4 bedrooms fit"
  expect shown(tab, ".ledger b") == "32 squares | 0 squares | 32 squares"
}

type Column = Int where -2 <= it <= 28
type Row = Int where -2 <= it <= 20
type Reach = Int where -3 <= it <= 3
type Change = drag(work: Work, x: Column, y: Row, right: Reach, down: Reach) | undo | redo

// A round of the search takes 10 ms in a test, and a new outline gets two.
type Afterward = hurry | wait_one_round | wait_it_out | reload
type Steps = List<(Change, Afterward)> where 1 <= it.size <= 6

fn saved_floor(tab: BrowserTab) -> Floor {
  json.decode<Project>(tab.stored(:local, "project") else "").places[0].plan.floor()
}

fn fits(squares: [Square], floor: Floor) -> Bool {
  spaces = Set.of(squares.map(square => floor.spaces.get(square)))
  spaces.size == 1 and not spaces.has(none)
}

// The squares of each copy that's drawn. It checks that they fit, and that the figures agree.
fn drawn_copies(tab: BrowserTab) -> List<List<Square>> {
  copies = List.filled_by(tab.count(css(".copy")), index => squares_of_copy(tab, index + 1))
  (floor, covered) = (saved_floor(tab), copies.flat_map(squares => squares))
  expect copies.all(squares => fits(squares, floor)) and Set.of(covered).size == covered.size
  expect numbers_in(tab.texts(css(".answer h2, .ledger b, tbody b")).join(" "))
    == [copies.size, covered.size, floor.area() - covered.size, floor.area(), copies.size]
  copies
}

test "no count ever shows that's below what still fits of the last one" (steps: Steps) {
  set_time_limit(120s)

  // This packing is so tight that a first search seldom matches it, so a lost copy shows.
  tab = open_with("##### ####. #....", open_floor(27, 19))
  expect try_harder(tab) == 51

  var owed = drawn_copies(tab)
  for index, (change, afterward) in steps {
    match change {
      :drag(work, x, y, right, down) => reshape(tab, work, (x, y), (x + right, y + down))
      :undo => if tab.is_enabled("Undo") { tab.click("Undo") }
      :redo => if tab.is_enabled("Redo") { tab.click("Redo") }
    }

    match afterward {
      :hurry => {}
      :wait_one_round => wait(15ms)
      :wait_it_out => wait(1s)
      :reload => tab.reload()
    }

    if index == steps.size - 1 { expect headline(tab) != "Packing…" }
    if tab.is_visible("Packing…") { continue }
    (floor, drawn) = (saved_floor(tab), drawn_copies(tab))
    expect drawn.size >= owed.count(squares => fits(squares, floor))
    owed = drawn
  }
}
