// Whole visits, with several places, bedrooms and tabs, in which no place may lose a bedroom.
//
// A search would soon make up a loss on floors this small. So the logbook is read straight after
// each step, before any search has run.
import json
import test_tabs { BrowserTab, css, open_tab, role, wait }
import ../helpers/acting {
  add_by_size, leave_paper, reshape, resketch, sketch, try_harder, type_size,
}
import ../helpers/opening { open_out_of_earshot, open_project, project_of }
import ../helpers/reading { numbers_in }
import ../helpers/saves {
  fill_logbook, filler, pass_on_saves, saved_book, saved_project, saved_text,
}
import ../rules/building { Work }
import ../rules/catalog { rectangle }
import ../rules/grid { Block, Grid, Square }
import ../rules/logbook { Entry, Logbook }
import ../rules/packing { footprint }
import ../rules/pictures { fits, open_floor }
import ../rules/placement { Placement }
import ../rules/plan { Plan }
import ../rules/project { Place }
import ../rules/room { Room }
import ./results { puzzle_name }

with test_tabs

// There are few drags, so that outlines often come back, and two places often share one.
table Drag   | from: (Int, Int) | to: (Int, Int) {
  everything | (0, 0)           | (9, 6)
  west_end   | (0, 0)           | (1, 6)
  east_end   | (7, 0)           | (9, 6)
  pillar     | (4, 3)           | (4, 3)
}

// A cut from the left or the top moves the bedroom's corner. The last two leave it in pieces.
table Sketch | tool: Str   | from: (Int, Int) | to: (Int, Int) {
  widen      | "Add floor" | (1, 1)           | (4, 3)
  narrow     | "Cut away"  | (4, 1)           | (4, 3)
  trim_left  | "Cut away"  | (1, 1)           | (1, 3)
  trim_top   | "Cut away"  | (1, 1)           | (4, 1)
  nick       | "Cut away"  | (3, 3)           | (3, 3)
  add_nook   | "Add floor" | (2, 1)           | (2, 4)
  cut_stray  | "Cut away"  | (0, 0)           | (0, 0)
  add_stray  | "Add floor" | (0, 0)           | (0, 0)
  split      | "Cut away"  | (2, 1)           | (2, 4)
}

type Position = Int where 0 <= it <= 2

type Step =
  | reshape(Position, Work, Drag)
  | try_harder(Position)
  | remove(Position)
  | add_place
  | sketch(Sketch)
  | type_size(is_wide: Bool)
  | turn
  | switch_squares
  | furnish
  | undo
  | redo
  | fill_logbook
  | switch_tabs

// A round of the search takes 10 ms in a test. In a lost race, a tab that hasn't heard of the step
// saves the logbook as it was before.
type Afterward = hurry | wait_one_round | wait_it_out | reload | lose_a_race

data Outlines { room: List<Square>, plan: Plan }

type Visit {
  // The person is at the first of these.
  tabs: List<BrowserTab>,
  // The most copies that have been logged, for all that the page has to remember.
  records: Map<Outlines, Int> = Map(),
  // The squares of paper that the bedroom had when it was last whole, in reading order.
  last_whole: List<Square>,
  // The copies that each place last showed, by its id. Each lists where those squares landed.
  last_shown: Map<Int, List<List<Square>>> = Map(),
  grid: Grid = :half_meter,
  logbook_before_step: Text = "",
}

// Each place starts with a poor packing, so that trying harder has something to gain.
fn Visit.new() -> Visit {
  var project = project_of("### ### ###", open_floor(10, 7))
  project.add("Barn", :custom, rectangle(7, 7))
  room = project.bedroom.room()
  entries = project.places.map(place => Entry {
    puzzle: puzzle_name(room, place.plan),
    copies: [Placement(1, 0, :upright), Placement(4, 3, :upright)],
    rounds: 2,
  })

  tab = open_project(project, json.encode(Logbook { entries }))
  var visit = Visit { tabs: [tab], last_whole: project.bedroom.squares }
  visit.pause(:wait_it_out)
  visit
}

// Returns none if there are no places.
fn choose(tab: BrowserTab, position: Position) -> Text? {
  names = tab.texts(role(:tab))
  name = try names.get(position % max(names.size, 1))
  tab.click(role(:tab, name))
  name
}

fn Visit.take_step(edit self, step: Step) {
  tab = copy @tabs[0]
  @logbook_before_step = saved_text(tab, "packings")
  match step {
    :reshape(position, work, drag) => if choose(tab, position) is not none {
      reshape(tab, work, drag.from, drag.to)
    }
    :try_harder(position) => if choose(tab, position) is not none and tab.is_visible("Try harder") {
      tab.click("Try harder")
    }
    :remove(position) => if choose(tab, position) is some(name) { tab.click("Remove {name}") }
    :add_place => {
      add_by_size(tab, "5", "3.5")
      if tab.is_visible("Just show me") { tab.click("Just show me") }
    }
    :sketch(sketch) => {
      resketch(tab, sketch.tool, sketch.from, sketch.to)
      leave_paper(tab)
    }
    :type_size(is_wide) => type_size(tab, if is_wide { "2" } else { "1.5" }, "1.5")
    :turn => if tab.is_enabled("Turn it") { tab.click("Turn it") }
    :switch_squares => {
      tab.click(if @grid == :half_meter { "One-foot squares" } else { "Half-meter squares" })
      tab.click("Meters")
    }
    :furnish => tab.click("Cat")
    :undo => if tab.is_enabled("Undo") { tab.click("Undo") }
    :redo => if tab.is_enabled("Redo") { tab.click("Redo") }
    :fill_logbook => if not saved_book(tab).entries.has(filler) {
      fill_logbook(tab)
      @forget_earlier_outlines()
    }
    :switch_tabs => {
      if @tabs.size == 1 { @tabs.push(open_tab("/")) }
      @tabs.reverse()
    }
  }

  @check()
}

fn Visit.pause(edit self, afterward: Afterward) {
  match afterward {
    :hurry => return
    :wait_one_round => wait(15ms)
    :reload => @tabs[0].reload()
    :lose_a_race => {
      @pause(:wait_it_out)
      @tabs[0].store(:unsent, "packings", @logbook_before_step)
      @forget_earlier_outlines()
    }
    :wait_it_out => {
      wait(3s)
      expect not @tabs[0].is_visible("Packing…")
      expect @tabs.all(tab => tab.texts(css("tbody tr")) == @tabs[0].texts(css("tbody tr")))
    }
  }

  @check()
}

// The place's count in the table, if it has one.
fn shown_count(rows: [Text], place: Place) -> Int? {
  at = rows.find(place.name) else panic("every place has a row")
  (try rows.get(at + 1)).to_int()
}

fn Visit.check(edit self) {
  tab = copy @tabs[0]
  (project, book) = (saved_project(tab), saved_book(tab))
  rows = tab.texts(css("tbody .link, tbody b"))
  @last_shown.retain((id, _) => project.places.any(place => place.id == id))

  // After a switch of squares, only the records are owed.
  if project.bedroom.grid != @grid { @last_shown.clear() }
  @grid = project.bedroom.grid
  room = project.bedroom.room() catch _ {
    expect rows.size == project.places.size
    return
  }

  @follow_sketch(project.bedroom.squares.sorted_by(it => (it.y, it.x)))
  for place in project.places {
    floor = place.plan.floor()
    copies = book.look_up(puzzle_name(room, place.plan)).copies.map(at => footprint(room, at))
    covered = copies.flat_map(squares => squares)
    expect copies.all(squares => fits(squares, floor)) and Set.of(covered).size == covered.size

    for earlier, record in @records {
      if earlier.plan == place.plan and fits_within(room, earlier.room) {
        expect copies.size >= record
      }
    }

    @records[Outlines { room: room.squares, plan: place.plan }] = copies.size

    owed = @last_shown.get(place.id) else []
    expect copies.size >= owed.count(squares => fits(squares, floor))
    count = shown_count(rows, place)
    expect count is none or count == copies.size
    @last_shown[place.id] = if count is none { owed } else { copies }
  }
}

fn turned_by(quarters: Int, squares: [Square]) -> List<Square> {
  var turned: List<Square> = squares
  for _ in 0..quarters { turned = turned.map(it => Square(-it.y, it.x)) }
  turned
}

// Whether the room is the other one, or what cuts could leave of it, any way up.
fn fits_within(room: Room, other: [Square]) -> Bool {
  first = room.squares[0]
  [0, 1, 2, 3].any(quarters => {
    turned = turned_by(quarters, other)
    turned.any(to => room.squares.all(it => turned.has(it.moved(to.x - first.x, to.y - first.y))))
  })
}

// If the bedroom has only lost squares since it was last whole, then so has each copy, and it's
// still owed where it stood. So is each copy of a bedroom that has only turned. One that's
// both may lie in its old copies in several ways, so those are owed if they fit as they were.
fn Visit.follow_sketch(edit self, sketched: [Square]) {
  for quarters in [0, 1, 3, 2] {
    turned = turned_by(quarters, @last_whole)
    if Room(turned) == Room(sketched) {
      (from, to) = (Block.around(turned), Block.around(sketched))
      @last_whole = turned.map(it => it.moved(to.x - from.x, to.y - from.y))
      break
    }
  }

  kept = sketched.filter_map(square => @last_whole.find(square))
  if not fits_within(Room(sketched), @last_whole) { @last_shown.clear() }
  area = @last_whole.size
  for _, edit copies in @last_shown {
    if kept.size == sketched.size and copies.all(landed => landed.size == area) {
      copies = copies.map(landed => kept.map(at => landed[at]))
    }
  }

  @last_whole = sketched
}

// The page may now forget the outlines that have been left. It's still held to those that are
// drawn, even after they've been left in their turn.
fn Visit.forget_earlier_outlines(edit self) {
  project = saved_project(@tabs[0])
  room = Room(@last_whole).squares
  @records.retain((it, _) => it.room == room and project.places.any(place => place.plan == it.plan))
}

// Returns the counts at the end, from the smallest floor to the largest.
fn counts_after(steps: [(Step, Afterward)]) -> List<Int> {
  var visit = Visit()
  for (step, afterward) in steps {
    visit.take_step(step)
    visit.pause(afterward)
  }

  visit.pause(:wait_it_out)
  numbers_in(visit.tabs[0].texts(css("tbody b")).join(" "))
}

test "what trying harder gained comes back with a removed place, or an earlier bedroom" {
  detour = each(Step.remove(0), :sketch(:widen), :sketch(:split))

  // The barn held four of the wider bedroom, and keeps those when Undo narrows it.
  in_barn = if detour == :sketch(:widen) { 4 } else { 2 }
  expect counts_after([(:try_harder(0), :wait_it_out), (detour, :wait_it_out), (:undo, :reload)])
    == [in_barn, 6]
}

test "a place that's reshaped while it's trying harder keeps what it has gained" {
  expect counts_after([
    (:try_harder(0), :wait_one_round),
    (:reshape(0, :wall_off, :east_end), :hurry),
    (:undo, :reload),
  ]) == [2, 6]
}

test "a full logbook drops no place's packing, whichever place is being packed" {
  expect counts_after([
    (:fill_logbook, :hurry),
    (:try_harder(0), :wait_it_out),
    (:fill_logbook, :hurry),
    (:reshape(0, :wall_off, :east_end), :reload),
  ]) == [2, 6]
}

test "a full logbook drops what was left longest ago, and not what was packed longest ago" {
  expect counts_after([
    (:fill_logbook, :hurry),
    (:remove(0), :hurry),
    (:reshape(0, :cut, :pillar), :hurry),
    (:undo, :hurry),
    (:undo, :hurry),
  ]) == [2, 2]
}

test "two tabs that try harder at once keep each other's gains" {
  expect counts_after([
    (:try_harder(0), :hurry), (:switch_tabs, :hurry), (:try_harder(1), :wait_it_out),
    (:furnish, :reload),
  ]) == [4, 6]
}

test "a lost race costs no place what it has gained or carried" {
  expect counts_after([
    (:try_harder(0), :lose_a_race),
    (:reshape(0, :wall_off, :east_end), :lose_a_race),
    (:furnish, :reload),
  ]) == [2, 6]
}

test "two places that pass through one outline are each offered the copies that they last showed" {
  expect counts_after([
    (:reshape(0, :cut, :pillar), :wait_it_out),
    (:add_place, :wait_it_out),
    (:reshape(0, :wall_off, :west_end), :hurry),
    (:reshape(2, :wall_off, :west_end), :hurry),
    (:reshape(2, :cut, :pillar), each(Afterward.hurry, :reload)),
    (:reshape(0, :add, :everything), :hurry),
  ]) == [2, 4, 6]
}

// Without its east end, the hall has the barn's outline, whose count is ready but can't be shown.
test "a place is offered what it last showed, whatever it has been while the bedroom was in pieces" {
  expect counts_after([
    (:reshape(0, :cut, :pillar), :wait_it_out),
    (:sketch(:add_stray), :hurry),
    (:reshape(0, :cut, :east_end), each(Afterward.hurry, :reload)),
    (each(Step.fill_logbook, :switch_tabs), :hurry),
    (:reshape(1, :cut, :pillar), :hurry),
    (:reshape(0, :add, :everything), :hurry),
    (:sketch(:cut_stray), :hurry),
  ]) == [4, 6]
}

test "Undo through a spell in pieces carries the copies of the whole bedroom that was seen last" {
  expect counts_after([
    (:sketch(:add_stray), :hurry),
    (:sketch(:widen), :hurry),
    (:sketch(:cut_stray), :wait_it_out),
    (:undo, :hurry),
    (:undo, :hurry),
    (:undo, :reload),
  ]) == [4, 5]
}

test "a switch of squares keeps the records of both, over a reload and in another tab" {
  expect counts_after([
    (:try_harder(0), :wait_it_out),
    (:switch_squares, :wait_it_out),
    (:switch_tabs, :hurry),
    (:switch_squares, :reload),
    (:switch_squares, :hurry),
    (:undo, :reload),
  ]) == [2, 6]
}

test "on one-foot squares too, reshaping, a smaller bedroom and a spell in pieces keep the copies" {
  expect counts_after([
    (:switch_squares, :hurry),
    (:type_size(true), :wait_it_out),
    (:reshape(0, :cut, :pillar), :hurry),
    (:sketch(:add_stray), :reload),
    (:reshape(0, :add, :everything), :hurry),
    (:sketch(:cut_stray), :hurry),
    (:type_size(false), each(Afterward.hurry, :reload)),
  ]) == [4, 6]
}

test "a turn keeps what trying harder gained, through quick changes, another tab and a reload" {
  expect counts_after([
    (:sketch(:nick), :wait_it_out),
    (:try_harder(0), :wait_one_round),
    (:turn, each(Afterward.hurry, :lose_a_race)),
    (:reshape(0, :cut, :pillar), :hurry),
    (:turn, :hurry),
    (:switch_tabs, :hurry),
    (:reshape(0, :add, :everything), :hurry),
    (:turn, :reload),
  ]) == [5, 7]
}

test "a place that's away while the bedroom turns gets its best packing back" {
  (away, back) = each(
    (Step.remove(0), Step.add_place),
    (Step.reshape(0, :cut, :east_end), Step.reshape(0, :add, :everything)),
  )

  var steps: List<(Step, Afterward)> = [(:sketch(:nick), :wait_it_out), (away, :wait_it_out)]
  for _ in 0..each(1..4) { steps.push((:turn, :hurry)) }
  _ = counts_after(steps + [(each(Step.furnish, :switch_tabs), :reload), (back, :hurry)])
}

// The bedroom has five squares to spare, and no turn leaves it as it was.
test "a spell in pieces costs no copies, whatever the order of its cuts, turns and reshapings" {
  var visit = Visit()
  for step in [Step.sketch(:widen), :sketch(:add_nook), :sketch(:add_stray)] {
    visit.take_step(step)
    visit.pause(:wait_it_out)
  }

  for _ in 0..3 {
    match each(Mishap.turn, :cut_end, :demolish) {
      :turn => visit.take_step(:turn)
      :cut_end => visit.cut_where(neighbors => 1 <= neighbors <= 2)
      :demolish => visit.take_step(:reshape(0, :cut, :pillar))
    }
  }

  visit.cut_where(neighbors => neighbors == 0)
  visit.pause(:wait_it_out)
}

type Mishap = turn | cut_end | demolish

// Cuts away the sketch's last square that has such a number of neighbors.
fn Visit.cut_where(edit self, is_wanted: fn(Int) -> Bool) {
  tab = copy @tabs[0]
  squares = saved_project(tab).bedroom.squares
  square = squares.last_where(it => is_wanted(it.neighbors().count(next => squares.has(next))))
    else panic("the sketch has such a square")
  resketch(tab, "Cut away", (square.x, square.y), (square.x, square.y))
  leave_paper(tab)
  @check()
}

test "a smaller bedroom keeps a larger one's copies, whatever came between the two" {
  between: List<Step> = each(
    [:remove(0), :sketch(:nick), :add_place],
    [:sketch(:add_stray), :sketch(:trim_top), :sketch(:cut_stray), :undo, :undo],
    [:sketch(:add_stray), :remove(0), :sketch(:add_nook), :sketch(:cut_stray), :undo, :undo, :undo],
    [:switch_squares, :turn, :switch_squares],
  )

  pause = each(Afterward.hurry, :wait_it_out)
  var steps: List<(Step, Afterward)> = [(:sketch(:widen), :wait_it_out)]
  steps.append(between.map(step => (step, pause)))
  _ = counts_after(steps + [(:sketch(:trim_left), :hurry), (:sketch(:cut_stray), :reload)])
}

test "no change in a tab that hasn't heard of a gain costs a place that gain" {
  changes: List<Step> = each(
    [:turn],
    [:sketch(:nick)],
    [:reshape(0, :cut, :pillar)],
    [:sketch(:add_stray), :turn],
    [:sketch(:nick), :turn, :reshape(0, :wall_off, :east_end)],
    [:remove(0)],
    [:sketch(:widen)],
    [:switch_squares],
  )

  // Both tabs start from a project that the page has saved itself.
  var visit = Visit()
  visit.take_step(:furnish)
  visit.pause(:reload)
  var busy = Visit { tabs: [open_out_of_earshot(visit.tabs[0])], last_whole: visit.last_whole }
  visit.take_step(:try_harder(0))
  visit.pause(:wait_it_out)
  expect [visit, busy].map(it => it.tabs[0].texts(css("tbody b"))) == [["2", "6"], ["2", "2"]]

  for change in changes { busy.take_step(change) }
  is_project_first = each(false, true)
  pass_on_saves(busy.tabs[0], visit.tabs[0], is_project_first)
  visit.check()

  // The gain is still there once the changes have been undone, even by a tab that has forgotten it.
  visit.pause(:reload)
  for _ in changes { busy.take_step(:undo) }
  visit.tabs[0].store(:unsent, "project", saved_text(busy.tabs[0], "project"))
  visit.check()
}

type Steps = List<(Step, Afterward)> where 4 <= it.size <= 10

test "no visit loses a bedroom that the page should have kept" (steps: Steps) {
  set_time_limit(120s)
  _ = counts_after(steps)
}

// These are the steps that matter most to a bedroom that's being corrected.
type Correction = sketch(Sketch) | turn | reshape(Work, Drag) | undo | redo
type Corrections = List<(Correction, Afterward)> where 2 <= it.size <= 5

test "no run of corrections loses a bedroom that still fits" (
  corrections: Corrections,
  has_stray: Bool,
) {
  set_time_limit(120s)
  var steps: List<(Step, Afterward)> = [(:sketch(:widen), :wait_it_out)]
  if has_stray { steps.push((:sketch(:add_stray), :hurry)) }
  for (correction, afterward) in corrections {
    step: Step = match correction {
      :sketch(sketch) => :sketch(sketch)
      :reshape(work, drag) => :reshape(0, work, drag)
      :turn => :turn
      :undo => :undo
      :redo => :redo
    }

    steps.push((step, afterward))
  }

  if has_stray { steps.push((:sketch(:cut_stray), :hurry)) }
  _ = counts_after(steps)
}
