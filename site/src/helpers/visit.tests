// A whole visit, with several places, bedrooms and tabs, which checks after each step that no place
// has lost a bedroom. It works out what's owed by geometry of its own, and uses none of the page's.
//
// A search would soon make up a loss on floors this small. So the logbook is read straight after
// each step, before any search has run.
import json
import test_tabs { BrowserTab, css, open_tab, role, wait }
import ../rules/building { Work }
import ../rules/catalog { rectangle }
import ../rules/grid { Block, Grid, Square }
import ../rules/logbook { Entry, Logbook }
import ../rules/packing { footprint }
import ../rules/pictures { by_rows, fits, open_floor }
import ../rules/placement { Placement }
import ../rules/plan { Plan }
import ../rules/project { Place }
import ../rules/puzzle { puzzle_name }
import ../rules/room { Room }
import ./acting { add_by_size, leave_paper, reshape, resketch, sketch, try_harder, type_size }
import ./opening { open_project, project_of }
import ./reading { numbers_in }
import ./saves { fill_logbook, filler, saved_book, saved_project, saved_text }

// There are few drags, so that outlines often come back, and two places often share one.
pub table Drag | from: (Int, Int) | to: (Int, Int) {
  everything   | (0, 0)           | (9, 6)
  west_end     | (0, 0)           | (1, 6)
  east_end     | (7, 0)           | (9, 6)
  pillar       | (4, 3)           | (4, 3)
}

// A cut from the left or the top moves the bedroom's corner. The last two leave it in pieces.
pub table Sketch | tool: Str   | from: (Int, Int) | to: (Int, Int) {
  widen          | "Add floor" | (1, 1)           | (4, 3)
  narrow         | "Cut away"  | (4, 1)           | (4, 3)
  trim_left      | "Cut away"  | (1, 1)           | (1, 3)
  trim_top       | "Cut away"  | (1, 1)           | (4, 1)
  nick           | "Cut away"  | (3, 3)           | (3, 3)
  add_nook       | "Add floor" | (2, 1)           | (2, 4)
  cut_stray      | "Cut away"  | (0, 0)           | (0, 0)
  add_stray      | "Add floor" | (0, 0)           | (0, 0)
  split          | "Cut away"  | (2, 1)           | (2, 4)
}

pub type Position = Int where 0 <= it <= 2

pub type Step =
  | reshape(Position, Work, Drag)
  | try_harder(Position)
  | remove(Position)
  | add_place
  | sketch(Sketch)
  | type_size(is_wide: Bool)
  | turn
  | switch_squares
  | furnish
  | undo
  | redo
  | fill_logbook
  | switch_tabs

// A round of the search takes 10 ms in a test. In a lost race, a tab that hasn't heard of the step
// saves the logbook as it was before.
pub type Afterward = hurry | wait_one_round | wait_it_out | reload | lose_a_race

pub data Outlines { room: List<Square>, plan: Plan }

pub data Visit {
  // The person is at the first of these.
  tabs: List<BrowserTab>,
  // The most copies that have been logged, for all that the page has to remember.
  records: Map<Outlines, Int> = Map(),
  // The squares of paper that the bedroom had when it was last whole, in reading order.
  last_whole: List<Square>,
  // The copies that each place last showed, by its id. Each lists where those squares landed.
  last_shown: Map<Int, List<List<Square>>> = Map(),
  grid: Grid = :half_meter,
  logbook_before_step: Text = "",
}

// Each place starts with a poor packing, so that trying harder has something to gain.
pub fn Visit.new() -> Visit {
  var project = project_of("### ### ###", open_floor(10, 7))
  project.add("Barn", :custom, rectangle(7, 7))
  room = project.bedroom.room()
  entries = project.places.map(place => Entry {
    puzzle: puzzle_name(room, place.plan),
    copies: [Placement(1, 0, :upright), Placement(4, 3, :upright)],
    rounds: 2,
  })

  tab = open_project(project, json.encode(Logbook { entries }))
  var visit = Visit { tabs: [tab], last_whole: project.bedroom.squares }
  visit.pause(:wait_it_out)
  visit
}

// Returns none if there are no places.
fn choose(tab: BrowserTab, position: Position) -> Text? {
  names = tab.texts(role(:tab))
  name = try names.get(position % max(names.size, 1))
  tab.click(role(:tab, name))
  name
}

pub fn Visit.take_step(edit self, step: Step) {
  tab = copy @tabs[0]
  @logbook_before_step = saved_text(tab, "packings")
  match step {
    :reshape(position, work, drag) => if choose(tab, position) is not none {
      reshape(tab, work, drag.from, drag.to)
    }
    :try_harder(position) => if choose(tab, position) is not none and tab.is_visible("Try harder") {
      tab.click("Try harder")
    }
    :remove(position) => if choose(tab, position) is some(name) { tab.click("Remove {name}") }
    :add_place => {
      add_by_size(tab, "5", "3.5")
      if tab.is_visible("Just show me") { tab.click("Just show me") }
    }
    :sketch(sketch) => {
      resketch(tab, sketch.tool, sketch.from, sketch.to)
      leave_paper(tab)
    }
    :type_size(is_wide) => type_size(tab, if is_wide { "2" } else { "1.5" }, "1.5")
    :turn => if tab.is_enabled("Turn it") { tab.click("Turn it") }
    :switch_squares => {
      tab.click(if @grid == :half_meter { "One-foot squares" } else { "Half-meter squares" })
      tab.click("Meters")
    }
    :furnish => tab.click("Cat")
    :undo => if tab.is_enabled("Undo") { tab.click("Undo") }
    :redo => if tab.is_enabled("Redo") { tab.click("Redo") }
    :fill_logbook => if not saved_book(tab).entries.has(filler) {
      fill_logbook(tab)
      @forget_earlier_outlines()
    }
    :switch_tabs => {
      if @tabs.size == 1 { @tabs.push(open_tab("/")) }
      @tabs.reverse()
    }
  }

  @check()
}

pub fn Visit.pause(edit self, afterward: Afterward) {
  match afterward {
    :hurry => return
    :wait_one_round => wait(15ms)
    :reload => @tabs[0].reload()
    :lose_a_race => {
      @pause(:wait_it_out)
      @tabs[0].store(:unsent, "packings", @logbook_before_step)
      @forget_earlier_outlines()
    }
    :wait_it_out => {
      wait(3s)
      expect not @tabs[0].is_visible("Packing…")
      expect @tabs.all(tab => tab.texts(css("tbody tr")) == @tabs[0].texts(css("tbody tr")))
    }
  }

  @check()
}

// The place's count in the table, if it has one.
fn shown_count(rows: [Text], place: Place) -> Int? {
  at = rows.find(place.name) else panic("every place has a row")
  (try rows.get(at + 1)).to_int()
}

pub fn Visit.check(edit self) {
  tab = copy @tabs[0]
  (project, book) = (saved_project(tab), saved_book(tab))
  rows = tab.texts(css("tbody .link, tbody b"))
  @last_shown.retain((id, _) => project.places.any(place => place.id == id))

  // After a switch of squares, only the records are owed.
  if project.bedroom.grid != @grid { @last_shown.clear() }
  @grid = project.bedroom.grid
  room = project.bedroom.room() catch _ {
    expect rows.size == project.places.size
    return
  }

  @follow_sketch(by_rows(project.bedroom.squares))
  for place in project.places {
    floor = place.plan.floor()
    copies = book.look_up(puzzle_name(room, place.plan)).copies.map(at => footprint(room, at))
    covered = copies.flat_map(squares => squares)
    expect copies.all(squares => fits(squares, floor)) and Set.of(covered).size == covered.size

    for earlier, record in @records {
      if earlier.plan == place.plan and fits_within(room, earlier.room) {
        expect copies.size >= record
      }
    }

    @records[Outlines { room: room.squares, plan: place.plan }] = copies.size

    owed = @last_shown.get(place.id) else []
    expect copies.size >= owed.count(squares => fits(squares, floor))
    count = shown_count(rows, place)
    expect count is none or count == copies.size
    @last_shown[place.id] = if count is none { owed } else { copies }
  }
}

fn turned_by(quarters: Int, squares: [Square]) -> List<Square> {
  var turned: List<Square> = squares
  for _ in 0..quarters { turned = turned.map(it => Square(-it.y, it.x)) }
  turned
}

// Whether the room is the other one, or what cuts could leave of it, any way up.
fn fits_within(room: Room, other: [Square]) -> Bool {
  first = room.squares[0]
  [0, 1, 2, 3].any(quarters => {
    turned = turned_by(quarters, other)
    turned.any(to => room.squares.all(it => turned.has(it.moved(to.x - first.x, to.y - first.y))))
  })
}

// If the bedroom has only lost squares since it was last whole, then so has each copy, and it's
// still owed where it stood. So is each copy of a bedroom that has only turned. One that's
// both may lie in its old copies in several ways, so those are owed if they fit as they were.
fn Visit.follow_sketch(edit self, sketched: [Square]) {
  for quarters in [0, 1, 3, 2] {
    turned = turned_by(quarters, @last_whole)
    if Room(turned) == Room(sketched) {
      (from, to) = (Block.around(turned), Block.around(sketched))
      @last_whole = turned.map(it => it.moved(to.x - from.x, to.y - from.y))
      break
    }
  }

  kept = sketched.filter_map(square => @last_whole.find(square))
  if not fits_within(Room(sketched), @last_whole) { @last_shown.clear() }
  area = @last_whole.size
  for _, edit copies in @last_shown {
    if kept.size == sketched.size and copies.all(landed => landed.size == area) {
      copies = copies.map(landed => kept.map(at => landed[at]))
    }
  }

  @last_whole = sketched
}

// The page may now forget the outlines that have been left. It's still held to those that are
// drawn, even after they've been left in their turn.
fn Visit.forget_earlier_outlines(edit self) {
  project = saved_project(@tabs[0])
  room = Room(@last_whole).squares
  @records.retain((it, _) => it.room == room and project.places.any(place => place.plan == it.plan))
}

// Returns the counts at the end, from the smallest floor to the largest.
pub fn counts_after(steps: [(Step, Afterward)]) -> List<Int> {
  var visit = Visit()
  for (step, afterward) in steps {
    visit.take_step(step)
    visit.pause(afterward)
  }

  visit.pause(:wait_it_out)
  numbers_in(visit.tabs[0].texts(css("tbody b")).join(" "))
}

// Cuts away the sketch's last square that has such a number of neighbors.
pub fn Visit.cut_where(edit self, is_wanted: fn(Int) -> Bool) {
  tab = copy @tabs[0]
  squares = saved_project(tab).bedroom.squares
  square = squares.last_where(it => is_wanted(it.neighbors().count(next => squares.has(next))))
    else panic("the sketch has such a square")
  resketch(tab, "Cut away", (square.x, square.y), (square.x, square.y))
  leave_paper(tab)
  @check()
}
