// A spell in which the bedroom isn't whole costs no copies.
import test_tabs
import ../helpers/acting {
  add_stray, cut_corner, cut_stray, drag_by_keys, leave_paper, reshape, resketch,
}
import ../helpers/opening { open_gym_of_46, open_hall_of_51, open_with }
import ../helpers/reading { count, headline, ledger, shown, sketched_squares }
import ../helpers/saves { saved_book, saved_copies }
import ../helpers/visit { Afterward, Step, Visit, counts_after }
import ../rules/pictures { open_floor }

with test_tabs

test "a gym that's extended while the bedroom is in pieces keeps its bedrooms, through a reload" {
  set_time_limit(120s)
  tab = open_gym_of_46()
  add_stray(tab)
  reshape(tab, :add, (62, 0), (62, 0))
  tab.reload()
  expect headline(tab) == "Your bedroom is in pieces" and shown(tab, "tbody b") == ""
  cut_stray(tab)
  expect count(tab) >= 46 and ledger(tab)[2] == 2197
}

test "a bedroom that gets smaller while it's in pieces fits as many times" {
  set_time_limit(120s)
  tab = open_gym_of_46()
  add_stray(tab)
  cut_corner(tab)
  cut_stray(tab)
  expect count(tab) >= 46
}

test "a bedroom that's cleared and sketched again elsewhere keeps a reshaped hall's copies" {
  tab = open_with("### ### ###", open_floor(5, 5))
  expect count(tab) == 1
  before = saved_copies(tab)
  tab.click("Clear")
  reshape(tab, :add, (-1, 0), (-1, 4))
  resketch(tab, "Add floor", (7, 6), (9, 8))
  expect tab.is_visible("Packing…") and saved_copies(tab) == before
}

test "a bedroom that's turned and cut while it's in pieces fits as many times, in either order" {
  set_time_limit(120s)
  tab = open_gym_of_46()
  add_stray(tab)
  is_cut_first = each(false, true)
  if is_cut_first { resketch(tab, "Cut away", (10, 8), (10, 8)) }
  leave_paper(tab)
  tab.click("Turn it")
  tab.click("Cut away")
  if not is_cut_first { drag_by_keys(tab, ".sketch .sketchpad", (0, 10), (0, 10)) }
  drag_by_keys(tab, ".sketch .sketchpad", (8, 0), (8, 0))
  expect shown(tab, ".size span").starts_with("42 squares") and count(tab) >= 46
}

test "turns while the bedroom is in pieces cost no copies, though the hall is extended" {
  tab = open_hall_of_51()
  resketch(tab, "Add floor", (0, 0), (0, 0))
  leave_paper(tab)
  for _ in 0..each(1..4) { tab.click("Turn it") }
  reshape(tab, :add, (26, 0), (27, 0))
  stray = sketched_squares(tab)
      .first_where(it => not it.neighbors().any(next => sketched_squares(tab).has(next)))
    else panic("it's in pieces")
  resketch(tab, "Cut away", (stray.x, stray.y), (stray.x, stray.y))

  // No time has passed, so no search has run.
  expect tab.is_visible("Exactly 51 bedrooms fit")
}

test "a switch and back while the bedroom is in pieces costs no copies" {
  tab = open_hall_of_51()
  resketch(tab, "Add floor", (9, 9), (9, 9))
  reshape(tab, :add, (26, 0), (27, 0))
  logged = saved_book(tab).entries.size
  tab.click("One-foot squares")
  expect headline(tab) == "Your bedroom is in pieces" and saved_book(tab).entries.size == logged
  tab.click(each("Undo", "Half-meter squares"))
  resketch(tab, "Cut away", (1, 3), (9, 9))
  expect tab.is_visible("Packing…") and saved_copies(tab).size == 51
}

// Without its east end, the hall has the barn's outline, whose count is ready but can't be shown.
test "a place is offered what it last showed, whatever it has been while the bedroom was in pieces" {
  expect counts_after([
    (:reshape(0, :cut, :pillar), :wait_it_out),
    (:sketch(:add_stray), :hurry),
    (:reshape(0, :cut, :east_end), each(Afterward.hurry, :reload)),
    (each(Step.fill_logbook, :switch_tabs), :hurry),
    (:reshape(1, :cut, :pillar), :hurry),
    (:reshape(0, :add, :everything), :hurry),
    (:sketch(:cut_stray), :hurry),
  ]) == [4, 6]
}

test "Undo through a spell in pieces carries the copies of the whole bedroom that was seen last" {
  expect counts_after([
    (:sketch(:add_stray), :hurry),
    (:sketch(:widen), :hurry),
    (:sketch(:cut_stray), :wait_it_out),
    (:undo, :hurry),
    (:undo, :hurry),
    (:undo, :reload),
  ]) == [4, 5]
}

type Mishap = turn | cut_end | demolish

// The bedroom has five squares to spare, and no turn leaves it as it was.
test "a spell in pieces costs no copies, whatever the order of its cuts, turns and reshapings" {
  var visit = Visit()
  for step in [Step.sketch(:widen), :sketch(:add_nook), :sketch(:add_stray)] {
    visit.take_step(step)
    visit.pause(:wait_it_out)
  }

  for _ in 0..3 {
    match each(Mishap.turn, :cut_end, :demolish) {
      :turn => visit.take_step(:turn)
      :cut_end => visit.cut_where(neighbors => 1 <= neighbors <= 2)
      :demolish => visit.take_step(:reshape(0, :cut, :pillar))
    }
  }

  visit.cut_where(neighbors => neighbors == 0)
  visit.pause(:wait_it_out)
}
