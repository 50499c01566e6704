// A saved packing comes back when a place has its floor again, and the bedroom fits inside its
// room.
import test_tabs { BrowserTab, css, wait }
import ../helpers/acting {
  add_from_catalog, add_stray, cut_corner, cut_stray, drag_by_keys, leave_paper, reshape, resketch,
  sketch,
}
import ../helpers/opening { open_gym_of_46, open_hall_of_51, open_with }
import ../helpers/reading { count, headline, ledger, shown }
import ../helpers/saves { log_for_hall, saved_copies }
import ../helpers/visit { Afterward, Step, counts_after }
import ../rules/pictures { open_floor }
import ../rules/placement { Placement }

with test_tabs

test "a packing outlasts new furniture, and comes back with its outline" {
  tab = open_with("### ### ###", open_floor(5, 5))

  // No search would leave its copy in the middle of the floor.
  log_for_hall(tab, [Placement(1, 1, :upright)])
  tab.reload()
  sketch(tab, (1, 1), (5, 5))
  expect headline(tab) == "Exactly 1 bedroom fits"
  tab.click("Undo")
  tab.click("Cat")
  wait(1s)
  expect (tab.attribute(css(".copy"), "style") else "").contains("translate(1px, 1px)")
}

test "a hall's own packing stays, if it beats the copies that Undo brings" {
  tab = open_hall_of_51()
  reshape(tab, :cut, (0, 0), (13, 18))
  expect count(tab) < 25
  tab.click("Undo")
  expect count(tab) == 51
}

test "a removed gym gets its best packing back, whichever way up the bedroom is by then" {
  set_time_limit(120s)
  tab = open_gym_of_46()
  answer = shown(tab, ".answer")
  tab.click("Remove School gym")
  for _ in 0..each(1..4) { tab.click("Turn it") }
  add_from_catalog(tab, "School gym")
  expect shown(tab, ".answer") == answer
}

// The example after one turn.
fn draw_turned_example(tab: BrowserTab) {
  tab.click("Clear")
  resketch(tab, "Add floor", (1, 1), (7, 4))
  drag_by_keys(tab, ".sketch .sketchpad", (1, 5), (5, 7))
}

type Detour = wider_bedroom | shorter_gym | other_squares | new_sketch

test "the gym's best packing comes back, however the bedroom came to be the other way up" {
  set_time_limit(120s)
  tab = open_gym_of_46()
  match Detour.all[each(0..4)] {
    :wider_bedroom => {
      resketch(tab, "Add floor", (8, 3), (8, 3))
      leave_paper(tab)
      tab.click("Turn it")
      tab.reload()
      resketch(tab, "Cut away", (9, 6), (9, 6))
    }
    :shorter_gym => {
      reshape(tab, :cut, (58, 0), (61, 33))
      expect count(tab) < 46
      tab.click("Turn it")
      reshape(tab, :add, (58, 0), (61, 33))
    }
    :other_squares => for step in ["One-foot squares", "Turn it", "Half-meter squares"] {
      tab.click(step)
    }
    :new_sketch => draw_turned_example(tab)
  }

  expect count(tab) >= 46
  expect shown(tab, ".size span").starts_with("43 squares")
  expect shown(tab, ".ledger b").ends_with("| 2,196 squares")
}

test "a mirror image is a different room, and is packed afresh" {
  tab = open_hall_of_51()
  tab.click("Clear")
  resketch(tab, "Add floor", (1, 1), (5, 1))
  for (from, to) in [((2, 2), (5, 2)), ((5, 3), (5, 3))] {
    drag_by_keys(tab, ".sketch .sketchpad", from, to)
  }

  expect tab.is_visible("Packing…") and saved_copies(tab).is_empty()
}

test "a gym that Undo brings back, with the bedroom in pieces, fits a smaller one as many times" {
  set_time_limit(120s)
  tab = open_gym_of_46()
  add_stray(tab)
  leave_paper(tab)
  tab.click("Remove School gym")
  cut_corner(tab)
  cut_stray(tab)
  for _ in 0..3 { tab.press("ctrl+z") }
  leave_paper(tab)
  tab.click("Show School gym")
  expect headline(tab) == "Your bedroom is in pieces"
  cut_corner(tab)
  cut_stray(tab)
  expect count(tab) >= 46 and ledger(tab)[2] == 2196
}

test "what trying harder gained comes back with a removed place, or an earlier bedroom" {
  detour = each(Step.remove(0), :sketch(:widen), :sketch(:split))

  // The barn held four of the wider bedroom, and keeps those when Undo narrows it.
  in_barn = if detour == :sketch(:widen) { 4 } else { 2 }
  expect counts_after([(:try_harder(0), :wait_it_out), (detour, :wait_it_out), (:undo, :reload)])
    == [in_barn, 6]
}

test "a switch of squares keeps the records of both, over a reload and in another tab" {
  expect counts_after([
    (:try_harder(0), :wait_it_out),
    (:switch_squares, :wait_it_out),
    (:switch_tabs, :hurry),
    (:switch_squares, :reload),
    (:switch_squares, :hurry),
    (:undo, :reload),
  ]) == [2, 6]
}

test "a place that's away while the bedroom turns gets its best packing back" {
  (away, back) = each(
    (Step.remove(0), Step.add_place),
    (Step.reshape(0, :cut, :east_end), Step.reshape(0, :add, :everything)),
  )

  var steps: List<(Step, Afterward)> = [(:sketch(:nick), :wait_it_out), (away, :wait_it_out)]
  for _ in 0..each(1..4) { steps.push((:turn, :hurry)) }
  _ = counts_after(steps + [(each(Step.furnish, :switch_tabs), :reload), (back, :hurry)])
}

test "a smaller bedroom keeps a larger one's copies, whatever came between the two" {
  between: List<Step> = each(
    [:remove(0), :sketch(:nick), :add_place],
    [:sketch(:add_stray), :sketch(:trim_top), :sketch(:cut_stray), :undo, :undo],
    [:sketch(:add_stray), :remove(0), :sketch(:add_nook), :sketch(:cut_stray), :undo, :undo, :undo],
    [:switch_squares, :turn, :switch_squares],
  )

  pause = each(Afterward.hurry, :wait_it_out)
  var steps: List<(Step, Afterward)> = [(:sketch(:widen), :wait_it_out)]
  steps.append(between.map(step => (step, pause)))
  _ = counts_after(steps + [(:sketch(:trim_left), :hurry), (:sketch(:cut_stray), :reload)])
}

test "a removed gym's packing comes back for a smaller bedroom that's drawn afresh, after a reload" {
  set_time_limit(120s)
  tab = open_gym_of_46()
  for step in ["Remove School gym", "Clear"] { tab.click(step) }
  for (from, to) in [((0, 0), (3, 1)), ((0, 2), (5, 2)), ((0, 3), (6, 6))] {
    drag_by_keys(tab, ".sketch .sketchpad", from, to)
  }

  tab.reload()
  add_from_catalog(tab, "School gym")
  expect shown(tab, ".size span").starts_with("42 squares") and count(tab) >= 46
}
