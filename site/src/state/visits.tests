// Generated visits, and a few that mix several kinds of change. No place may lose a bedroom in any
// of them, and helpers/visit.tests says what each is owed.
import test_tabs
import ../helpers/acting { reshape, sketch }
import ../helpers/visit { Afterward, Drag, Sketch, Step, Visit, counts_after }
import ../rules/building { Work }

with test_tabs

test "a place that's reshaped while it's trying harder keeps what it has gained" {
  expect counts_after([
    (:try_harder(0), :wait_one_round),
    (:reshape(0, :wall_off, :east_end), :hurry),
    (:undo, :reload),
  ]) == [2, 6]
}

test "a full logbook drops no place's packing, whichever place is being packed" {
  expect counts_after([
    (:fill_logbook, :hurry),
    (:try_harder(0), :wait_it_out),
    (:fill_logbook, :hurry),
    (:reshape(0, :wall_off, :east_end), :reload),
  ]) == [2, 6]
}

test "a full logbook drops what was left longest ago, and not what was packed longest ago" {
  expect counts_after([
    (:fill_logbook, :hurry),
    (:remove(0), :hurry),
    (:reshape(0, :cut, :pillar), :hurry),
    (:undo, :hurry),
    (:undo, :hurry),
  ]) == [2, 2]
}

test "two places that pass through one outline are each offered the copies that they last showed" {
  expect counts_after([
    (:reshape(0, :cut, :pillar), :wait_it_out),
    (:add_place, :wait_it_out),
    (:reshape(0, :wall_off, :west_end), :hurry),
    (:reshape(2, :wall_off, :west_end), :hurry),
    (:reshape(2, :cut, :pillar), each(Afterward.hurry, :reload)),
    (:reshape(0, :add, :everything), :hurry),
  ]) == [2, 4, 6]
}

// Without its east end, the hall has the barn's outline, whose count is ready but can't be shown.
test "a place is offered what it last showed, whatever it has been while the bedroom was in pieces" {
  expect counts_after([
    (:reshape(0, :cut, :pillar), :wait_it_out),
    (:sketch(:add_stray), :hurry),
    (:reshape(0, :cut, :east_end), each(Afterward.hurry, :reload)),
    (each(Step.fill_logbook, :switch_tabs), :hurry),
    (:reshape(1, :cut, :pillar), :hurry),
    (:reshape(0, :add, :everything), :hurry),
    (:sketch(:cut_stray), :hurry),
  ]) == [4, 6]
}

test "Undo through a spell in pieces carries the copies of the whole bedroom that was seen last" {
  expect counts_after([
    (:sketch(:add_stray), :hurry),
    (:sketch(:widen), :hurry),
    (:sketch(:cut_stray), :wait_it_out),
    (:undo, :hurry),
    (:undo, :hurry),
    (:undo, :reload),
  ]) == [4, 5]
}

test "on one-foot squares too, reshaping, a smaller bedroom and a spell in pieces keep the copies" {
  expect counts_after([
    (:switch_squares, :hurry),
    (:type_size(true), :wait_it_out),
    (:reshape(0, :cut, :pillar), :hurry),
    (:sketch(:add_stray), :reload),
    (:reshape(0, :add, :everything), :hurry),
    (:sketch(:cut_stray), :hurry),
    (:type_size(false), each(Afterward.hurry, :reload)),
  ]) == [4, 6]
}

test "a turn keeps what trying harder gained, through quick changes, another tab and a reload" {
  expect counts_after([
    (:sketch(:nick), :wait_it_out),
    (:try_harder(0), :wait_one_round),
    (:turn, each(Afterward.hurry, :lose_a_race)),
    (:reshape(0, :cut, :pillar), :hurry),
    (:turn, :hurry),
    (:switch_tabs, :hurry),
    (:reshape(0, :add, :everything), :hurry),
    (:turn, :reload),
  ]) == [5, 7]
}

// The bedroom has five squares to spare, and no turn leaves it as it was.
test "a spell in pieces costs no copies, whatever the order of its cuts, turns and reshapings" {
  var visit = Visit()
  for step in [Step.sketch(:widen), :sketch(:add_nook), :sketch(:add_stray)] {
    visit.take_step(step)
    visit.pause(:wait_it_out)
  }

  for _ in 0..3 {
    match each(Mishap.turn, :cut_end, :demolish) {
      :turn => visit.take_step(:turn)
      :cut_end => visit.cut_where(neighbors => 1 <= neighbors <= 2)
      :demolish => visit.take_step(:reshape(0, :cut, :pillar))
    }
  }

  visit.cut_where(neighbors => neighbors == 0)
  visit.pause(:wait_it_out)
}

type Mishap = turn | cut_end | demolish

type Steps = List<(Step, Afterward)> where 4 <= it.size <= 10

test "no visit loses a bedroom that the page should have kept" (steps: Steps) {
  set_time_limit(120s)
  _ = counts_after(steps)
}

// These are the steps that matter most to a bedroom that's being corrected.
type Correction = sketch(Sketch) | turn | reshape(Work, Drag) | undo | redo
type Corrections = List<(Correction, Afterward)> where 2 <= it.size <= 5

test "no run of corrections loses a bedroom that still fits" (
  corrections: Corrections,
  has_stray: Bool,
) {
  set_time_limit(120s)
  var steps: List<(Step, Afterward)> = [(:sketch(:widen), :wait_it_out)]
  if has_stray { steps.push((:sketch(:add_stray), :hurry)) }
  for (correction, afterward) in corrections {
    step: Step = match correction {
      :sketch(sketch) => :sketch(sketch)
      :reshape(work, drag) => :reshape(0, work, drag)
      :turn => :turn
      :undo => :undo
      :redo => :redo
    }

    steps.push((step, afterward))
  }

  if has_stray { steps.push((:sketch(:cut_stray), :hurry)) }
  _ = counts_after(steps)
}
