// Generated visits, and a few that mix several kinds of change. No place may lose a bedroom in any
// of them, and helpers/visit.tests says what each is owed.
import test_tabs
import ../helpers/acting { reshape, sketch }
import ../helpers/visit { Afterward, Drag, Sketch, Step, counts_after }
import ../rules/building { Work }

with test_tabs

test "on one-foot squares too, reshaping, a smaller bedroom and a spell in pieces keep the copies" {
  expect counts_after([
    (:switch_squares, :hurry),
    (:type_size(true), :wait_it_out),
    (:reshape(0, :cut, :pillar), :hurry),
    (:sketch(:add_stray), :reload),
    (:reshape(0, :add, :everything), :hurry),
    (:sketch(:cut_stray), :hurry),
    (:type_size(false), each(Afterward.hurry, :reload)),
  ]) == [4, 6]
}

test "a turn keeps what trying harder gained, through quick changes, another tab and a reload" {
  expect counts_after([
    (:sketch(:nick), :wait_it_out),
    (:try_harder(0), :wait_one_round),
    (:turn, each(Afterward.hurry, :lose_a_race)),
    (:reshape(0, :cut, :pillar), :hurry),
    (:turn, :hurry),
    (:switch_tabs, :hurry),
    (:reshape(0, :add, :everything), :hurry),
    (:turn, :reload),
  ]) == [5, 7]
}

type Steps = List<(Step, Afterward)> where 4 <= it.size <= 10

test "no visit loses a bedroom that the page should have kept" (steps: Steps) {
  set_time_limit(120s)
  _ = counts_after(steps)
}

// These are the steps that matter most to a bedroom that's being corrected.
type Correction = sketch(Sketch) | turn | reshape(Work, Drag) | undo | redo
type Corrections = List<(Correction, Afterward)> where 2 <= it.size <= 5

test "no run of corrections loses a bedroom that still fits" (
  corrections: Corrections,
  has_stray: Bool,
) {
  set_time_limit(120s)
  var steps: List<(Step, Afterward)> = [(:sketch(:widen), :wait_it_out)]
  if has_stray { steps.push((:sketch(:add_stray), :hurry)) }
  for (correction, afterward) in corrections {
    step: Step = match correction {
      :sketch(sketch) => :sketch(sketch)
      :reshape(work, drag) => :reshape(0, work, drag)
      :turn => :turn
      :undo => :undo
      :redo => :redo
    }

    steps.push((step, afterward))
  }

  if has_stray { steps.push((:sketch(:cut_stray), :hurry)) }
  _ = counts_after(steps)
}
