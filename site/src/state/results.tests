import test_tabs { css }
import ../helpers/opening { open_with }
import ../helpers/reading { headline, shown }
import ../helpers/saves { log_for_hall }
import ../rules/pictures { open_floor }

with test_tabs

const bed_sized = "#### ####"

pub fn puzzle_name(room: Room, plan: Plan) -> Text { Puzzle(room, plan).name }

test "a count is called the maximum when the area proves it" {
  tab = open_with(bed_sized, open_floor(9, 4))
  expect headline(tab) == "Exactly 4 bedrooms fit"
  expect shown(tab, ".answer p")
    == "Proved maximum The floor has 4 squares left, and a bedroom needs 8."
  expect not tab.is_visible("Try harder")
}

test "a count that can't be beaten is still only the best so far, if the area doesn't prove it" {
  tab = open_with("### ### ###", open_floor(5, 5))
  expect headline(tab) == "At least 1 bedroom fits"
  expect shown(tab, ".answer p")
    == "Best so far Nothing beat it in 4,061 tries, but the area alone doesn't rule out 2."
  tab.click("Try harder")
  tab.click("Try harder")
  expect shown(tab, ".news") == "No better this time."
  expect shown(tab, ".answer p")
    == "Best so far Nothing beat it in 44,671 tries, but the area alone doesn't rule out 2."
}

test "a floor that's too small is told apart from one that's too narrow" {
  expect headline(open_with(bed_sized, open_floor(7, 1))) == "Not even one bedroom fits"
  expect headline(open_with(bed_sized, open_floor(8, 1))) == "No bedroom has fit so far"
}

test "saved copies that overlap or stick out are neither drawn nor counted" {
  tab = open_with(bed_sized, open_floor(5, 2))
  log_for_hall(tab, [
    Placement(0, 0, :upright), Placement(1, 0, :upright), Placement(4, 0, :upright),
  ])
  tab.reload()
  expect headline(tab) == "Exactly 1 bedroom fits"
  expect tab.count(css(".copy")) == 1
}
