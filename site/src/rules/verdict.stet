// What the page may say about a count.
import ./packing { Packing }

pub table Verdict | label: Str {
  maximum         | "Proved maximum"
  best_so_far     | "Best so far"
}

pub fn verdict_on(packing: Packing) -> Verdict {
  claim (result == :maximum)
    == (packing.copies.size == packing.floor.spaces.size / packing.room.squares.size)

  if packing.is_maximum() { :maximum } else { :best_so_far }
}

// Nobody can ever show a better packing than one that was called the maximum.
pub proof fn is_never_shown_up(packing: Packing, rival: Packing) {
  require rival.room == packing.room, rival.floor == packing.floor
  claim if verdict_on(packing) == :maximum { rival.copies.size <= packing.copies.size }
}

pub fn headline(packing: Packing) -> Text {
  spec is_sure = verdict_on(packing) == :maximum
  spec has_any = packing.copies.size > 0
  claim result.starts_with("Exactly ") == (is_sure and has_any)
  claim result.starts_with("At least ") == (not is_sure and has_any)
  claim (result == "Not even one bedroom fits") == (is_sure and not has_any)
  claim (result == "No bedroom has fit so far") == (not is_sure and not has_any)

  // The number that comes next is the count.
  claim if has_any {
    appears_at(
      result,
      decimal_with_commas(packing.copies.size) + " bedroom",
      if is_sure { "Exactly ".size } else { "At least ".size },
    )
  }

  count = packing.copies.size
  rooms_fit = if count == 1 { "1 bedroom fits" } else { "{count.with_commas()} bedrooms fit" }
  match (verdict_on(packing), count) {
    (:maximum, 0) => "Not even one bedroom fits"
    (:maximum, _) => "Exactly {rooms_fit}"
    (:best_so_far, 0) => "No bedroom has fit so far"
    (:best_so_far, _) => "At least {rooms_fit}"
  }
}

// Nor can anybody show up the page's own words.
pub proof fn never_boasts(packing: Packing, rival: Packing) {
  require rival.room == packing.room, rival.floor == packing.floor
  claim if headline(packing).starts_with("Exactly ") { rival.copies.size <= packing.copies.size }
  claim if headline(packing).starts_with("Not even one") { rival.copies.is_empty() }
  claim if verdict_on(packing).label != "Best so far" { rival.copies.size <= packing.copies.size }
}

pub fn reason(packing: Packing, tries: Int) -> Text {
  match verdict_on(packing) {
    :maximum => "The floor has {packing.leftover.size.with_noun("square", "squares")} left, and a bedroom needs {packing.room.area()}."
    :best_so_far => "Nothing beat it in {tries.with_commas()} tries, but the area alone doesn't rule out {packing.ceiling().with_commas()}."
  }
}

// The floor's area, in bedrooms.
pub fn melted_count(packing: Packing) -> Text {
  in_tenths(packing.floor.area(), packing.room.area())
}

pub fn wasted_count(packing: Packing) -> Text {
  in_tenths(packing.leftover.size, packing.room.area())
}

pub fn wasted_share(packing: Packing) -> Text {
  "{in_tenths(packing.leftover.size * 100, packing.floor.area())}%"
}

// It rounds down, so that it never shows a room that isn't all there.
fn in_tenths(amount: Int, unit: Int) -> Text {
  if amount == 0 { return "0" }
  if amount * 10 < unit { return "under 0.1" }
  whole = (amount / unit).with_commas()
  if amount % unit == 0 { whole } else { "{whole}.{amount * 10 / unit % 10}" }
}

expect [0, 1, 39, 40, 41].map(n => in_tenths(n, 20)) == ["0", "under 0.1", "1.9", "2", "2.0"]

pub fn melted_headline(packing: Packing) -> Text {
  noun = if packing.floor.area() == packing.room.area() { "bedroom" } else { "bedrooms" }
  "Melted, it holds {melted_count(packing)} {noun}"
}

pub fn waste(packing: Packing) -> Text {
  if packing.leftover.is_empty() { return "Not one square was wasted." }
  "Awkward corners wasted {wasted_share(packing)} of the floor. Each stripe is one bedroom's worth."
}
