// What the page may say about a count.
import ./packing { Packing }

pub table Verdict | label: Str {
  maximum         | "Proved maximum"
  best_so_far     | "Best so far"
}

pub fn verdict_on(packing: Packing) -> Verdict {
  if packing.is_maximum() { :maximum } else { :best_so_far }
}

// Nobody can ever show a better packing than one that was called the maximum.
pub proof fn is_never_shown_up(packing: Packing, rival: Packing) {
  require rival.room == packing.room, rival.floor == packing.floor
  claim if verdict_on(packing) == :maximum { rival.copies.size <= packing.copies.size }
}

pub fn headline(packing: Packing) -> Text {
  count = packing.copies.size
  rooms_fit = if count == 1 { "1 bedroom fits" } else { "{count.with_commas()} bedrooms fit" }
  match (verdict_on(packing), count) {
    (:maximum, 0) => "Not even one bedroom fits"
    (:maximum, _) => "Exactly {rooms_fit}"
    (:best_so_far, 0) => "No bedroom has fit so far"
    (:best_so_far, _) => "At least {rooms_fit}"
  }
}

pub fn reason(packing: Packing, tries: Int) -> Text {
  match verdict_on(packing) {
    :maximum => "The floor has {packing.leftover.size.with_noun("square", "squares")} left, and a bedroom needs {packing.room.area()}."
    :best_so_far => "Nothing beat it in {tries.with_commas()} tries, but the area alone doesn't rule out {packing.ceiling().with_commas()}."
  }
}
