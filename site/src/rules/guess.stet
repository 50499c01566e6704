// A new place keeps its answer hidden until the person has had a guess, or passed.

pub type Guessed = Int where 0 <= it <= 1_000_000, "Guess a whole number, up to a million."

pub type Guess = awaited | skipped | made(Guessed)

pub fn remark(guessed: Guessed, count: Int) -> Text {
  opening = "You guessed {guessed.with_commas()}"
  if guessed == count { return "{opening}. Spot on!" }
  if (guessed - count).abs() * 10 <= count { return "{opening}, which is within a tenth." }
  if guessed < count {
    "{opening}, and {(count - guessed).with_commas()} more went in."
  } else {
    "{opening}, but {(guessed - count).with_commas()} fewer went in."
  }
}

expect remark(40, 40) == "You guessed 40. Spot on!"
expect remark(44, 40) == "You guessed 44, which is within a tenth."
expect remark(45, 40) == "You guessed 45, but 5 fewer went in."
expect remark(35, 40) == "You guessed 35, and 5 more went in."
