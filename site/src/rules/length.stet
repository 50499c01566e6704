// Sizes as people write them, such as 3,66 m or 11' 6". They're read with no floats, which could
// put a size that's on or near half a square on the wrong side of it.
import unicode
import ./grid { Grid, foot, meter }
import ./units { Units }

const inch = foot / 12

// A length that isn't exact is longer than its ticks, by less than one.
pub data Length { ticks: Size, is_exact: Bool }

// Returns none if the text isn't a length, or is too large to count.
pub fn Length.read(typed: Str, on_show: Units) -> Length? {
  text = straighten_quotes(typed.lower_ascii())
  (number, after) = cut_number(text)
  if after.is_empty() { return amount_of(number, on_show.ticks) }
  if ticks_in(after) is some(unit) { return amount_of(number, unit) }
  feet_and_inches(number, after)
}

// The nearest whole number of squares, if that's from 1 to `most`.
pub fn Length.squares(self, grid: Grid, most: Int) -> Int? {
  // It's within half a square, even with what's left over from the last tick, and half goes up.
  claim if result is some(squares) {
    2 * (squares * grid.side - @ticks) <= grid.side
      and 2 * (@ticks + 1 - squares * grid.side) <= grid.side
  }

  claim (result is not none) == (grid.side <= 2 * @ticks < (2 * most + 1) * grid.side)

  squares = grid.squares_in(@ticks)
  if 1 <= squares <= most { squares } else { none }
}

pub fn Length.is_whole_squares(self, grid: Grid) -> Bool { @is_exact and @ticks % grid.side == 0 }

fn straighten_quotes(text: Str) -> Text {
  text.replace("‘", "'").replace("’", "'").replace("“", "\"").replace("”", "\"")
}

const in_numbers = ascii_set("0123456789.,")

// The digits and decimal marks that the text begins with, and the rest. Both are trimmed.
fn cut_number(text: Str) -> (Str, Str) {
  trimmed = unicode.trim(text)
  end = trimmed.bytes.skip(0, in_numbers)
  (trimmed[..end], unicode.trim(trimmed[end..]))
}

fn ticks_in(unit: Str) -> Int? {
  match unit {
    "m" => meter
    "cm" => meter / 100
    "ft" | "'" => foot
    "in" | "\"" => inch
    else => none
  }
}

fn feet_and_inches(feet: Str, after: Str) -> Length? {
  (number, unit) = cut_number(try (after.strip_prefix("ft") else after.strip_prefix("'")))
  inches = try amount_of(number, inch)
  if inches.ticks >= foot or not (unit.is_empty() or ticks_in(unit) == inch) { return none }
  inches.plus(try feet.parse_digits(10), foot)
}

fn amount_of(number: Str, unit: Int) -> Length? {
  if not number.bytes.any(byte => byte.is_digit()) { return none }
  pointed = number.replace(",", ".")
  (whole, fraction) = pointed.cut('.')
  part = try fraction_of(fraction else "", unit)
  if whole.is_empty() { part } else { part.plus(try whole.parse_digits(10), unit) }
}

// This is long multiplication from the last digit, so there can be any number of them.
fn fraction_of(digits: Str, unit: Int) -> Length? {
  var carried = 0, is_exact = true
  for byte in reverse digits.bytes {
    product = (try byte.to_digit(10)) * unit + carried
    carried = product / 10
    if product % 10 != 0 { is_exact = false }
  }

  Length { ticks: carried, is_exact }
}

fn Length.plus(self, count: Int, unit: Int) -> Length? {
  more = try count.checked_mul(unit)
  Length { ..self, ticks: try Size.of(try more.checked_add(@ticks)) }
}
