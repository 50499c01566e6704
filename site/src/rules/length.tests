// The squares that the text comes to, and whether that's just what it said.
fn drawn(typed: Str, grid: Grid = :one_foot, units: Units = :feet) -> (Int, Bool)? {
  length = try Length.read(typed, units)
  (try length.squares(grid, 394), length.is_whole_squares(grid))
}

test "twelve feet can be written in many ways" {
  typed = each("12", "12'", "12 FT", "144 in", " 12 ’ ", "144”", "12.", "12,00", "12'0", "3.6576M")
  expect drawn(typed) == (12, true)
}

test "a size that's near twelve feet is drawn as that" {
  typed =
    each("11'6", "11’ 6”", "11‘6“", "11 ft 6 in", "3,66 m", "366cm", "11ft11.9", "12\u{a0}Ft 5")
  expect drawn(typed) == (12, false)
}

expect drawn("11'5") == (11, false)
expect drawn("6 in") == (1, false)
expect drawn(".5") == (1, false)
expect drawn("1,200") == (1, false)
expect drawn("394") == (394, true)
expect drawn("7,5", grid: :half_meter, units: :meters) == (15, true)
expect drawn("3.25", grid: :half_meter, units: :meters) == (7, false)
expect drawn("12 ft", grid: :half_meter, units: :meters) == (7, false)
expect drawn("12", grid: :half_meter) == (7, false)

// A float would lose the last digit of each of these.
expect drawn("11.49999999999999999999999999") == (11, false)
expect drawn("12.00000000000000000000000001") == (12, false)
expect drawn("11'11.9999999999999999999999999") == (12, false)

test "anything else is refused" {
  typed = each(
    "",
    " ",
    "abc",
    "-3",
    "+3",
    "0",
    "5 in",
    "11'12",
    "3 m 20",
    "395",
    "394.5",
    ".",
    "ft",
    "'6",
    "1.2.3",
    "1,200.5",
    "1 2",
    "1e2",
    "11.5'6",
    "11'6'",
    "11'6 cm",
    "11'-6",
    "11'6 in 2",
    "6 in 2",
    "12 feet",
    "11 6",
    "11'6''",
    "12 f t",
    "12 mm",
    "１２",
    "99999999999999999999999",
    "9223372036854775807'1",
    "922337203685477 m",
  )
  expect drawn(typed) is none
}

// How many micrometers there are in each. None of this is taken from the reader.
table Written | suffix: Str | micrometers: Int {
  meters      | "m"         | 1_000_000
  centimeters | " CM"       | 10_000
  feet        | " ft "      | 304_800
  foot_mark   | "’"         | 304_800
  inches      | "In"        | 25_400
  inch_mark   | " \""       | 25_400
}

// `typed_length` is in thousandths of a micrometer.
fn check_is_nearest(typed: Str, typed_length: Int, grid: Grid, units: Units) {
  side = if grid == :half_meter { 500_000_000 } else { 304_800_000 }
  var nearest = 0
  while (nearest + 1) * side - typed_length <= typed_length - nearest * side { nearest += 1 }
  expect drawn(typed, grid, units)
    == if 1 <= nearest <= 394 { some((nearest, nearest * side == typed_length)) } else { none }
}

type Thousandths = Int where 0 <= it <= 400_000

test "a size is drawn within half a square of what was typed" (
  amount: Thousandths,
  unit: Written?,
  has_comma: Bool,
  grid: Grid,
  units: Units,
) {
  bare: Written = if units == :meters { :meters } else { :feet }
  for thousandths in [amount, amount - amount % 250] {
    number =
      "{thousandths / 1000}{if has_comma { "," } else { "." }}{(thousandths % 1000).zero_pad(3)}"
    typed = "{number}{unit?.suffix else ""}"
    check_is_nearest(typed, thousandths * (unit else bare).micrometers, grid, units)
  }
}

test "so is one in feet and inches" (feet: u8, grid: Grid, units: Units) {
  for inches in 0..12 {
    check_is_nearest("{feet}'{inches}", (12 * Int(feet) + inches) * 25_400_000, grid, units)
  }
}

test "no text makes the reader panic" (text: Text, units: Units) {
  for opening in ["", "1", "1.", "1'"] { _ = Length.read(opening + text, units) }
}
