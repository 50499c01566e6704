// Lengths and areas in a person's own units. Everything is counted in whole squares, so figures
// in the squares' own units are exact, and the others are rounded.
import json { Json }
import ./grid { Grid, foot, meter }

pub table Units | label: Str | symbol: Str | ticks: Int {
  meters        | "Meters"   | "m"         | meter
  feet          | "Feet"     | "ft"        | foot
}

pub Units is Json

pub table units_of(grid: Grid) -> Units {
  :half_meter => :meters
  :one_foot   => :feet
}

fn Units.per_square(self, grid: Grid) -> F64 { F64(grid.side) / F64(@ticks) }

pub fn Units.length(self, squares: Int, grid: Grid) -> Text {
  "{rounded(F64(squares) * @per_square(grid), 1)} {@symbol}"
}

pub fn Units.area(self, squares: Int, grid: Grid) -> Text {
  decimals = if self == :meters { 2 } else { 0 }
  "{rounded(F64(squares) * @per_square(grid) * @per_square(grid), decimals)} {@symbol}²"
}

// The number with commas, and without any zeros at the end of its fraction.
fn rounded(number: F64, decimals: Int) -> Text {
  scale = 10.pow(decimals)
  scaled = (number * F64(scale)).round().to_int() else panic("no floor is that large")
  if decimals == 0 { return scaled.with_commas() }
  if scaled % 10 == 0 { return rounded(number, decimals - 1) }
  "{(scaled / scale).with_commas()}.{(scaled % scale).zero_pad(decimals)}"
}

expect [6, 7].map(n => Units.meters.length(n, :half_meter)) == ["3 m", "3.5 m"]

expect [0, 42, 43, 28_560].map(n => Units.meters.area(n, :half_meter))
  == ["0 m²", "10.5 m²", "10.75 m²", "7,140 m²"]

expect Units.feet.length(7, :half_meter) == "11.5 ft"
expect Units.feet.area(400, :half_meter) == "1,076 ft²"
expect Units.feet.length(394, :one_foot) == "394 ft"
expect Units.feet.area(182_329, :one_foot) == "182,329 ft²"
expect Units.meters.length(12, :one_foot) == "3.7 m"
expect Units.meters.area(120, :one_foot) == "11.15 m²"
