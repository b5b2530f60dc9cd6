// The grid of tiles that every portrait is laid on.

pub const columns = 7
pub const rows = 10
pub const tile_count = columns * rows
pub const tile_width = 3

// A place on the grid, counted row by row from the top left.
pub type Spot = Int where 0 <= it < tile_count

// Three ASCII characters, side by side.
pub type Tile = [u8; tile_width]

pub type Portrait = [Tile; tile_count]

pub fn column_letter(column: Int) -> Char {
  require 0 <= column < columns

  Char(u8('A' + column))
}

// From "A1" at the top left to "G10" at the bottom right.
pub fn spot_name(spot: Spot) -> Text { "{column_letter(spot % columns)}{spot / columns + 1}" }

pub fn parse_spot(word: Str) -> Spot? {
  column = Int((try word.bytes.first()).lower_ascii()) - 'a'
  row = try word.bytes[1..].parse_digits(10)
  if not (0 <= column < columns and 1 <= row <= rows) { return none }
  (Int(row) - 1) * columns + column
}

// Whether two spots share a side.
pub fn are_neighbors(a: Spot, b: Spot) -> Bool {
  (a / columns - b / columns).abs() + (a % columns - b % columns).abs() == 1
}

expect spot_name(0) == "A1" and spot_name(69) == "G10"
expect parse_spot("c4") == 23
expect are_neighbors(8, 9) and are_neighbors(8, 1)
expect not are_neighbors(8, 8) and not are_neighbors(8, 0) and not are_neighbors(6, 7)

test "a spot's name reads back" {
  spot = each(0..tile_count)
  expect parse_spot(spot_name(spot)) == spot
}

test "what isn't on the grid isn't a spot" {
  expect parse_spot(each("", "a", "a0", "a11", "h1", "4c", "c-4", "é1", "a99999999999999999999"))
    is none
}
