import ./compass { Direction }

// A place on the map, counted from 0 at the north-west corner. Players name it as in a spreadsheet:
// a1 is that corner, and the column after z is aa.
pub data Square { column: Int, row: Int }

pub fn Square.step(self, direction: Direction) -> Square {
  claim result.is_after(self, direction)

  Square { column: @column + direction.column_step, row: @row + direction.row_step }
}

// Whether the two squares share a side.
pub spec fn Square.touches(self, other: Square) -> Bool {
  (@column - other.column).abs() + (@row - other.row).abs() == 1
}

// Whether one step from `other` leads here.
pub spec fn Square.is_after(self, other: Square, direction: Direction) -> Bool {
  @column == other.column + direction.column_step and @row == other.row + direction.row_step
}

// Sorts squares by rows from north to south, and then from west to east.
pub fn Square.row_order(self) -> (Int, Int) { (@row, @column) }

pub fn column_name(column: Int) -> Text {
  require column >= 0

  letter = Char(u8(Int('a') + column % 26))
  if column < 26 { "{letter}" } else { "{column_name(column / 26 - 1)}{letter}" }
}

pub fn Square.name(self) -> Text { "{column_name(@column)}{@row + 1}" }

// Reads a name such as "c4" or "C4".
pub fn Square.parse(word: Str) -> Square? {
  name = word.lower_ascii()
  digits_at = try name.bytes.find_where(byte => byte is not 'a'..='z')
  var column_number = 0
  for letter in name.bytes[..digits_at] {
    column_number = try (try column_number.checked_mul(26)).checked_add(Int(letter) - Int('a') + 1)
  }

  row_number = try name.bytes[digits_at..].parse_digits(10)
  if column_number < 1 or row_number < 1 { return none }
  Square { column: column_number - 1, row: row_number - 1 }
}

expect Square.parse("C4") == Square { column: 2, row: 3 }
expect Square { column: 26, row: 9 }.name() == "aa10"
expect Square.parse(each("", "c", "4", "c0", "c-1", "c4x", "é4", "zzzzzzzzzzzzzzzz1")) is none

test "a square's name reads back" (column: u32, row: u32) {
  square = Square { column, row }
  expect Square.parse(square.name()) == square
}
