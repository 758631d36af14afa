// The eight compass points, clockwise from north. North is the top of the map, so rows count up
// toward the south.
pub table Direction | label: Str | column_step: Int | row_step: Int | arrow: Str {
  n                 | "N"        | 0                | -1            | "↑"
  ne                | "NE"       | 1                | -1            | "↗"
  e                 | "E"        | 1                | 0             | "→"
  se                | "SE"       | 1                | 1             | "↘"
  s                 | "S"        | 0                | 1             | "↓"
  sw                | "SW"       | -1               | 1             | "↙"
  w                 | "W"        | -1               | 0             | "←"
  nw                | "NW"       | -1               | -1            | "↖"
}

// Reads a point such as "nw" or "North-West".
pub fn Direction.parse(word: Str) -> Direction? {
  var short = word.lower_ascii().replace("-", "")
  for name in ["north", "east", "south", "west"] { short = short.replace(name, name[..1]) }
  Direction.from_name(short)
}

pub fn Direction.opposite(self) -> Direction {
  claim result.column_step == -@column_step and result.row_step == -@row_step

  Direction.all[(Int(self) + 4) % 8]
}

expect Direction.parse("nw") == :nw
expect Direction.parse("South-East") == :se
expect Direction.parse("west") == :w
expect Direction.parse("ns") is none
expect Direction.parse("") is none
