// Why a wind's lanes cover each square once. Going upwind from a square leads to just one entry,
// and the lane that starts there is the only one that has the square.
part of wind

// A number that's smaller for each step upwind, and is never negative on the map.
spec fn Wind.depth(self, terrain: Terrain, square: Square) -> Int {
  match (@from.column_step.sign(), @from.row_step.sign()) {
    (-1, _) => square.column
    (1, _) => terrain.width - square.column
    (_, -1) => square.row
    else => terrain.rows.size - square.row
  }
}

// Where the mist that crosses this square came onto the map.
spec fn Wind.entry_for(self, terrain: Terrain, square: Square) -> Square {
  decreases max(@depth(terrain, square), 0)
  claim if terrain.has(square) { @enters_at(terrain, result) }

  if not terrain.has(square) or @enters_at(terrain, square) { return square }
  @entry_for(terrain, square.step(@from))
}

proof fn lane_skips_nothing(wind: Wind, terrain: Terrain, squares: [Square], square: Square) {
  require wind.is_lane(terrain, squares)
  require terrain.has(square), wind.entry_for(terrain, square) == squares[0]
  decreases max(wind.depth(terrain, square), 0)
  claim 0 <= wind.depth(terrain, square) - wind.depth(terrain, squares[0]) < squares.size
  claim squares[wind.depth(terrain, square) - wind.depth(terrain, squares[0])] == square

  if not wind.enters_at(terrain, square) {
    lane_skips_nothing(wind, terrain, squares, square.step(wind.from))
  }
}

proof fn count_in_lane(wind: Wind, terrain: Terrain, squares: [Square], square: Square) {
  require wind.is_lane(terrain, squares)
  claim squares.count_of(square)
    == Int(terrain.has(square) and wind.entry_for(terrain, square) == squares[0])

  // All of a lane's squares share its entry, and no two are equally deep, so none comes twice.
  prove every at in 0..squares.size {
    wind.entry_for(terrain, squares[at]) == squares[0]
      and wind.depth(terrain, squares[at]) == wind.depth(terrain, squares[0]) + at
  }

  if terrain.has(square) and wind.entry_for(terrain, square) == squares[0] {
    lane_skips_nothing(wind, terrain, squares, square)
  }
}

proof fn only_at(squares: [Square], square: Square, at: Int) {
  require every other, each in squares { (each == square) == (other == at) }
  claim squares.count_of(square) == Int(0 <= at < squares.size)

  if squares.size > 0 { only_at(squares[..squares.size - 1], square, at) }
}

proof fn lanes_through(
  wind: Wind,
  terrain: Terrain,
  entries: [Square],
  lanes: [List<Square>],
  square: Square,
) {
  require entries.size == lanes.size
  require every at, squares in lanes {
    wind.is_lane(terrain, squares) and squares[0] == entries[at]
  }

  claim lanes.sum(squares => squares.count_of(square))
    == if terrain.has(square) { entries.count_of(wind.entry_for(terrain, square)) } else { 0 }

  if lanes.last() is some(last) {
    lanes_through(wind, terrain, entries[..lanes.size - 1], lanes[..lanes.size - 1], square)
    count_in_lane(wind, terrain, last, square)
  }
}

proof fn lane_never_repeats(wind: Wind, terrain: Terrain, squares: [Square]) {
  require wind.is_lane(terrain, squares)
  claim squares.all_distinct(square => square)
}
