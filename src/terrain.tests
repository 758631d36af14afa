// The way that water leaves the middle square, whose height is 5. The corners are the lowest ground
// of all, but water can't reach them.
fn way_out(north: Height, east: Height, south: Height, west: Height) -> Direction? {
  terrain = Terrain { width: 3, rows: [[0, north, 0], [west, 5, east], [0, south, 0]] }
  terrain.downhill(Square { column: 1, row: 1 })
}

test "water takes the steepest way down" {
  expect way_out(4, 3, 2, 1) == :w
  expect way_out(9, 9, 4, 9) == :s
}

test "a tie goes to the first of north, east, south and west" {
  expect way_out(2, 2, 2, 2) == :n
  expect way_out(3, 2, 2, 2) == :e
  expect way_out(3, 3, 2, 2) == :s
}

test "water stays on flat ground and in a hollow" {
  expect way_out(5, 5, 5, 5) is none
  expect way_out(6, 7, 8, 9) is none
}

test "water doesn't run off the map" {
  expect Terrain { width: 1, rows: [[7]] }.downhill(Square { column: 0, row: 0 }) is none
}

// The claims rely on `height`, so they wouldn't notice a slip in it.
test "each square has the height that it was given" (north: List<Height>, corner: Height) {
  rows: List<List<Height>> = [north + [corner], [corner] + north]
  terrain = Terrain { width: north.size + 1, rows }
  expect terrain.squares().map(square => terrain.height(square)) == rows.flatten()
}
