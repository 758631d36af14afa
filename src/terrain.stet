// The height map, and the way that water leaves each square.
import ./compass { Direction }
import ./square { Square }

pub type Height = Int where it >= 0

pub data Terrain { width: Size, rows: List<List<Height>> }
  where width > 0 and rows.size > 0, every row in rows { row.size == width }

// Water only crosses the sides of a square. If two are equally low, it takes the earlier of these.
const sides: [Direction; 4] = [:n, :e, :s, :w]

pub fn Terrain.has(self, square: Square) -> Bool {
  claim result == (@rows.get(square.row) is some(row) and row.get(square.column) is not none)

  0 <= square.column < @width and 0 <= square.row < @rows.size
}

pub fn Terrain.height(self, square: Square) -> Height {
  require @has(square)

  @rows[square.row][square.column]
}

pub fn Terrain.area(self) -> Int { @width * @rows.size }

// Every square, row by row.
pub fn Terrain.squares(self) -> List<Square> {
  claim every square: Square { result.count_of(square) == Int(@has(square)) }

  var squares = List<Square>()
  for row in 0..@rows.size {
    for column in 0..@width {
      invariant every square: Square {
        squares.count_of(square) == Int(
          @has(square) and (square.row < row or (square.row == row and square.column < column))
        )
      }

      squares.push(Square { column, row })
    }
  }

  squares
}

// Whether the squares follow one another across the map, and only stop at its edge.
pub spec fn Terrain.is_line(self, squares: [Square], toward: Direction) -> Bool {
  squares.last() is some(last)
    and (every square in squares { @has(square) })
    and (every at in 1..squares.size { squares[at].is_after(squares[at - 1], toward) })
    and not @has(last.step(toward))
}

// The squares in a straight line from `start` to the edge of the map.
pub fn Terrain.line(self, start: Square, toward: Direction) -> List<Square> {
  claim if @has(start) { result.first() == start and @is_line(result, toward) }

  var squares = List<Square>(), square = start
  while @has(square) {
    invariant if squares.last() is some(last) {
      squares[0] == start and square.is_after(last, toward)
    } else {
      square == start
    }

    squares.push(square)
    square = square.step(toward)
  }

  squares
}

// Returns the way to the lowest neighbor, or none if no neighbor is lower than this square.
pub fn Terrain.downhill(self, from: Square) -> Direction? {
  require @has(from)
  claim if result is some(way) {
    to = from.step(way)
    from.touches(to) and @has(to) and @height(to) < @height(from)
  }

  claim every other: Square {
    if from.touches(other) and @has(other) {
      @height(other) >= @height(if result is some(way) { from.step(way) } else { from })
    }
  }

  // Of two that are equally low, it takes the first that's met going clockwise from north.
  claim if result is some(way) {
    every other: Direction {
      to = from.step(other)
      if from.touches(to) and @has(to) and Int(other) < Int(way) {
        @height(to) > @height(from.step(way))
      }
    }
  }

  var steepest: Direction? = none, lowest = @height(from)
  for side in sides {
    neighbor = from.step(side)
    if @has(neighbor) and @height(neighbor) < lowest {
      steepest = side
      lowest = @height(neighbor)
    }
  }

  steepest
}
