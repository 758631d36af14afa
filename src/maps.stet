// Draws the mountain, as lines of text.
import unicode
import ./board { Board }
import ./compass { Direction }
import ./puzzle { Puzzle }
import ./square { Square, column_name }
import ./terrain { Terrain }
import ./wind { Gust, Wind }

const screen_width = 80
const gap = "    "

// The mesh as it looks from above, which is across the way that the net faces.
table mesh(facing: Direction) -> Str {
  :n or :s   => "-"
  :e or :w   => "|"
  :nw or :se => "/"
  :ne or :sw => `\`
}

// The heights, and beside them where water runs.
pub fn overview(board: Board) -> List<Text> {
  puzzle = board.puzzle
  outlets = puzzle.outlets()
  side_by_side(
    heights(board),
    grid("Where water runs", puzzle.terrain, square => flow(puzzle, square, outlets[square])),
  )
}

// The heights, and beside them the drops that reach each square in one wind.
pub fn mist(board: Board, wind: Wind, gust: Gust) -> List<Text> {
  terrain = board.puzzle.terrain
  arrived = Map.of(gust.crossings, crossing => (crossing.square, crossing.arrived))
  drawing = grid("Drops in the mist {wind.from.opposite().arrow}", terrain, square => {
    drops = arrived.get(square) else panic("a gust crosses every square")
    if wind.wets(terrain.height(square)) {
      "{drops}{mark(board, square)}"
    } else {
      "·{mark(board, square)}"
    }
  })

  side_by_side(heights(board), drawing)
}

fn heights(board: Board) -> List<Text> {
  terrain = board.puzzle.terrain
  grid("Heights and nets", terrain, square => "{terrain.height(square)}{mark(board, square)}")
}

// One character for what stands on a square.
fn mark(board: Board, square: Square) -> Text {
  if board.nets.get(square) is some(facing) { return mesh(facing) }
  cistern = board.puzzle.cistern_at(square) else return " "
  "{board.puzzle.cisterns[cistern].initial()}"
}

// The cistern that a square drains to, and the first step of the way there.
fn flow(puzzle: Puzzle, square: Square, outlet: Size?) -> Text {
  if puzzle.cistern_at(square) is some(here) { return "{puzzle.cisterns[here].initial()} " }
  if puzzle.pipes.get(square) is some(to) { return "{puzzle.cisterns[to].small_initial()}=" }
  way = puzzle.terrain.downhill(square) else return "· "
  cistern = outlet else return "·{way.arrow}"
  "{puzzle.cisterns[cistern].small_initial()}{way.arrow}"
}

// Each cell is a value and then one character, so the values line up under the columns' names.
fn grid(title: Str, terrain: Terrain, cell: fn(Square) -> Text) -> List<Text> {
  var header: List<Text> = [""]
  for column in 0..terrain.width { header.push("{column_name(column)} ") }

  var rows: List<List<Text>> = [header]
  for row in 0..terrain.rows.size {
    var cells: List<Text> = ["{row + 1} "]
    for column in 0..terrain.width { cells.push(cell(Square { column, row })) }
    rows.push(cells)
  }

  // Every column is as wide as the widest, so that a diagonal lane looks straight.
  width = widest(rows.flatten())
  var lines: List<Text> = [title]
  for cells in rows {
    lines.push(cells.map(text => unicode.pad_start(text, width)).join(" ").trim_end())
  }

  lines
}

// Puts one drawing below the other if they don't both fit.
fn side_by_side(left: List<Text>, right: List<Text>) -> List<Text> {
  require left.size == right.size

  width = widest(left)
  if width + gap.size + widest(right) > screen_width { return left + [""] + right }
  List.filled_by(left.size, at => unicode.pad_end(left[at], width) + gap + right[at])
}

fn widest(texts: [Text]) -> Int { texts.map(text => unicode.display_width(text)).max() else 0 }
