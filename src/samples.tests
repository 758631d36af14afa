// Helpers for the tests of several modules.
import ./board { Board }
import ./compass { Direction }
import ./puzzle { Cistern, Puzzle }
import ./square { Square }
import ./terrain { Height, Terrain }
import ./wind { Nets, Wind }

pub fn at(name: Str) -> Square { Square.parse(name) else panic("not a square") }

pub fn nets_at(nets: [(Str, Direction)]) -> Nets {
  Map.of(nets, ((name, facing)) => (at(name), facing))
}

// Hangs the nets in the order that they're given.
pub fn board_with(puzzle: Puzzle, nets: Nets) -> Board {
  var board = Board.new(puzzle)
  for square, facing in nets { board.hang(square, facing) }
  board
}

pub fn blame_in(screen: [Text]) -> List<Text> { screen.filter(line => line.starts_with("* ")) }

pub fn plateau(width: Size, depth: Size) -> Terrain {
  Terrain { width, rows: List.filled(depth, List.filled(width, Height(5))) }
}

// Columns a and b drain to the Well, and column c to the Goats. Column d ends in a hollow.
pub fn hillside() -> Puzzle {
  Puzzle {
    title: "Hillside",
    terrain: Terrain { width: 4, rows: [[7, 8, 8, 8], [5, 6, 6, 6], [1, 3, 2, 1]] },
    cisterns: [
      Cistern { name: "Well", square: at("a3"), share: 40 },
      Cistern { name: "Goats", square: at("c3"), share: 40 },
    ],
    winds: [
      Wind { from: :w, drops: 100, low: 5, high: 9 },
      Wind { from: :n, drops: 100, low: 6, high: 9 },
    ],
    net_count: 2,
  }
}

// The same, with a pipe to the cistern at this position.
pub fn piped_hillside(square: Str, cistern: Size) -> Puzzle {
  Puzzle { ..hillside(), pipes: Map.of_pairs([(at(square), cistern)]) }
}

pub const hillside_file = """
  title Hillside
  nets 2
  wind W 100 heights 5 to 9
  wind N 100 heights 6 to 9
  cistern Well a3 needs 40
  cistern Goats c3 needs 40
  7 8 8 8
  5 6 6 6
  1 3 2 1
  """
