// Draws the kinds of mountain that the generated tests play on.
import random
import ./compass { Direction }
import ./puzzle { Cistern, Puzzle }
import ./square { Square }
import ./terrain { Height, Terrain }
import ./wind { Nets, Wind }

// Small, low and crowded, so that ties, shared lanes and wins are all common. In thin mist,
// rounding often decides who is robbed.
pub fn crowded_mountain(edit rng: random.Rng, is_thin: Bool, has_pipes: Bool) -> (Puzzle, Nets) {
  width = rng.between(2, 5)
  rows = List.filled_by(rng.between(1, 5), _ => List.filled_by(width, _ => Height(rng.below(5))))
  terrain = Terrain { width, rows }
  var squares = terrain.squares()
  rng.shuffle(edit squares)

  cisterns = squares[..rng.between(1, 2)].map(square => Cistern {
    name: if square == squares[0] { "Well" } else { "Goats" },
    square,
    share: rng.between(1, 30),
  })

  nets = Map.of(
    squares[cisterns.size..].first_items(rng.below(12)),
    square => (square, Direction.all[rng.below(8)]),
  )
  winds = List.filled_by(rng.between(1, 3), _ => Wind {
    from: Direction.all[rng.below(8)],
    drops: rng.between(1, if is_thin { 9 } else { 200 }),
    low: rng.between(0, 2),
    high: rng.between(2, 4),
  })

  puzzle = Puzzle { terrain, cisterns, winds, net_count: 12 }
  (if has_pipes { with_random_pipes(puzzle, edit rng) } else { puzzle }, nets)
}

// Six or eight squares, with the cisterns lowest. In thin mist, rounding often decides who wins.
pub fn tiny_mountain(edit rng: random.Rng, has_pipes: Bool = false) -> Puzzle {
  (width, depth) = [(6, 1), (1, 6), (3, 2), (2, 3), (4, 2)][rng.below(5)]
  var rows = List.filled_by(depth, _ => List.filled_by(width, _ => Height(rng.between(1, 5))))
  var squares = Terrain { width, rows }.squares()
  rng.shuffle(edit squares)
  drops = [6, 100][rng.below(2)]
  cisterns = List.filled_by(rng.between(1, 2), at => Cistern {
    name: ["Well", "Goats"][at],
    square: squares[at],
    share: rng.between(1, drops * 3 / 4),
  })

  for cistern in cisterns { rows[cistern.square.row][cistern.square.column] = 0 }
  winds = List.filled_by(rng.between(1, 3), _ => Wind {
    from: Direction.all[rng.below(8)],
    drops: rng.between(drops, 2 * drops),
    low: rng.between(0, 2),
    high: rng.between(4, 5),
  })

  net_count = rng.between(1, if squares.size == 6 { 5 } else { 3 })
  puzzle = Puzzle { terrain: Terrain { width, rows }, cisterns, winds, net_count }
  if has_pipes { with_random_pipes(puzzle, edit rng) } else { puzzle }
}

// Two cisterns at the foot of a slope of three rows.
pub fn small_slope(edit rng: random.Rng) -> Puzzle {
  rows = List.filled_by(3, row => List.filled_by(3, _ => Height(4 - 2 * row + rng.below(3))))
  Puzzle {
    terrain: Terrain { width: 3, rows },
    cisterns: [0, 2].map(column => Cistern {
      name: "Well",
      square: Square { column, row: 2 },
      share: rng.between(1, 70),
    }),
    winds: List.filled_by(2, _ => Wind {
      from: Direction.all[rng.below(8)],
      drops: 100,
      low: rng.between(0, 3),
      high: rng.between(4, 6),
    }),
    net_count: rng.between(2, 3),
  }
}

// Lays up to three pipes, wherever one may go.
fn with_random_pipes(take puzzle: Puzzle, edit rng: random.Rng) -> Puzzle {
  terrain = puzzle.terrain
  squares = terrain.squares()
  var pipes = Map<Square, Size>()
  for _ in 0..3 {
    square = squares[rng.below(squares.size)]
    to = rng.below(puzzle.cisterns.size)
    if puzzle.cisterns.any(cistern => cistern.square == square) { continue }
    if terrain.height(square) >= terrain.height(puzzle.cisterns[to].square) { pipes[square] = to }
  }

  Puzzle { ..puzzle, pipes }
}
