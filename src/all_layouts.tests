// Every layout of a tiny mountain, judged by the slow model. It calls nothing of the search's.
import random
import ./compass { Direction }
import ./puzzle { Cistern, Puzzle }
import ./slow_model { Model, ModelWind, with_random_pipes }
import ./square { Square }
import ./terrain { Height, Terrain }
import ./wind { Nets, Wind }

// In the order that hints prefer them.
pub const facings: [Direction; 4] = [:n, :ne, :w, :nw]

// By rows from north to south, and then from west to east.
pub fn open_ground(puzzle: Puzzle) -> List<Square> {
  var ground = List<Square>()
  for row, heights in puzzle.terrain.rows {
    for column in 0..heights.size { ground.push(Square { column, row }) }
  }

  ground.filter(square => puzzle.cisterns.all(cistern => cistern.square != square))
}

pub fn of(puzzle: Puzzle) -> List<Nets> {
  var layouts: List<Nets> = [Map()]
  for square in open_ground(puzzle) {
    for nets in layouts.filter(nets => nets.size < puzzle.net_count) {
      for facing in facings { layouts.push(with_net(nets, square, facing)) }
    }
  }

  layouts
}

pub fn with_net(take nets: Nets, square: Square, facing: Direction) -> Nets {
  nets[square] = facing
  nets
}

// Whether the cistern at this position gets its share in every wind.
pub fn serves(puzzle: Puzzle, nets: Nets, cistern: Size) -> Bool {
  model = Model.new(puzzle, nets)
  share = puzzle.cisterns[cistern].share
  puzzle.winds.all(wind => model.filled(ModelWind.new(wind), cistern) >= share)
}

pub fn wins(puzzle: Puzzle, nets: Nets) -> Bool {
  for cistern in 0..puzzle.cisterns.size {
    if not serves(puzzle, nets, cistern) { return false }
  }

  true
}

// The same for any two layouts that have the same nets, in whatever order they were hung.
pub fn name(nets: Nets) -> Text {
  nets.map((square, facing) => square.name() + facing.label).sorted().join(" ")
}

// Six or eight squares, with the cisterns lowest. In thin mist, rounding often decides who wins.
pub fn tiny_mountain(edit rng: random.Rng, has_pipes: Bool = false) -> Puzzle {
  (width, depth) = [(6, 1), (1, 6), (3, 2), (2, 3), (4, 2)][rng.below(5)]
  var rows = List.filled_by(depth, _ => List.filled_by(width, _ => Height(rng.between(1, 5))))
  var squares = Terrain { width, rows }.squares()
  rng.shuffle(edit squares)
  drops = [6, 100][rng.below(2)]
  cisterns = List.filled_by(rng.between(1, 2), at => Cistern {
    name: ["Well", "Goats"][at],
    square: squares[at],
    share: rng.between(1, drops * 3 / 4),
  })

  for cistern in cisterns { rows[cistern.square.row][cistern.square.column] = 0 }
  winds = List.filled_by(rng.between(1, 3), _ => Wind {
    from: Direction.all[rng.below(8)],
    drops: rng.between(drops, 2 * drops),
    low: rng.between(0, 2),
    high: rng.between(4, 5),
  })

  net_count = rng.between(1, if squares.size == 6 { 5 } else { 3 })
  puzzle = Puzzle { terrain: Terrain { width, rows }, cisterns, winds, net_count }
  if has_pipes { with_random_pipes(puzzle, edit rng) } else { puzzle }
}
