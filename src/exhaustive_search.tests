// Tries every layout, and judges each by the slow model, which is only quick enough on a tiny map.
// It calls nothing of the searches that it checks.
import ./compass { Direction }
import ./puzzle { Puzzle }
import ./slow_model { Model, ModelWind }
import ./square { Square }
import ./wind { Nets }

// In the order that hints prefer them. A net works from either side, so the other four points would
// only repeat these.
pub const facings: [Direction; 4] = [:n, :ne, :w, :nw]

// By rows from north to south, and then from west to east.
pub fn open_ground(puzzle: Puzzle) -> List<Square> {
  var ground = List<Square>()
  for row, heights in puzzle.terrain.rows {
    for column in 0..heights.size { ground.push(Square { column, row }) }
  }

  ground.filter(square => puzzle.cisterns.all(cistern => cistern.square != square))
}

pub fn every_layout(puzzle: Puzzle) -> List<Nets> {
  var layouts: List<Nets> = [Map()]
  for square in open_ground(puzzle) {
    for nets in layouts.filter(nets => nets.size < puzzle.net_count) {
      for facing in facings { layouts.push(with_net(nets, square, facing)) }
    }
  }

  layouts
}

pub fn with_net(take nets: Nets, square: Square, facing: Direction) -> Nets {
  nets[square] = facing
  nets
}

// Whether the cistern at this position gets its share in every wind.
pub fn serves(puzzle: Puzzle, nets: Nets, cistern: Size) -> Bool {
  model = Model.new(puzzle, nets)
  share = puzzle.cisterns[cistern].share
  puzzle.winds.all(wind => model.filled(ModelWind.new(wind), cistern) >= share)
}

pub fn wins(puzzle: Puzzle, nets: Nets) -> Bool {
  for cistern in 0..puzzle.cisterns.size {
    if not serves(puzzle, nets, cistern) { return false }
  }

  true
}

pub fn winning_layouts(puzzle: Puzzle) -> List<Nets> {
  every_layout(puzzle).filter(nets => wins(puzzle, nets))
}

// The same for any two layouts that have the same nets, in whatever order they were hung.
pub fn name(nets: Nets) -> Text {
  nets.map((square, facing) => square.name() + facing.label).sorted().join(" ")
}
