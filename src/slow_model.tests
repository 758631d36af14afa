// A slow model of the rules in README.md, which calls nothing of the code's. It has no lanes, and
// looks upwind from each net instead.
import random
import ./compass { Direction }
import ./puzzle { Cistern, Puzzle }
import ./square { Square }
import ./terrain { Height, Terrain }
import ./wind { Nets, Wind }

pub type Model {
  heights: List<List<Int>>,
  cisterns: List<Point>,
  pipes: Map<Point, Point>,
  nets: Map<Point, Point>,
}

pub type ModelWind { from: Point, drops: Int, low: Int, high: Int }
pub type Point = (Int, Int)

table point_toward(direction: Direction) -> Point {
  :n  => (0, -1)
  :ne => (1, -1)
  :e  => (1, 0)
  :se => (1, 1)
  :s  => (0, 1)
  :sw => (-1, 1)
  :w  => (-1, 0)
  :nw => (-1, -1)
}

pub fn Model.new(puzzle: Puzzle, nets: Nets) -> Model {
  Model {
    heights: puzzle.terrain.rows.map(row => row.map(height => Int(height))),
    cisterns: puzzle.cisterns.map(cistern => point_of(cistern.square)),
    pipes: Map.of_pairs(
      puzzle.pipes.map((square, at) => (point_of(square), point_of(puzzle.cisterns[at].square)))
    ),
    nets: Map.of(nets.keys(), square => (point_of(square), point_toward(nets[square]))),
  }
}

pub fn ModelWind.new(wind: Wind) -> ModelWind {
  ModelWind { from: point_toward(wind.from), drops: wind.drops, low: wind.low, high: wind.high }
}

fn Model.height(self, point: Point) -> Int? { try (try @heights.get(point.1)).get(point.0) }

fn Model.reaching(self, wind: ModelWind, point: Point) -> Int {
  upwind = (point.0 + wind.from.0, point.1 + wind.from.1)
  if @height(upwind) is none { return wind.drops }
  @reaching(wind, upwind) - @caught(wind, upwind)
}

pub fn Model.caught(self, wind: ModelWind, point: Point) -> Int {
  (x, y) = @nets.get(point) else return 0
  if not (@height(point) is some(height) and wind.low <= height <= wind.high) { return 0 }
  if x * wind.from.0 + y * wind.from.1 == 0 { return 0 }
  @reaching(wind, point) * (if x * wind.from.1 == y * wind.from.0 { 60 } else { 40 }) / 100
}

pub fn Model.outlet(self, point: Point) -> Int? {
  if @cisterns.find(point) is some(cistern) { return cistern }
  if @pipes.get(point) is some(far_end) { return @outlet(far_end) }
  (x, y) = point

  // This square comes first, so it wins a tie.
  choices = [point, (x, y - 1), (x + 1, y), (x, y + 1), (x - 1, y)]
  lowest = try choices.min_by(choice => @height(choice) else Int.max_value())
  if lowest == point { none } else { @outlet(lowest) }
}

pub fn Model.filled(self, wind: ModelWind, cistern: Int?) -> Int {
  @nets.keys().filter(net => @outlet(net) == cistern).sum(net => @caught(wind, net))
}

pub fn Model.caught_alone(self, wind: ModelWind, net: Point) -> Int {
  Model { ..self, nets: Map.of_pairs([(net, @nets[net])]) }.caught(wind, net)
}

fn Model.in_front(self, wind: ModelWind, point: Point) -> List<Point> {
  upwind = (point.0 + wind.from.0, point.1 + wind.from.1)
  if @height(upwind) is none { return [] }
  can_catch = @nets.has(upwind) and @caught_alone(wind, upwind) > 0
  if can_catch { @in_front(wind, upwind) + [upwind] } else { @in_front(wind, upwind) }
}

// What the victim gains when the robbers are taken down.
fn Model.gain(self, wind: ModelWind, robbers: [Point], victim: Point) -> Int {
  var without = copy self
  without.nets.retain((net, _) => not robbers.has(net))
  without.caught(wind, victim) - @caught(wind, victim)
}

// Each robbery has its robbers, its victim and its drops.
pub fn Model.robberies(self, wind: ModelWind) -> Set<(List<Point>, Point, Int)> {
  var robberies = Set<(List<Point>, Point, Int)>()
  for victim, _ in @nets {
    robbers = @nets.keys().filter(net => net != victim and @gain(wind, [net], victim) != 0)
    for robber in robbers {
      robberies.add(([robber], victim, @gain(wind, [robber], victim)))
    }

    if robbers.is_empty() and @caught(wind, victim) != @caught_alone(wind, victim) {
      in_front = @in_front(wind, victim)
      robberies.add((in_front, victim, @gain(wind, in_front, victim)))
    }
  }

  robberies
}

// The same for each net's whole loss, going through the map row by row.
pub fn Model.losses(self, wind: ModelWind) -> List<(List<Point>, Point, Int)> {
  var losses = List<(List<Point>, Point, Int)>()
  for y, row in @heights {
    for x in 0..row.size {
      if not @nets.has((x, y)) { continue }
      lost = @caught_alone(wind, (x, y)) - @caught(wind, (x, y))
      if lost != 0 { losses.push((@in_front(wind, (x, y)), (x, y), lost)) }
    }
  }

  losses
}

pub fn point_of(square: Square) -> Point { (square.column, square.row) }

// Lays up to three pipes, wherever one may go.
pub fn with_random_pipes(take puzzle: Puzzle, edit rng: random.Rng) -> Puzzle {
  terrain = puzzle.terrain
  squares = terrain.squares()
  var pipes = Map<Square, Size>()
  for _ in 0..3 {
    square = squares[rng.below(squares.size)]
    to = rng.below(puzzle.cisterns.size)
    if puzzle.cisterns.any(cistern => cistern.square == square) { continue }
    if terrain.height(square) >= terrain.height(puzzle.cisterns[to].square) { pipes[square] = to }
  }

  Puzzle { ..puzzle, pipes }
}

// Small, low and crowded, so that ties, shared lanes and wins are all common. In thin mist,
// rounding often decides who is robbed.
pub fn random_mountain(edit rng: random.Rng, is_thin: Bool, has_pipes: Bool) -> (Puzzle, Nets) {
  width = rng.between(2, 5)
  rows = List.filled_by(rng.between(1, 5), _ => List.filled_by(width, _ => Height(rng.below(5))))
  terrain = Terrain { width, rows }
  var squares = terrain.squares()
  rng.shuffle(edit squares)

  cisterns = squares[..rng.between(1, 2)].map(square => Cistern {
    name: if square == squares[0] { "Well" } else { "Goats" },
    square,
    share: rng.between(1, 30),
  })

  nets = Map.of(
    squares[cisterns.size..].first_items(rng.below(12)),
    square => (square, Direction.all[rng.below(8)]),
  )
  winds = List.filled_by(rng.between(1, 3), _ => Wind {
    from: Direction.all[rng.below(8)],
    drops: rng.between(1, if is_thin { 9 } else { 200 }),
    low: rng.between(0, 2),
    high: rng.between(2, 4),
  })

  puzzle = Puzzle { terrain, cisterns, winds, net_count: 12 }
  (if has_pipes { with_random_pipes(puzzle, edit rng) } else { puzzle }, nets)
}
