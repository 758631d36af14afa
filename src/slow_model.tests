// A slow model of the rules in README.md, which calls nothing of the code's. It has no lanes, and
// looks upwind from each net instead.
import ./compass { Direction }
import ./puzzle { Puzzle }
import ./square { Square }
import ./wind { Nets, Wind }

pub type Model {
  heights: List<List<Int>>,
  cisterns: List<Point>,
  pipes: Map<Point, Point>,
  nets: Map<Point, Point>,
}

pub type ModelWind { from: Point, drops: Int, low: Int, high: Int }
pub type Point = (Int, Int)

table point_toward(direction: Direction) -> Point {
  :n  => (0, -1)
  :ne => (1, -1)
  :e  => (1, 0)
  :se => (1, 1)
  :s  => (0, 1)
  :sw => (-1, 1)
  :w  => (-1, 0)
  :nw => (-1, -1)
}

pub fn Model.new(puzzle: Puzzle, nets: Nets) -> Model {
  Model {
    heights: puzzle.terrain.rows.map(row => row.map(height => Int(height))),
    cisterns: puzzle.cisterns.map(cistern => point_of(cistern.square)),
    pipes: Map.of_pairs(
      puzzle.pipes.map((square, at) => (point_of(square), point_of(puzzle.cisterns[at].square)))
    ),
    nets: Map.of(nets.keys(), square => (point_of(square), point_toward(nets[square]))),
  }
}

pub fn ModelWind.new(wind: Wind) -> ModelWind {
  ModelWind { from: point_toward(wind.from), drops: wind.drops, low: wind.low, high: wind.high }
}

fn Model.height(self, point: Point) -> Int? { try (try @heights.get(point.1)).get(point.0) }

fn Model.reaching(self, wind: ModelWind, point: Point) -> Int {
  upwind = (point.0 + wind.from.0, point.1 + wind.from.1)
  if @height(upwind) is none { return wind.drops }
  @reaching(wind, upwind) - @caught(wind, upwind)
}

pub fn Model.caught(self, wind: ModelWind, point: Point) -> Int {
  (x, y) = @nets.get(point) else return 0
  if not (@height(point) is some(height) and wind.low <= height <= wind.high) { return 0 }
  if x * wind.from.0 + y * wind.from.1 == 0 { return 0 }
  @reaching(wind, point) * (if x * wind.from.1 == y * wind.from.0 { 60 } else { 40 }) / 100
}

pub fn Model.outlet(self, point: Point) -> Int? {
  if @cisterns.find(point) is some(cistern) { return cistern }
  if @pipes.get(point) is some(far_end) { return @outlet(far_end) }
  (x, y) = point

  // This square comes first, so it wins a tie.
  choices = [point, (x, y - 1), (x + 1, y), (x, y + 1), (x - 1, y)]
  lowest = try choices.min_by(choice => @height(choice) else Int.max_value())
  if lowest == point { none } else { @outlet(lowest) }
}

pub fn Model.filled(self, wind: ModelWind, cistern: Int?) -> Int {
  @nets.keys().filter(net => @outlet(net) == cistern).sum(net => @caught(wind, net))
}

pub fn Model.caught_alone(self, wind: ModelWind, net: Point) -> Int {
  Model { ..self, nets: Map.of_pairs([(net, @nets[net])]) }.caught(wind, net)
}

fn Model.in_front(self, wind: ModelWind, point: Point) -> List<Point> {
  upwind = (point.0 + wind.from.0, point.1 + wind.from.1)
  if @height(upwind) is none { return [] }
  can_catch = @nets.has(upwind) and @caught_alone(wind, upwind) > 0
  if can_catch { @in_front(wind, upwind) + [upwind] } else { @in_front(wind, upwind) }
}

// What the victim gains when the robbers are taken down.
fn Model.gain(self, wind: ModelWind, robbers: [Point], victim: Point) -> Int {
  var without = copy self
  without.nets.retain((net, _) => not robbers.has(net))
  without.caught(wind, victim) - @caught(wind, victim)
}

// Each robbery has its robbers, its victim and its drops.
pub fn Model.robberies(self, wind: ModelWind) -> Set<(List<Point>, Point, Int)> {
  var robberies = Set<(List<Point>, Point, Int)>()
  for victim, _ in @nets {
    robbers = @nets.keys().filter(net => net != victim and @gain(wind, [net], victim) != 0)
    for robber in robbers {
      robberies.add(([robber], victim, @gain(wind, [robber], victim)))
    }

    if robbers.is_empty() and @caught(wind, victim) != @caught_alone(wind, victim) {
      in_front = @in_front(wind, victim)
      robberies.add((in_front, victim, @gain(wind, in_front, victim)))
    }
  }

  robberies
}

// The same for each net's whole loss, going through the map row by row.
pub fn Model.losses(self, wind: ModelWind) -> List<(List<Point>, Point, Int)> {
  var losses = List<(List<Point>, Point, Int)>()
  for y, row in @heights {
    for x in 0..row.size {
      if not @nets.has((x, y)) { continue }
      lost = @caught_alone(wind, (x, y)) - @caught(wind, (x, y))
      if lost != 0 { losses.push((@in_front(wind, (x, y)), (x, y), lost)) }
    }
  }

  losses
}

pub fn point_of(square: Square) -> Point { (square.column, square.row) }
