import random
import ./compass { Direction }
import ./puzzle { Cistern }
import ./square { Square }
import ./terrain { Height, Terrain }
import ./samples { hillside, nets_at }

test "a layout wins when each cistern gets exactly its share in each wind" {
  verdict = judge(hillside(), nets_at([("b1", :nw), ("c2", :nw)]))
  expect verdict.harvests.map(harvest => harvest.filled) == [[40, 40], [40, 40]]
  expect verdict.is_win
}

test "one cistern that's robbed in one wind loses it" {
  verdict = judge(hillside(), nets_at([("b1", :nw), ("c1", :nw)]))
  expect verdict.harvests.map(harvest => harvest.filled) == [[40, 24], [40, 40]]
  expect not verdict.is_win
}

test "plenty in one wind doesn't make up for another" {
  expect not judge(hillside(), nets_at([("b1", :w), ("c2", :w), ("a2", :w)])).is_win
}

test "a catch with no cistern below it soaks away" {
  harvest = judge(hillside(), nets_at([("d1", :w)])).harvests[0]
  expect harvest.filled == [0, 0] and harvest.soaked == 60
}

// A slow model of the rules in README.md, which calls nothing of the code's. It has no lanes, and
// looks upwind from each net instead.
type Model { heights: List<List<Int>>, cisterns: List<Point>, nets: Map<Point, Point> }
type ModelWind { from: Point, drops: Int, low: Int, high: Int }
type Point = (Int, Int)

table point_toward(direction: Direction) -> Point {
  :n  => (0, -1)
  :ne => (1, -1)
  :e  => (1, 0)
  :se => (1, 1)
  :s  => (0, 1)
  :sw => (-1, 1)
  :w  => (-1, 0)
  :nw => (-1, -1)
}

fn Model.height(self, point: Point) -> Int? { try (try @heights.get(point.1)).get(point.0) }

fn Model.reaching(self, wind: ModelWind, point: Point) -> Int {
  upwind = (point.0 + wind.from.0, point.1 + wind.from.1)
  if @height(upwind) is none { return wind.drops }
  @reaching(wind, upwind) - @caught(wind, upwind)
}

fn Model.caught(self, wind: ModelWind, point: Point) -> Int {
  (x, y) = @nets.get(point) else return 0
  if not (@height(point) is some(height) and wind.low <= height <= wind.high) { return 0 }
  if x * wind.from.0 + y * wind.from.1 == 0 { return 0 }
  @reaching(wind, point) * (if x * wind.from.1 == y * wind.from.0 { 60 } else { 40 }) / 100
}

fn Model.outlet(self, point: Point) -> Int? {
  if @cisterns.find(point) is some(cistern) { return cistern }
  (x, y) = point

  // This square comes first, so it wins a tie.
  choices = [point, (x, y - 1), (x + 1, y), (x, y + 1), (x - 1, y)]
  lowest = try choices.min_by(choice => @height(choice) else Int.max_value())
  if lowest == point { none } else { @outlet(lowest) }
}

fn Model.filled(self, wind: ModelWind, cistern: Int?) -> Int {
  @nets.keys().filter(net => @outlet(net) == cistern).sum(net => @caught(wind, net))
}

fn Model.robberies(self, wind: ModelWind) -> Set<(Point, Point, Int)> {
  var robberies = Set<(Point, Point, Int)>()
  for robber, _ in @nets {
    var without = copy self
    _ = without.nets.swap_remove(robber)
    for victim, _ in without.nets {
      gain = without.caught(wind, victim) - @caught(wind, victim)
      if gain != 0 { robberies.add((robber, victim, gain)) }
    }
  }

  robberies
}

fn point_of(square: Square) -> Point { (square.column, square.row) }

// Small, low and crowded, so that ties, shared lanes and wins are all common.
fn random_mountain(edit rng: random.Rng) -> (Puzzle, Nets) {
  width = rng.between(2, 5)
  rows = List.filled_by(rng.between(1, 5), _ => List.filled_by(width, _ => Height(rng.below(5))))
  terrain = Terrain { width, rows }
  var squares = terrain.squares()
  rng.shuffle(edit squares)

  cisterns = squares[..rng.between(1, 2)].map(square => Cistern {
    name: "Well",
    square,
    share: rng.between(1, 30),
  })

  nets = Map.of(
    squares[cisterns.size..].first_items(rng.below(12)),
    square => (square, Direction.all[rng.below(8)]),
  )
  winds = List.filled_by(rng.between(1, 3), _ => Wind {
    from: Direction.all[rng.below(8)],
    drops: rng.between(1, 200),
    low: rng.between(0, 2),
    high: rng.between(2, 4),
  })

  (Puzzle { terrain, cisterns, winds, net_count: 12 }, nets)
}

test "yields, robberies and wins match a slow model" {
  var rng = random.new(1), wins = 0
  for _ in 0..3000 {
    (puzzle, nets) = random_mountain(edit rng)
    model = Model {
      heights: puzzle.terrain.rows.map(row => row.map(height => Int(height))),
      cisterns: puzzle.cisterns.map(cistern => point_of(cistern.square)),
      nets: Map.of(nets.keys(), square => (point_of(square), point_toward(nets[square]))),
    }

    verdict = judge(puzzle, nets)
    var is_win = true
    for at, given in puzzle.winds {
      harvest = verdict.harvests[at]
      wind = ModelWind {
        from: point_toward(given.from),
        drops: given.drops,
        low: given.low,
        high: given.high,
      }

      expect harvest.soaked == model.filled(wind, none)
      for position, cistern in puzzle.cisterns {
        expect harvest.filled[position] == model.filled(wind, position)
        if model.filled(wind, position) < cistern.share { is_win = false }
      }

      robberies = harvest.gust.robberies.map(
        robbery => (point_of(robbery.robber), point_of(robbery.victim), robbery.drops)
      )
      expect robberies.sorted() == model.robberies(wind).keys().sorted()
    }

    expect verdict.is_win == is_win
    if is_win { wins += 1 }
  }

  expect wins > 100
}
