import random
import ./compass { Direction }
import ./harvest { gather, judge }
import ./random_mountains { crowded_mountain }
import ./samples { at, blame_in, board_with, hillside, nets_at, piped_hillside }
import ./slow_model { Model, ModelWind, Point, point_of }

fn hillside_with(nets: [(Str, Direction)], net_count: Int = 3) -> Board {
  board_with(Puzzle { ..hillside(), net_count }, nets_at(nets))
}

fn summary_of(nets: [(Str, Direction)]) -> Text {
  board = hillside_with(nets)
  summary(board, judge(board.puzzle, board.nets)).join("\n")
}

// The wind needn't be one of the hillside's own.
fn detail_in(wind: Wind, nets: [(Str, Direction)]) -> List<Text> {
  board = hillside_with(nets, net_count: nets.size)
  wind_detail(board, wind, gather(board.puzzle, wind, board.nets))
}

test "the summary has each wind's yield, and names the net that starves another" {
  expect summary_of([("c1", :w), ("b1", :nw), ("d1", :nw)]) == """
    Wind                             1     2
      blows from                     W     N
      mist at heights              5-9   6-9
      drops in each lane           100   100
    Came in                        300   400
    Drifted away                   215   320
    Caught                          85    80
      b1 facing NW, to Well         40    40
      c1 facing W, to Goats         36*    0
      d1 facing NW, to no cistern    9*   40
    Well needs 40                   40    40
    Goats needs 40                  36!    0!
    Soaked away                      9    40

    * In wind 1, b1 starves c1 of 24 drops, and Goats is 4 short.
    * In wind 1, b1 and c1 together rob d1 of 31 drops, which would only soak away.
    ! Goats goes short in winds 1 and 2.
    All your nets are up. Try moving or turning one.
    """
}

test "a layout can win in spite of a robbery" {
  expect summary_of([("b1", :nw), ("c2", :nw), ("b2", :n)]).ends_with("""
    * In wind 2, b1 robs b2 of 24 drops, but Well has enough.
    Every cistern gets its share in every wind. The village drinks!
    """)
}

test "a cistern that's one drop short is starved, in each wind that it's short" {
  var puzzle = Puzzle { ..hillside(), net_count: 4 }
  puzzle.cisterns[1].share = 25
  puzzle.winds = [puzzle.winds[0], puzzle.winds[0], Wind { from: :s, drops: 50, low: 6, high: 6 }]
  board = board_with(puzzle, nets_at([("d2", :w), ("c1", :nw), ("b2", :nw), ("b1", :nw)]))
  expect summary(board, judge(puzzle, board.nets)).join("\n") == """
    Wind                            1     2     3
      blows from                    W     W     S
      mist at heights             5-9   5-9   6-6
      drops in each lane          100   100    50
    Came in                       300   300   200
    Drifted away                  160   160   180
    Caught                        140   140    20
      b1 facing NW, to Well        40    40     0
      c1 facing NW, to Goats       24*   24*    0
      b2 facing NW, to Well        40    40    20
      d2 facing W, to no cistern   36*   36*    0
    Well needs 40                  80    80    20!
    Goats needs 25                 24!   24!    0!
    Soaked away                    36    36     0

    * In wind 1, b1 starves c1 of 16 drops, and Goats is 1 short.
    * In wind 1, b2 robs d2 of 24 drops, which would only soak away.
    * In wind 2, b1 starves c1 of 16 drops, and Goats is 1 short.
    * In wind 2, b2 robs d2 of 24 drops, which would only soak away.
    ! Well goes short in wind 3.
    ! Goats goes short in winds 1, 2 and 3.
    All your nets are up. Try moving or turning one.
    """
}

test "the summary counts the nets that are left" {
  expect summary_of([("b1", :w), ("c2", :nw)])
    .ends_with("! Well goes short in wind 2.\nYou have 1 net left to hang.")
}

test "a net that the mist misses is said to stand above it or below it" {
  wind = Wind { from: :w, drops: 100, low: 6, high: 7 }
  expect detail_in(wind, [("a1", :w), ("b1", :w), ("a2", :w)]) == [
    "a1 meets 100 drops head-on, and catches 60: a1 > a2 > a3, Well.",
    "b1 stands above the mist.",
    "a2 stands below the mist.",
    "60 caught + 240 drifted away = 300 that came in.",
  ]
}

test "one wind's detail follows a thin mist to its last drop, and names the robbers" {
  wind = Wind { from: :e, drops: 3, low: 8, high: 8 }
  expect detail_in(wind, [("b1", :w), ("c1", :w), ("d1", :e)]) == [
    "d1 meets 3 drops head-on, and catches 1: d1 > d2 > d3, no cistern.",
    "c1 meets 2 drops head-on, and catches 1: c1 > c2 > c3, Goats.",
    "b1 meets 1 drop head-on, and catches none.",
    "* d1 starves b1 of 1 drop, and Well is 40 short.",
    "* c1 starves b1 of 1 drop, and Well is 40 short.",
    "2 caught + 7 drifted away = 9 that came in.",
  ]
}

test "a joint robbery names a net that would take over from another, but not one that's edge-on" {
  wind = Wind { from: :w, drops: 2, low: 0, high: 9 }
  expect detail_in(wind, [("a1", :w), ("b1", :n), ("c1", :w), ("d1", :w)]) == [
    "a1 meets 2 drops head-on, and catches 1: a1 > a2 > a3, Well.",
    "b1 meets 1 drop edge-on, and catches none.",
    "c1 meets 1 drop head-on, and catches none.",
    "d1 meets 1 drop head-on, and catches none.",
    "* a1 starves c1 of 1 drop, and Goats is 40 short.",
    "* a1 and c1 together rob d1 of 1 drop, which would only soak away.",
    "1 caught + 5 drifted away = 6 that came in.",
  ]
}

test "one wind's detail explains each net's catch" {
  expect detail_in(hillside().winds[1], [("a2", :n), ("b1", :w), ("c1", :nw)]) == [
    "a2 stands below the mist.",
    "b1 meets 100 drops edge-on, and catches none.",
    "c1 meets 100 drops at a slant, and catches 40: c1 > c2 > c3, Goats.",
    "40 caught + 360 drifted away = 400 that came in.",
  ]
}

test "a course ends at a pipe, and is only called piped if it does" {
  puzzle = piped_hillside("b2", 0)
  expect describe_course(puzzle, at("b1")) == "b1 > b2, piped to Well"
  expect describe_course(puzzle, at("b2")) == "b2, piped to Well"
  expect describe_course(puzzle, at("b3")) == "b3 > a3, Well"
  expect describe_course(puzzle, at("d2")) == "d2 > d3, no cistern"
}

fn random_board(edit rng: random.Rng, has_pipes: Bool) -> Board {
  is_thin = rng.below(2) == 0
  (puzzle, nets) = crowded_mountain(edit rng, is_thin, has_pipes)
  board_with(puzzle, nets)
}

test "a net is shown as robbed just when it catches less than it would alone" (seed: u32) {
  var rng = random.new(seed)
  for _ in 0..50 {
    board = random_board(edit rng, has_pipes: false)
    puzzle = board.puzzle
    verdict = judge(puzzle, board.nets)
    lines = summary(board, verdict)
    model = Model.new(puzzle, board.nets)
    for net, _ in board.nets {
      cells = cells_of(lines, "  {net.name()} facing", puzzle)
      loss = " {net.name()} of "
      for number, given in puzzle.winds {
        wind = ModelWind.new(given)
        is_robbed = model.caught(wind, point_of(net)) < model.caught_alone(wind, point_of(net))
        detail = wind_detail(board, given, verdict.harvests[number])
        expect cells[number].ends_with("*") == is_robbed
        expect accusations(lines, number).any(line => line.contains(loss)) == is_robbed
        expect detail.any(line => line.contains(loss)) == is_robbed
      }
    }
  }
}

test "each star has one line of blame, for what the screen would show if the net hung alone" (
  seed: u32,
) {
  var rng = random.new(seed)
  for _ in 0..20 {
    board = random_board(edit rng, has_pipes: false)
    puzzle = board.puzzle
    lines = summary(board, judge(puzzle, board.nets))
    for net, facing in board.nets {
      alone = board_with(puzzle, Map.of_pairs([(net, facing)]))
      label = "  {net.name()} facing"
      cells_alone = cells_of(summary(alone, judge(puzzle, alone.nets)), label, puzzle)
      for number, cell in cells_of(lines, label, puzzle) {
        lost = accusations(lines, number).filter_map(line => drops_lost_by(net, line))
        expect lost.size == Int(cell.ends_with("*"))
        expect cell.trim_suffix("*").to_int() is some(caught)
          and "{caught + lost.sum()}" == cells_alone[number]
      }
    }
  }
}

// The drops in a line of blame, if this net is its victim.
fn drops_lost_by(net: Square, line: Str) -> Int? {
  rest = try line.cut_text(" {net.name()} of ").1
  rest.cut(' ').0.to_int()
}

test "each line of blame names a robber, and only nets that would catch something alone" {
  var rng = random.new(2), robbed_robbers = 0
  for _ in 0..2000 {
    (drawn, nets) = crowded_mountain(edit rng, is_thin: true, has_pipes: false)

    // With 2 drops, a net catches one head-on, and none at a slant.
    given = Wind { ..drawn.winds[0], drops: rng.between(1, 4) }
    board = board_with(Puzzle { ..drawn, winds: [given] }, nets)
    verdict = judge(board.puzzle, nets)
    model = Model.new(board.puzzle, nets)
    wind = ModelWind.new(given)
    for line in blame_in(summary(board, verdict) + wind_detail(board, given, verdict.harvests[0])) {
      robbers = robbers_in(line)
      expect robbers.size > 0 and robbers.all(net => model.caught_alone(wind, net) > 0)
      robbed_robbers += robbers.count(net => model.caught(wind, net) == 0)
    }
  }

  expect robbed_robbers > 0
}

// All the squares that a line of blame names, but for the last, which is its victim.
fn robbers_in(line: Str) -> List<Point> {
  named = line.words().filter_map(word => Square.parse(word.trim_suffix(",")))
  named[..named.size - 1].map(point_of)
}

test "the printed yields, shortfalls and blame match a slow model" (seed: u32) {
  has_pipes = each(false, true)
  var rng = random.new(seed)
  for _ in 0..20 {
    board = random_board(edit rng, has_pipes)
    puzzle = board.puzzle
    verdict = judge(puzzle, board.nets)
    lines = summary(board, verdict)
    model = Model.new(puzzle, board.nets)
    var blame = List<Text>()
    for number, given in puzzle.winds {
      wind = ModelWind.new(given)
      soaked = model.filled(wind, none)
      if soaked > 0 {
        expect cells_of(lines, "Soaked away", puzzle)[number] == "{soaked}"
      }

      for position, cistern in puzzle.cisterns {
        filled = model.filled(wind, position)
        flag = if filled < cistern.share { "!" } else { "" }
        expect cells_of(lines, "{cistern.name} needs", puzzle)[number] == "{filled}{flag}"
      }

      for line in model_accusations(puzzle, model, wind, model.losses(wind)) {
        blame.push("* In wind {number + 1}, {line}")
      }

      robberies = model_accusations(puzzle, model, wind, model.robberies(wind).keys())
      expect blame_in(wind_detail(board, given, verdict.harvests[number])).sorted()
        == robberies.map(line => "* {line}").sorted()
    }

    expect blame_in(lines) == blame
  }
}

fn model_accusations(
  puzzle: Puzzle,
  model: Model,
  wind: ModelWind,
  robberies: [(List<Point>, Point, Int)],
) -> List<Text> {
  robberies.map(((robbers, victim, lost)) => {
    var names = robbers.map(name_of)
    last = names.pop() else panic("no robber")
    (who, s) = if names.is_empty() {
      (last, "s")
    } else {
      ("{names.join(", ")} and {last} together", "")
    }

    loss = "{name_of(victim)} of {lost.with_noun("drop")}"
    outlet = model.outlet(victim) else return "{who} rob{s} {loss}, which would only soak away."
    cistern = puzzle.cisterns[outlet]
    short = cistern.share - model.filled(wind, outlet)
    if short <= 0 { return "{who} rob{s} {loss}, but {cistern.name} has enough." }
    if not robbers.any(robber => model.outlet(robber) != outlet) {
      count = if names.is_empty() { "both" } else { "all" }
      return "{who} rob{s} {loss}, but {count} fill {cistern.name}, which is {short} short."
    }

    "{who} starve{s} {loss}, and {cistern.name} is {short} short."
  })
}

fn name_of(point: Point) -> Text { Square { column: point.0, row: point.1 }.name() }

// What the summary's row with this label has under each wind.
fn cells_of(lines: [Text], label: Str, puzzle: Puzzle) -> List<Text> {
  found = lines.first_where(line => line.starts_with(label)) else panic("no such row")
  found.words().list().last_items(puzzle.winds.size).map(word => copy word)
}

// What the summary says of robberies in the wind at this position.
fn accusations(lines: [Text], wind: Size) -> List<Text> {
  lines.filter_map(line => copy try line.strip_prefix("* In wind {wind + 1}, "))
}
