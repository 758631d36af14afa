import random
import ./puzzle_file
import ./random_mountains { crowded_mountain }
import ./samples { board_with, hillside, nets_at, piped_hillside }
import ./slow_model { Model, point_of }

fn two_nets() -> Board { board_with(hillside(), nets_at([("b1", :nw), ("c1", :w)])) }

test "the overview shows heights, nets, cisterns and where water runs" {
  expect overview(two_nets()).join("\n") == """
    Heights and nets    Where water runs
       a  b  c  d          a  b  c  d
    1  7  8/ 8| 8       1  w↓ w↓ g↓ ·↓
    2  5  6  6  6       2  w↓ w↓ g↓ ·↓
    3  1W 3  2G 1       3  W  w← G  ·
    """
}

test "a pipe is shown on the water map, even in a hollow or under a net" {
  board = board_with(piped_hillside("d3", 0), nets_at([("d3", :w)]))
  expect overview(board).join("\n") == """
    Heights and nets    Where water runs
       a  b  c  d          a  b  c  d
    1  7  8  8  8       1  w↓ w↓ g↓ w↓
    2  5  6  6  6       2  w↓ w↓ g↓ w↓
    3  1W 3  2G 1|      3  W  w← G  w=
    """
}

test "the water map marks each square with the cistern that a slow model finds" (seed: u32) {
  var rng = random.new(seed)
  (puzzle, _) = crowded_mountain(edit rng, is_thin: false, has_pipes: each(false, true))
  model = Model.new(puzzle, Map())
  lines = overview(Board.new(puzzle))
  for square in puzzle.terrain.squares() {
    cells = lines[2 + square.row].words().list()
    letter = if model.outlet(point_of(square)) is some(cistern) { ["w", "g"][cistern] } else { "·" }
    cell = cells.last_items(puzzle.terrain.width)[square.column]
    expect cell.lower_ascii().starts_with(letter)
    expect cell.ends_with("=") == puzzle.pipes.has(square)
  }
}

test "the mist is thinner behind each net, and misses low ground" {
  board = two_nets()
  wind = board.puzzle.winds[0]
  expect mist(board, wind, wind.blow(board.puzzle.terrain, board.nets)).join("\n") == """
    Heights and nets    Drops in the mist →
       a  b  c  d              a    b    c    d
    1  7  8/ 8| 8         1  100  100/  60|  24
    2  5  6  6  6         2  100  100  100  100
    3  1W 3  2G 1         3    ·W   ·    ·G   ·
    """
}

test "a wide mountain has its drawings one below the other" {
  file = "nets 1\nwind W 1 heights 0 to 0\ncistern Well a1 needs 1\n{"1 ".repeat(20)}"
  lines = overview(Board.new(puzzle_file.parse(file)))
  expect lines[0] == "Heights and nets" and lines[4] == "Where water runs"
}

test "a net is drawn across the way that it faces" {
  drawn = Direction.all.map(facing => {
    board = board_with(hillside(), nets_at([("a1", facing)]))
    "{facing.label} {overview(board)[2].words().list()[1]}"
  })

  expect drawn == ["N 7-", `NE 7\`, "E 7|", "SE 7/", "S 7-", `SW 7\`, "W 7|", "NW 7/"]
}

test "the mist's arrow points the way that it blows" {
  board = Board.new(hillside())
  arrows = Direction.all.map(from => {
    wind = Wind { from, drops: 100, low: 0, high: 9 }
    title = mist(board, wind, wind.blow(board.puzzle.terrain, board.nets))[0]
    "{from.label} {title.words().last() else panic("no title")}"
  })

  expect arrows == ["N ↓", "NE ↙", "E ←", "SE ↖", "S ↑", "SW ↗", "W →", "NW ↘"]
}

test "drawings only stand side by side within 80 columns" {
  expect side_by_side(["a".repeat(38)], ["↓".repeat(38)]).size == 1
  expect side_by_side(["a".repeat(38)], ["↓".repeat(39)]).size == 3
}

// The letters on the water map of a ridge with a cistern at each end, unless its file is refused.
fn ridge_letters(west: Char, east: Char) -> List<Char>? {
  file = """
    nets 1
    wind W 1 heights 0 to 9
    cistern {west} a1 needs 1
    cistern {east} d1 needs 1
    0 5 5 0
    """
  puzzle = puzzle_file.parse(file) catch _ { return none }
  overview(Board.new(puzzle))[2].words().list().last_items(4).map(cell => cell.char_list()[0])
}

test "names needn't be ASCII" {
  expect ridge_letters('É', 'E') == "ÉéeE".char_list()
  expect ridge_letters('Ж', 'İ') == "Жжiİ".char_list()
}

test "whatever names a file may have, no letter on the map means two things" {
  set_time_limit(120s)
  var initials_drawn_as = Map<Char, List<Char>>()
  for code in 0..=0x10ffff {
    initial = Char.of(u32(code)) else continue
    if not unicode.is_upper(initial) and not unicode.is_lower(initial) { continue }
    letters = ridge_letters(initial, if initial == 'Z' { 'Y' } else { 'Z' }) else continue
    expect Set.of(letters).size == 4
    for letter in letters[..2] {
      edit rivals = initials_drawn_as.get_or_insert(letter, [])
      for rival in rivals { expect ridge_letters(rival, initial) is none }
      rivals.push(initial)
    }
  }

  expect initials_drawn_as.size > 2000
}
