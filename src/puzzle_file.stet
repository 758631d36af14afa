// Reads a puzzle from text, in the format that README.md describes.
import unicode
import ./board { Board }
import ./compass { Direction }
import ./harvest
import ./lane { Drops }
import ./puzzle { Cistern, Count, Pipes, Puzzle }
import ./square { Square }
import ./terrain { Height, Terrain }
import ./wind { Nets, Wind }

// A mistake in the file. It has no line number if it's about the file as a whole.
pub data Mistake { line_number: Int? = none, message: Text }

// What has been read so far. Lines can come in any order, so squares are only checked at the end.
type Draft {
  title: Text? = none,
  story: List<Text> = [],
  rows: List<List<Height>> = [],
  cisterns: List<Cistern> = [],
  pipes: Map<Square, Text> = Map(),  // Each has its cistern's name.
  winds: List<Wind> = [],
  net_count: Count? = none,
  answer: Nets = Map(),
}

pub fn parse(text: Str) -> Puzzle {
  var draft = Draft {}
  for index, line in text.trim_prefix("\u{feff}").lines() {
    draft.add(line.trim()) catch found { fail Mistake { ..found, line_number: index + 1 } }
  }

  draft.finish()
}

fn Draft.add(edit self, line: Str) {
  if line.is_empty() or line.starts_with("#") { return }
  if line[0].is_digit() { return @add_row(line) }

  match line.words().list() {
    ["title", _, ..] => {
      if @title is not none { fail mistake("the title was already given") }
      @title = prose_after("title", line)
    }
    ["story", ..] => @story.push(prose_after("story", line))
    ["nets", count] => {
      if @net_count is not none { fail mistake("the number of nets was already given") }
      @net_count = read_count(count)
    }
    ["wind", from, drops, "heights", low, "to", high] => @add_wind(from, drops, low, high)
    ["cistern", name, square, "needs", share] => @add_cistern(name, square, share)
    ["pipe", square, "to", name] => @add_pipe(read_square(square), name)
    ["answer", square, facing] => @add_answer(read_square(square), facing)
    ["nets", ..] => fail mistake("expected a line like: nets 3")
    ["wind", ..] => fail mistake("expected a line like: wind NW 100 heights 4 to 7")
    ["cistern", ..] => fail mistake("expected a line like: cistern Well c4 needs 60")
    ["pipe", square, ..] if Square.parse(square) is some(place) =>
      fail mistake("expected a line like: pipe {place.name()} to Well")
    ["pipe", ..] => fail mistake("expected a line like: pipe c2 to Well")
    ["answer", ..] => fail mistake("expected a line like: answer c2 NW")
    else => fail mistake(
      "expected a row of heights, or title, story, nets, wind, cistern, pipe or answer"
    )
  }
}

fn Draft.add_row(edit self, line: Str) {
  var row = List<Height>()
  for word in line.words() { row.push(read_number(word)) }
  if @rows.first() is some(first) and first.size != row.size {
    fail mistake("this row has {row.size.with_noun("height")}, but the first has {first.size}")
  }

  @rows.push(row)
}

fn Draft.add_wind(edit self, from: Str, drops_word: Str, low_word: Str, high_word: Str) {
  drops = Drops.of(read_count(drops_word))
    else fail mistake("a wind can bring at most a billion drops to a lane")
  low = read_number(low_word)
  high = read_number(high_word)
  if low > high { fail mistake("the mist's lower height has to come first") }
  @winds.push(Wind { from: read_direction(from), drops, low, high })
}

fn Draft.add_cistern(edit self, name: Str, square: Str, share: Str) {
  cistern = Cistern { name, square: read_square(square), share: read_count(share) }
  if not unicode.is_upper(cistern.initial()) {
    fail mistake("a cistern's name has to begin with a capital letter")
  }

  if cistern.small_initial() == cistern.initial() {
    fail mistake(
      "{cistern.initial()} has no small letter, which the map needs to show what drains to {name}"
    )
  }

  for other in @cisterns {
    if other.square == cistern.square { fail mistake("{other.name} is already on that square") }
    if other.small_initial() == cistern.small_initial() {
      fail mistake("{other.name} and {name} begin alike, so the map couldn't tell them apart")
    }
  }

  @cisterns.push(cistern)
}

fn Draft.add_pipe(edit self, square: Square, name: Str) {
  if @pipes.has(square) { fail mistake("there's already a pipe at {square.name()}") }
  @pipes[square] = name
}

fn Draft.add_answer(edit self, square: Square, facing: Str) {
  if @answer.has(square) {
    fail mistake("the answer already has a net at {square.name()}")
  }

  @answer[square] = read_direction(facing)
}

fn Draft.finish(take self) -> Puzzle {
  if @rows.is_empty() { fail mistake("there's no row of heights") }
  if @cisterns.is_empty() { fail mistake("there's no cistern") }
  if @winds.is_empty() { fail mistake("there's no wind") }
  net_count = @net_count else fail mistake("the number of nets isn't given")

  // allow(slow-guard): it runs once for each file.
  terrain = Terrain { width: @rows[0].size, rows: @rows }
  if @cisterns.first_where(cistern => not terrain.has(cistern.square)) is some(lost) {
    fail mistake("the cistern {lost.name} is off the map")
  }

  pipes = lay_pipes(terrain, @cisterns, @pipes)

  // allow(slow-guard): it runs once for each file.
  puzzle = Puzzle {
    title: @title else "Untitled",
    story: @story,
    terrain,
    cisterns: @cisterns,
    pipes,
    winds: @winds,
    net_count,
  }

  if @answer.is_empty() { puzzle } else { with_answer(puzzle, @answer) }
}

fn lay_pipes(terrain: Terrain, cisterns: [Cistern], named: Map<Square, Text>) -> Pipes {
  // No pipe is lost or made up, and each goes to the cistern that its line names.
  claim if succeeds {
    every square: Square { result.has(square) == named.has(square) }
  }

  claim if succeeds {
    every square, at in result {
      at < cisterns.size and named.get(square) == cisterns[at].name
    }
  }

  var pipes = Map<Square, Size>()
  for square, name in named {
    pipe = "the pipe at {square.name()}"
    if not terrain.has(square) { fail mistake("{pipe} is off the map") }
    if cisterns.first_where(cistern => cistern.square == square) is some(under) {
      fail mistake("{pipe} is on the cistern {under.name}")
    }

    at = cisterns.find_where(cistern => cistern.name == name)
      else fail mistake("{pipe} goes to {name}, but no cistern has that name")
    if terrain.height(cisterns[at].square) > terrain.height(square) {
      fail mistake("{pipe} is lower than {name}, and water never runs uphill")
    }

    pipes[square] = at
  }

  pipes
}

// Plays the answer as a player would, so that no hint can mislead.
fn with_answer(puzzle: Puzzle, answer: Nets) -> Puzzle {
  var board = Board.new(puzzle)
  for square, facing in answer {
    board.hang(square, facing) catch refusal {
      fail mistake("the answer can't be played. {refusal.message()}")
    }
  }

  if not harvest.judge(puzzle, board.nets).is_win { fail mistake("the answer doesn't win") }
  Puzzle { ..puzzle, answer: board.nets }
}

// A tab becomes a space here, or the screen would show it as it does any other control character.
fn prose_after(keyword: Str, line: Str) -> Text {
  line.trim_prefix(keyword).trim().replace("\t", " ")
}

fn read_number(word: Str) -> Int {
  if not word.bytes.all(byte => byte.is_digit()) { fail mistake("{word} isn't a whole number") }
  word.parse_digits(10) else fail mistake("{word} is too large")
}

fn read_count(word: Str) -> Count {
  Count.of(read_number(word)) else fail mistake("expected 1 or more, and not {word}")
}

fn read_square(word: Str) -> Square {
  Square.parse(word) else fail mistake("{word} isn't a square, such as c4")
}

fn read_direction(word: Str) -> Direction {
  Direction.parse(word) else fail mistake("{word} isn't a compass point, such as NW")
}

fn mistake(take message: Text) -> Mistake { Mistake { message } }
