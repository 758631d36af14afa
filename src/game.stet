// A sitting at the game. It takes the player's lines and answers with lines, and uses no ports.
import ./board { Board, Refusal }
import ./command { BadCommand, Command }
import ./harvest
import ./hint
import ./maps
import ./puzzle { Puzzle }
import ./report
import ./survey

pub const rules = """
  Mist crosses the map in straight lanes, one square wide, and each wind brings
  the same number of drops into every lane. It only touches ground whose height
  is within that wind's range, and passes over or around the rest.

  A net catches 60% of the drops that reach it head-on, 40% at a slant and none
  edge-on, rounded down. It works from either side. What it catches is gone from
  the lane, so the nets downwind get less.

  The catch runs to the lowest of the four squares beside it, and on down until
  it meets a cistern. Where no square beside it is lower, it soaks away.

  A mountain's file may lay pipes, though you can't. Water that reaches a pipe's
  square, or is caught there, goes straight to its cistern, which is never
  higher. A net may stand on a pipe, and a pipe does nothing to the mist.

  You win when one layout gives every cistern its share in every wind.

  On the map, a capital letter is a cistern, and a small one shows which cistern
  that square drains to. A dot means none, and = is a pipe, so g= is piped to G.
  A net is drawn as seen from above:
    | faces W or E    - faces N or S    / faces NW or SE    \\ faces NE or SW
  """

// A board, and the ones before it for undo.
type Attempt { board: Board, past: List<Board> = [] }

// There's an attempt for each mountain, and `current` is the position of the one being played.
pub type Game { attempts: List<Attempt>, current: Size = 0, pub readonly is_over: Bool = false }
  where current < attempts.size

pub fn Game.new(puzzles: [Puzzle]) -> Game {
  require puzzles.size > 0

  Game { attempts: puzzles.map(puzzle => Attempt { board: Board.new(puzzle) }) }
}

pub fn Game.welcome(self) -> List<Text> {
  [
    "NETS IN THE MIST",
    "Hang a net by typing its square and the way it faces, such as: b2 w",
    "Type rules to learn the game, and help for the other commands.",
    "",
  ] + @introduction()
}

pub fn Game.respond(edit self, line: Str) -> List<Text> {
  if line.is_blank() { return [] }
  @obey(command.parse(line, @board().puzzle.terrain)) catch e {
    match e {
      BadCommand(bad) => [bad.advice]
      Refusal(refusal) => [refusal.message()]
    }
  }
}

fn Game.obey(edit self, order: Command) -> List<Text> {
  // Asking for advice changes no net, no undo and no win.
  claim if order is :hint | :survey { identical(self, old self) }

  match order {
    :hang(square, facing) => @change((edit board) => board.hang(square, facing))
    :carry(from, to, facing) => @change((edit board) => board.carry(from, to, facing))
    :take_down(square) => @change((edit board) => board.take_down(square))
    :clear => @change((edit board) => board.clear())
    :undo => @undo()
    :look => @scene()
    :wind(number) => wind_scene(@board(), number)
    :hint => hint.next(@board()).lines(@board().puzzle)
    :survey => survey.of(@board().puzzle).lines(@board().puzzle)
    :mountains => @mountain_list()
    :mountain(number) => @go_to(number)
    :next => @go_to_next()
    :rules => lines_of(rules)
    :help => lines_of(command.help)
    :quit => {
      @is_over = true
      []
    }
  }
}

fn Game.board(self) -> read Board { @attempts[@current].board }

fn Game.has_next(self) -> Bool { @current + 1 < @attempts.size }

fn Attempt.is_won(self) -> Bool { harvest.judge(@board.puzzle, @board.nets).is_win }

// A command that's refused or changes nothing leaves nothing to undo.
fn Game.change(edit self, apply: fn(edit Board) fails Refusal) -> List<Text> {
  edit attempt = @attempts[@current]
  var changed = copy attempt.board
  apply(edit changed)
  if changed.nets != attempt.board.nets { attempt.past.push(replace(edit attempt.board, changed)) }
  @scene()
}

fn Game.undo(edit self) -> List<Text> {
  edit attempt = @attempts[@current]
  attempt.board = attempt.past.pop() else return ["There's nothing to undo."]
  @scene()
}

fn Game.go_to(edit self, number: Int) -> List<Text> {
  if not (1 <= number <= @attempts.size) {
    return ["There's no mountain {number}. Type mountains to list them."]
  }

  @current = number - 1
  @introduction()
}

fn Game.go_to_next(edit self) -> List<Text> {
  if not @has_next() { return ["There's no mountain after this one."] }
  @current += 1
  @introduction()
}

fn Game.mountain_list(self) -> List<Text> {
  var lines = List<Text>()
  for at, attempt in @attempts {
    pointer = if at == @current { ">" } else { " " }
    lines.push(
      "{pointer} {at + 1}. {attempt.board.puzzle.title}{if attempt.is_won() { " (won)" } else { "" }}"
    )
  }

  lines
}

fn Game.introduction(self) -> List<Text> {
  puzzle = @board().puzzle
  heading = "== Mountain {@current + 1} of {@attempts.size}: {puzzle.title} =="
  [heading] + puzzle.story + [""] + @scene()
}

fn Game.scene(self) -> List<Text> {
  board = @board()
  verdict = harvest.judge(board.puzzle, board.nets)
  var lines = maps.overview(board) + [""] + report.summary(board, verdict)
  if verdict.is_win and @attempts.size > 1 { lines.push(@way_on()) }
  lines
}

fn Game.way_on(self) -> Text {
  unwon = @attempts.find_where(attempt => not attempt.is_won())
    else return "You've won every mountain. Nobody here will go thirsty again."
  if @has_next() { return "Type next for the next mountain." }
  "Mountain {unwon + 1} is still dry. Type mountain {unwon + 1} to go there."
}

fn wind_scene(board: Board, number: Int) -> List<Text> {
  winds = board.puzzle.winds
  if not (1 <= number <= winds.size) {
    return ["There's no wind {number}. This mountain has {winds.size.with_noun("wind")}."]
  }

  wind = winds[number - 1]
  gathered = harvest.gather(board.puzzle, wind, board.nets)
  [
    "Wind {number} blows from the {wind.from.label}, with mist at heights {wind.low} to {wind.high}.",
    "",
  ]
    + maps.mist(board, wind, gathered.gust)
    + [""]
    + report.wind_detail(board, wind, gathered)
}

fn lines_of(text: Str) -> List<Text> { text.lines().map(line => copy line) }
