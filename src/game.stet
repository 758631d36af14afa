// A sitting at the game. It takes the player's lines and answers with lines, and uses no ports.
import ./board { Board, Refusal }
import ./command { BadCommand, Command }
import ./harvest
import ./maps
import ./puzzle { Puzzle }
import ./report

pub const rules = """
  Mist crosses the map in straight lanes, one square wide, and each wind brings
  the same number of drops into every lane. It only touches ground whose height
  is within that wind's range, and passes over or around the rest.

  A net catches 60% of the drops that reach it head-on, 40% at a slant and none
  edge-on, rounded down. It works from either side. What it catches is gone from
  the lane, so the nets downwind get less.

  The catch runs to the lowest of the four squares beside it, and on down until
  it meets a cistern. Where no square beside it is lower, it soaks away.

  You win when one layout gives every cistern its share in every wind.

  On the map, a capital letter is a cistern, and a small one shows which cistern
  that square drains to. A dot means none. A net is drawn as seen from above:
    | faces W or E    - faces N or S    / faces NW or SE    \\ faces NE or SW
  """

// A board, and the ones before it for undo.
type Attempt { board: Board, past: List<Board> = [] }

pub type Game { attempt: Attempt, pub readonly is_over: Bool = false }

pub fn Game.new(take puzzle: Puzzle) -> Game {
  Game { attempt: Attempt { board: Board.new(puzzle) } }
}

pub fn Game.welcome(self) -> List<Text> {
  [
    "NETS IN THE MIST",
    "Hang a net by typing its square and the way it faces, such as: c2 w",
    "Type rules to learn the game, and help for the other commands.",
    "",
  ] + @introduction()
}

pub fn Game.respond(edit self, line: Str) -> List<Text> {
  if line.is_blank() { return [] }
  @obey(command.parse(line)) catch e {
    match e {
      BadCommand(bad) => [bad.advice]
      Refusal(refusal) => [refusal.message()]
    }
  }
}

fn Game.obey(edit self, order: Command) -> List<Text> {
  edit attempt = @attempt
  match order {
    :hang(square, facing) => attempt.change((edit board) => board.hang(square, facing))
    :carry(from, to, facing) => attempt.change((edit board) => board.carry(from, to, facing))
    :take_down(square) => attempt.change((edit board) => board.take_down(square))
    :clear => attempt.change((edit board) => board.clear())
    :undo => attempt.undo()
    :look => scene(attempt.board)
    :wind(number) => wind_scene(attempt.board, number)
    :rules => lines_of(rules)
    :help => lines_of(command.help)
    :quit => {
      @is_over = true
      []
    }
  }
}

fn Game.introduction(self) -> List<Text> {
  puzzle = @attempt.board.puzzle
  ["== {puzzle.title} =="] + puzzle.story + [""] + scene(@attempt.board)
}

// A command that's refused or changes nothing leaves nothing to undo.
fn Attempt.change(edit self, apply: fn(edit Board) fails Refusal) -> List<Text> {
  var changed = copy @board
  apply(edit changed)
  if changed.nets != @board.nets { @past.push(replace(edit @board, changed)) }
  scene(@board)
}

fn Attempt.undo(edit self) -> List<Text> {
  @board = @past.pop() else return ["There's nothing to undo."]
  scene(@board)
}

fn scene(board: Board) -> List<Text> {
  maps.overview(board) + [""] + report.summary(board, harvest.judge(board.puzzle, board.nets))
}

fn wind_scene(board: Board, number: Int) -> List<Text> {
  winds = board.puzzle.winds
  if not (1 <= number <= winds.size) {
    return ["There's no wind {number}. This mountain has {winds.size.with_noun("wind")}."]
  }

  wind = winds[number - 1]
  gathered = harvest.gather(board.puzzle, wind, board.nets)
  [
    "Wind {number} blows from the {wind.from.label}, with mist at heights {wind.low} to {wind.high}.",
    "",
  ]
    + maps.mist(board, wind, gathered.gust)
    + [""]
    + report.wind_detail(board, wind, gathered)
}

fn lines_of(text: Str) -> List<Text> { text.lines().map(line => copy line) }
