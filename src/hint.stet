// Nudges the player one step toward the nearest win.
import ./board { Board }
import ./effort { Effort, TooBig }
import ./harvest
import ./nearest
import ./puzzle { Puzzle }
import ./route { Step }
import ./search
import ./square { Square }
import ./survey

// The last two are for a mountain that's too big to work out.
pub type Hint =
  | already_won
  | unwinnable
  | toward_nearest(changes: Int, Step<Square>)
  | toward_answer(Step<Square>)
  | no_answer

pub fn next(board: Board) -> Hint { with_effort(board, Effort.allowed_for(board.puzzle)) }

fn with_effort(board: Board, allowed: Effort) -> Hint {
  if harvest.judge(board.puzzle, board.nets).is_win { return :already_won }
  work_out(board, allowed) catch TooBig(_) { from_answer(board) }
}

fn work_out(board: Board, allowed: Effort) -> Hint {
  var effort = allowed
  chart = search.chart_of(board.puzzle, edit effort)
  found = nearest.find(chart, chart.layout(board.nets), effort) else return :unwinnable
  :toward_nearest(found.changes, found.first.map(spot => chart.square(spot)))
}

// Of the nets that are on none of the answer's squares, this is the northernmost, and then the
// westernmost.
spec fn is_first_stray(board: Board, net: Square) -> Bool {
  board.nets.has(net) and not board.puzzle.answer.has(net) and every other, _ in board.nets {
    board.puzzle.answer.has(other)
      or net.row < other.row
      or (net.row == other.row and net.column <= other.column)
  }
}

fn first_stray(board: Board) -> Square? {
  claim match result {
    some(net) => is_first_stray(board, net)
    none => every net, _ in board.nets { board.puzzle.answer.has(net) }
  }

  board.nets.keys().filter(net => not board.puzzle.answer.has(net)).min_by(net => net.row_order())
}

fn from_answer(board: Board) -> Hint {
  answer = board.puzzle.answer
  if answer.is_empty() { return :no_answer }

  stray = first_stray(board)
  for square, facing in answer {
    hung = board.nets.get(square) else return :toward_answer(
      if stray is some(from) { :carry(from, square) } else { :hang(square) }
    )

    if hung != facing and hung != facing.opposite() { return :toward_answer(:turn(square, facing)) }
  }

  :toward_answer(:take_down(stray else panic("an answer is checked to win as its file is read")))
}

pub proof fn only_the_first_stray_goes(board: Board) {
  claim if from_answer(board) is :toward_answer(:carry(net, _) | :take_down(net)) {
    is_first_stray(board, net)
  }
}

// Two layouts are equal if they have the same nets, in whatever order those were hung.
pub proof fn order_of_hanging_is_ignored(board: Board, other: Board) {
  require identical(board.puzzle, other.puzzle), board.nets == other.nets
  claim from_answer(board) == from_answer(other)

  prove first_stray(board) == first_stray(other)
}

pub fn Hint.lines(self, puzzle: Puzzle) -> List<Text> {
  match self {
    :already_won => ["This layout already wins."]
    :unwinnable => [survey.cannot_be_won(puzzle)]
    :toward_nearest(changes, step) => [
      "You're {changes.with_noun("change")} from a win. {suggestion(step)}",
    ]
    :toward_answer(step) => [suggestion(step)]
    :no_answer => [
      "This mountain is too big to work out a hint from this layout, and it came with no answer.",
      "Hints may start once you get nearer to a win.",
    ]
  }
}

fn suggestion(step: Step<Square>) -> Text {
  match step {
    :take_down(square) => "Try taking down the net at {square.name()}."
    :turn(square, facing) => "Try turning the net at {square.name()} to face {facing.label}."
    :carry(from, to) => "Try moving the net at {from.name()} to {to.name()}."
    :hang(square) => "Try a net at {square.name()}."
  }
}
