// Nudges the player one step toward the answer that came with the puzzle.
import ./board { Board }
import ./compass { Direction }
import ./harvest
import ./square { Square }

// A hint gives away a net's place before its facing, to leave the player something to work out.
pub type Hint =
  | already_won
  | no_answer
  | hang(Square)
  | carry(Square, Square)
  | turn(Square, Direction)
  | take_down(Square)

pub fn next(board: Board) -> Hint {
  if harvest.judge(board.puzzle, board.nets).is_win { return :already_won }
  answer = board.puzzle.answer
  if answer.is_empty() { return :no_answer }

  stray = board.nets.keys().first_where(square => not answer.has(square))
  for square, facing in answer {
    hung = board.nets.get(square) else {
      return if stray is some(from) { :carry(from, square) } else { :hang(square) }
    }

    if hung != facing and hung != facing.opposite() { return :turn(square, facing) }
  }

  :take_down(stray else panic("an answer is checked to win as its file is read"))
}

pub fn Hint.message(self) -> Text {
  match self {
    :already_won => "This layout already wins."
    :no_answer => "This mountain came with no answer to take hints from."
    :hang(square) => "Try a net at {square.name()}."
    :carry(from, to) => "Try moving the net at {from.name()} to {to.name()}."
    :turn(square, facing) => "Try turning the net at {square.name()} to face {facing.label}."
    :take_down(square) => "Try taking down the net at {square.name()}."
  }
}
