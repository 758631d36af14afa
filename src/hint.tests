import ./mountains
import ./puzzle { Puzzle }
import ./samples { at, hillside, nets_at }

test "from any start, following the hints wins each mountain" (
  start: List<(u8, Direction)>,
  guess: Direction,
) {
  for puzzle in mountains.all() {
    var board = Board.new(puzzle), hints_taken = 0
    squares = puzzle.terrain.squares()
    for (number, facing) in start {
      // A player's refused nets just aren't hung.
      board.hang(squares[Int(number) % squares.size], facing) catch _ {}
    }

    loop {
      match next(board) {
        :already_won => break
        :no_answer => panic("{puzzle.title} has no answer")
        :hang(square) => board.hang(square, guess)
        :carry(from, to) => board.carry(from, to, none)
        :turn(square, facing) => board.hang(square, facing)
        :take_down(square) => board.take_down(square)
      }

      hints_taken += 1
      expect hints_taken <= 2 * puzzle.net_count
    }
  }
}

test "a spare net that spoils the answer is pointed out" {
  answer = nets_at([("b1", :nw), ("c2", :nw)])
  var board = Board.new(Puzzle { ..hillside(), net_count: 3, answer })
  for square, facing in answer { board.hang(square, facing.opposite()) }
  expect next(board) == :already_won
  board.hang(at("a2"), :w)
  expect next(board) == :take_down(at("a2"))
}

test "a puzzle with no answer has no hints" { expect next(Board.new(hillside())) == :no_answer }

test "each hint is put into words" {
  expect Hint.already_won.message() == "This layout already wins."
  expect Hint.no_answer.message() == "This mountain came with no answer to take hints from."
  expect Hint.hang(at("b1")).message() == "Try a net at b1."
  expect Hint.carry(at("a2"), at("b1")).message() == "Try moving the net at a2 to b1."
  expect Hint.turn(at("b1"), :ne).message() == "Try turning the net at b1 to face NE."
  expect Hint.take_down(at("a2")).message() == "Try taking down the net at a2."
}
