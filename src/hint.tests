import random
import ./compass { Direction }
import ./exhaustive_search { every_layout, facings, name, open_ground, wins, with_net }
import ./effort { usual_effort }
import ./mountains
import ./random_mountains { tiny_mountain }
import ./samples { at, board_with, hillside, nets_at }
import ./wind { Nets }

const no_effort = Effort { left: 0 }

fn scattered(puzzle: Puzzle, start: [(u8, Direction)]) -> Board {
  var board = Board.new(puzzle)
  squares = puzzle.terrain.squares()
  for (number, facing) in start {
    // A player's refused nets just aren't hung.
    board.hang(squares[Int(number) % squares.size], facing) catch _ {}
  }

  board
}

fn follow(edit board: Board, step: Step<Square>, guess: Direction) {
  match step {
    :hang(square) => board.hang(square, guess)
    :carry(from, to) => board.carry(from, to, guess)
    :turn(square, facing) => board.hang(square, facing)
    :take_down(square) => board.take_down(square)
  }
}

// Expects a win within twice the changes that any hint on the way has told of.
fn follow_to_a_win(take board: Board, allowed: Effort, edit rng: random.Rng) {
  var hints_left = Int.max_value()
  loop {
    hint = with_effort(board, allowed)
    if hint == :already_won { return }
    :toward_nearest(changes, step) = hint else panic("the hints stopped, with {hint}")
    hints_left = min(hints_left, 2 * changes) - 1
    expect hints_left >= 0
    follow(edit board, step, Direction.all[rng.below(8)])
  }
}

test "from any start, following the hints wins each mountain" (
  start: List<(u8, Direction)>,
  seed: u8,
) {
  var rng = random.new(seed)
  for puzzle in mountains.all() {
    follow_to_a_win(scattered(puzzle, start), usual_effort, edit rng)
  }
}

test "from any start, following the hints from its answer wins each mountain" (
  start: List<(u8, Direction)>,
  guess: Direction,
) {
  for puzzle in mountains.all() {
    var board = scattered(puzzle, start), hints_taken = 0
    loop {
      match with_effort(board, no_effort) {
        :already_won => break
        :toward_answer(:carry(from, to)) => board.carry(from, to, none)
        :toward_answer(step) => follow(edit board, step, guess)
        else => panic("{puzzle.title} has no answer")
      }

      hints_taken += 1
      expect hints_taken <= 2 * puzzle.net_count
    }
  }
}

fn without(take nets: Nets, square: Square) -> Nets {
  _ = nets.swap_remove(square)
  nets
}

// Each change that can be made, in the order that hints prefer, with the layout that it leads to.
fn changes_to(puzzle: Puzzle, nets: Nets) -> List<(Step<Square>, Nets)> {
  hung = open_ground(puzzle).filter(square => nets.has(square))
  free = open_ground(puzzle).filter(square => not nets.has(square))
  var changes = List<(Step<Square>, Nets)>()
  for square in hung { changes.push((:take_down(square), without(nets, square))) }
  for square in hung {
    for facing in facings {
      changes.push((:turn(square, facing), with_net(nets, square, facing)))
    }
  }

  for from in hung {
    for to in free {
      for facing in facings {
        changes.push((:carry(from, to), with_net(without(nets, from), to, facing)))
      }
    }
  }

  if nets.size < puzzle.net_count {
    for to in free {
      for facing in facings { changes.push((:hang(to), with_net(nets, to, facing))) }
    }
  }

  changes
}

// The fewest changes from each layout to a win. Every change can be reversed by another, so this
// spreads out from the wins, a change at a time.
fn distances(puzzle: Puzzle) -> Map<Text, Int> {
  var edge = exhaustive_search.winning_layouts(puzzle)
  var found = Map.of(edge, nets => (name(nets), 0)), distance = 0
  while not edge.is_empty() {
    distance += 1
    for nets in replace(edit edge, []) {
      for (_, changed) in changes_to(puzzle, nets) {
        if found.has(name(changed)) { continue }
        found[name(changed)] = distance
        edge.push(changed)
      }
    }
  }

  found
}

fn by_trying_all(puzzle: Puzzle, distance_of: Map<Text, Int>, nets: Nets) -> Hint {
  distance = distance_of.get(name(nets)) else return :unwinnable
  if distance == 0 { return :already_won }
  (step, _) = changes_to(puzzle, nets)
      .first_where(((_, changed)) => distance_of[name(changed)] == distance - 1)
    else panic("some change leads nearer")
  :toward_nearest(distance, step)
}

test "a hint matches trying every change, from any layout" {
  set_time_limit(120s)
  has_pipes = each(false, true)
  var rng = random.new(each(1..=4)), steps = List<Step<Square>>()
  for _ in 0..30 {
    puzzle = tiny_mountain(edit rng, has_pipes)
    distance_of = distances(puzzle)
    var layouts = every_layout(puzzle)
    rng.shuffle(edit layouts)
    for nets in layouts.first_items(150) + [Map()] {
      expected = by_trying_all(puzzle, distance_of, nets)
      expect next(board_with(puzzle, nets)) == expected
      if expected is :toward_nearest(_, step) { steps.push(step) }
    }
  }

  expect steps.any(step => step is :take_down(_)) and steps.any(step => step is :turn(_, _))
  expect steps.any(step => step is :carry(_, _)) and steps.any(step => step is :hang(_))
}

// Tries every facing of each net that's moved or hung.
fn expect_hints_to_a_win(board: Board, allowed: Effort, hints_left: Int) {
  hint = with_effort(board, allowed)
  if hint == :already_won { return }
  :toward_nearest(changes, step) = hint else panic("the hints stopped, with {hint}")
  expect hint == next(board) and hints_left > 0
  guesses: [Direction] = if step is :hang(_) | :carry(_, _) { facings } else { facings[..1] }
  for guess in guesses {
    var changed = copy board
    follow(edit changed, step, guess)
    expect_hints_to_a_win(changed, allowed, min(hints_left, 2 * changes) - 1)
  }
}

fn least_effort(board: Board) -> Int {
  var too_little = 0, enough = usual_effort.left
  while enough - too_little > 1 {
    left = (too_little + enough) / 2
    if with_effort(board, Effort { left }) == :no_answer {
      too_little = left
    } else {
      enough = left
    }
  }

  enough
}

test "with only just enough effort for the first hint, the rest still lead to a win" {
  var rng = random.new(6), varying = 0
  for _ in 0..150 {
    puzzle = tiny_mountain(edit rng)
    if next(Board.new(puzzle)) == :unwinnable { continue }
    layouts = every_layout(puzzle).filter(nets => not wins(puzzle, nets))
    var efforts = Set<Int>()
    for nets in List.filled_by(5, _ => layouts[rng.below(layouts.size)]) + [Map()] {
      board = board_with(puzzle, nets)
      left = least_effort(board)
      expect_hints_to_a_win(board, Effort { left }, Int.max_value())
      efforts.add(left)
    }

    if efforts.size > 1 { varying += 1 }
  }

  // Those are the mountains where it depends on the layout whether a hint gives up.
  expect varying > 20
}

// Gives the mountain one of its wins as an answer, in any order, if it has one.
fn with_random_answer(puzzle: Puzzle, edit rng: random.Rng) -> Puzzle {
  var layouts = every_layout(puzzle)
  rng.shuffle(edit layouts)
  win = layouts.first_where(nets => wins(puzzle, nets)) else return puzzle
  Puzzle { ..puzzle, answer: shuffled(win, edit rng) }
}

fn shuffled(nets: Nets, edit rng: random.Rng) -> Nets {
  var squares = nets.keys()
  rng.shuffle(edit squares)
  Map.of(squares, square => (square, nets[square]))
}

// From too little for any search of a tiny mountain, to enough for most.
fn random_effort(edit rng: random.Rng) -> Effort { Effort { left: 1 << rng.between(8, 16) } }

test "a layout gets one hint, in whatever order it was hung and however the hint is found" {
  var rng = random.new(7), hints = List<Hint>()
  for _ in 0..60 {
    puzzle = with_random_answer(tiny_mountain(edit rng), edit rng)
    var layouts = every_layout(puzzle)
    rng.shuffle(edit layouts)

    // A net is only taken down for the answer's sake once all of the answer is up.
    with_answer =
      layouts.filter(nets => puzzle.answer.all((net, facing) => nets.get(net) == facing))
    for nets in layouts.first_items(30) + with_answer.first_items(30) {
      allowed = random_effort(edit rng)
      hint = with_effort(board_with(puzzle, nets), allowed)
      expect with_effort(board_with(puzzle, shuffled(nets, edit rng)), allowed) == hint
      hints.push(hint)
    }
  }

  expect hints.any(hint => hint is :toward_answer(:carry(_, _)))
  expect hints.any(hint => hint is :toward_answer(:take_down(_)))
  expect hints.any(hint => hint is :toward_nearest(_, :carry(_, _)))
  expect hints.any(hint => hint is :toward_nearest(_, :take_down(_)))
}

test "a hint that's short of effort either gives a step, or says why not and to ask again" {
  var rng = random.new(8), given_up = 0
  for _ in 0..60 {
    drawn = tiny_mountain(edit rng)
    puzzle = if rng.below(2) == 0 { drawn } else { with_random_answer(drawn, edit rng) }
    layouts = every_layout(puzzle)
    for _ in 0..10 {
      board = board_with(puzzle, layouts[rng.below(layouts.size)])
      hint = with_effort(board, random_effort(edit rng))
      if hint == next(board) { continue }
      reply = hint.lines(puzzle).join("\n")
      if puzzle.answer.is_empty() {
        expect ["too big", "no answer", "Hints may start"].all(part => reply.contains(part))
        given_up += 1
      } else {
        expect reply.starts_with("Try ")
      }
    }
  }

  expect given_up > 50
}

test "a spare net that spoils the answer is pointed out" {
  answer = nets_at([("b1", :nw), ("c2", :nw)])
  var board = Board.new(Puzzle { ..hillside(), net_count: 3, answer })
  for square, facing in answer { board.hang(square, facing.opposite()) }
  expect next(board) == :already_won and with_effort(board, no_effort) == :already_won
  board.hang(at("a2"), :w)
  expect next(board) == :toward_nearest(1, :take_down(at("a2")))
  expect with_effort(board, no_effort) == :toward_answer(:take_down(at("a2")))
}

test "a puzzle with no answer has no hints if it's too big" {
  expect with_effort(Board.new(hillside()), no_effort) == :no_answer
}

test "each hint is put into words" {
  expect words(:already_won) == "This layout already wins."
  expect words(:unwinnable) == "This mountain can't be won with 2 nets."
  expect words(:no_answer) == """
    This mountain is too big to work out a hint from this layout, and it came with no answer.
    Hints may start once you get nearer to a win.
    """
  expect words(:toward_answer(:hang(at("b1")))) == "Try a net at b1."
  expect words(:toward_answer(:carry(at("a2"), at("b1")))) == "Try moving the net at a2 to b1."
  expect words(:toward_answer(:turn(at("b1"), :ne))) == "Try turning the net at b1 to face NE."
  expect words(:toward_answer(:take_down(at("a2")))) == "Try taking down the net at a2."
  expect words(:toward_nearest(1, :hang(at("b1"))))
    == "You're 1 change from a win. Try a net at b1."
}

fn words(hint: Hint) -> Text { hint.lines(hillside()).join("\n") }
