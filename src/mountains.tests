import ./harvest { judge }

test "the mountains come in order" {
  expect all().map(puzzle => puzzle.title) == [
    "First Drops",
    "The Norther",
    "Three Thirsts",
    "Back and Forth",
    "Low Cloud",
    "The Turning Wind",
    "The Whole Village",
  ]
}

test "every mountain has an answer that wins, and that needs all of its nets" {
  for puzzle in all() {
    expect judge(puzzle, puzzle.answer).is_win and puzzle.answer.size == puzzle.net_count
    for square, _ in puzzle.answer {
      var fewer = copy puzzle.answer
      _ = fewer.swap_remove(square)
      expect not judge(puzzle, fewer).is_win
    }
  }
}
