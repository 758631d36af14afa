// Why adding up the catches square by square gives the same as adding them up net by net.
part of harvest

spec fn credited(puzzle: Puzzle, crossings: [Crossing], outlet: Size?) -> Int {
  crossings.sum(crossing => if puzzle.outlet(crossing.square) == outlet {
    crossing.caught
  } else {
    0
  })
}

proof fn credited_by_net(
  puzzle: Puzzle,
  wind: Wind,
  nets: Nets,
  crossings: [Crossing],
  outlet: Size?,
) {
  require every crossing in crossings { wind.is_right(puzzle.terrain, nets, crossing) }
  require every square: Square {
    crossings.count(crossing => crossing.square == square) == Int(puzzle.terrain.has(square))
  }

  claim credited(puzzle, crossings, outlet) == yield_to(puzzle, wind, nets, outlet)

  sum_by_square(crossings, nets.keys(), square => if puzzle.outlet(square) == outlet {
    wind.caught_at(puzzle.terrain, nets, square)
  } else {
    0
  })
}

proof fn sum_by_square(crossings: [Crossing], squares: [Square], amount: fn(Square) -> Int) {
  require squares.all_distinct(square => square)
  require every square in squares {
    amount(square) == 0 or crossings.count(crossing => crossing.square == square) == 1
  }

  claim crossings.sum(crossing => if squares.has(crossing.square) {
    amount(crossing.square)
  } else {
    0
  }) == squares.sum(amount)

  if squares.last() is some(last) {
    sum_by_square(crossings, squares[..squares.size - 1], amount)
    one_more_square(crossings, squares, amount)
  }
}

proof fn one_more_square(crossings: [Crossing], squares: [Square], amount: fn(Square) -> Int) {
  require squares.size > 0, squares.all_distinct(square => square)
  claim crossings.sum(crossing => if squares.has(crossing.square) {
    amount(crossing.square)
  } else {
    0
  })
    == crossings.sum(crossing => if squares[..squares.size - 1].has(crossing.square) {
      amount(crossing.square)
    } else {
      0
    })
      + crossings.count(crossing => crossing.square == squares[squares.size - 1]) * amount(
        squares[squares.size - 1]
      )

  if crossings.size > 0 {
    one_more_square(crossings[..crossings.size - 1], squares, amount)
  }
}
