// Why the losses that no lane's thefts explain are just the joint robberies.
part of wind

// Whether these are all the robberies by one net, and no others.
spec fn Wind.are_lone_robberies(self, terrain: Terrain, nets: Nets, robberies: [Robbery]) -> Bool {
  (every robbery in robberies { robbery.robber is :net(_) }) and every robber: Square {
    every victim: Square {
      times_blamed(robberies, robber, victim) == Int(@affects(terrain, nets, robber, victim))
    }
  }
}

proof fn unblamed_loss_is_joint(
  wind: Wind,
  terrain: Terrain,
  nets: Nets,
  found: [Robbery],
  victim: Square,
) {
  require wind.are_lone_robberies(terrain, nets, found)
  claim wind.is_robbed_jointly(terrain, nets, victim)
    == (wind.loss(terrain, nets, victim) > 0 and not found.any(robbery => robbery.victim == victim))

  if found.find_where(robbery => robbery.victim == victim) is some(at) {
    if found[at].robber is :net(robber) { prove times_blamed(found, robber, victim) > 0 }
  }
}

proof fn line_is_upwind(wind: Wind, terrain: Terrain, squares: [Square], other: Square) {
  require terrain.is_line(squares, wind.from)
  claim squares[1..].has(other) == (wind.is_upwind(other, squares[0]) and terrain.has(other))

  prove every at in 0..squares.size {
    squares[at].column == squares[0].column + at * wind.from.column_step
      and squares[at].row == squares[0].row + at * wind.from.row_step
  }

  steps = max((other.column - squares[0].column).abs(), (other.row - squares[0].row).abs())
  if wind.is_upwind(other, squares[0]) and terrain.has(other) {
    prove squares[1..][steps - 1] == other
  }
}
