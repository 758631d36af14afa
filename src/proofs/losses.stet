// Why a net's loss is what the nets in front of it cost it.
part of wind

// A net's loss and its catch add up to what it catches when it's the only net on the mountain.
pub proof fn loss_adds_up(wind: Wind, terrain: Terrain, nets: Nets, alone: Nets, net: Square) {
  require every square: Square {
    alone.get(square) == if square == net { nets.get(net) } else { none }
  }

  claim wind.loss(terrain, nets, net) + wind.caught_at(terrain, nets, net)
    == wind.caught_at(terrain, alone, net)
  claim wind.can_catch(terrain, nets, net) == (wind.caught_at(terrain, alone, net) > 0)

  full_mist_without_nets_in_front(wind, terrain, alone, net)
}

// So a line of blame always has someone to name.
pub proof fn loss_has_a_robber(wind: Wind, terrain: Terrain, nets: Nets, net: Square) {
  require wind.loss(terrain, nets, net) > 0
  claim any other: Square {
    wind.is_upwind(other, net) and wind.can_catch(terrain, nets, other)
  }

  full_mist_without_nets_in_front(wind, terrain, nets, net)
}

// `nets_in_front` leaves out a net that would catch nothing alone. Nor is one blamed by itself.
pub proof fn lone_robber_can_catch(wind: Wind, terrain: Terrain, nets: Nets, robbery: Robbery) {
  claim if wind.blow(terrain, nets) returns gust {
    if gust.robberies.has(robbery) { wind.can_catch(terrain, nets, robbery.robber) }
  }

  if not wind.can_catch(terrain, nets, robbery.robber) {
    same_mist_without(wind, terrain, nets, robbery.robber, robbery.victim)
  }
}

proof fn same_mist_without(wind: Wind, terrain: Terrain, nets: Nets, idle: Square, square: Square) {
  require not wind.can_catch(terrain, nets, idle)
  decreases max(wind.depth(terrain, square), 0)
  claim wind.reaching(terrain, taken_down(nets, idle), square)
    == wind.reaching(terrain, nets, square)

  if terrain.has(square) and not wind.enters_at(terrain, square) {
    same_mist_without(wind, terrain, nets, idle, square.step(wind.from))
  }
}

proof fn full_mist_without_nets_in_front(wind: Wind, terrain: Terrain, nets: Nets, square: Square) {
  decreases max(wind.depth(terrain, square), 0)
  claim wind.reaching(terrain, nets, square) == wind.drops or any other: Square {
    wind.is_upwind(other, square) and wind.can_catch(terrain, nets, other)
  }

  if terrain.has(square) and not wind.enters_at(terrain, square) {
    full_mist_without_nets_in_front(wind, terrain, nets, square.step(wind.from))
  }
}

// So `nets_in_front` looks at every square upwind of the victim, and at no other.
proof fn line_is_upwind(wind: Wind, terrain: Terrain, squares: [Square], other: Square) {
  require terrain.is_line(squares, wind.from)
  claim squares[1..].has(other) == (wind.is_upwind(other, squares[0]) and terrain.has(other))

  prove every at in 0..squares.size {
    squares[at].column == squares[0].column + at * wind.from.column_step
      and squares[at].row == squares[0].row + at * wind.from.row_step
  }

  steps = max((other.column - squares[0].column).abs(), (other.row - squares[0].row).abs())
  if wind.is_upwind(other, squares[0]) and terrain.has(other) {
    prove squares[1..][steps - 1] == other
  }
}
