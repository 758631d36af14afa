// Why a net's loss is what the nets in front of it cost it.
part of wind

// A net's loss and its catch add up to what it catches when it's the only net on the mountain.
pub proof fn loss_adds_up(wind: Wind, terrain: Terrain, nets: Nets, alone: Nets, net: Square) {
  require every square: Square {
    alone.get(square) == if square == net { nets.get(net) } else { none }
  }

  claim wind.loss(terrain, nets, net) + wind.caught_at(terrain, nets, net)
    == wind.caught_at(terrain, alone, net)

  full_mist_without_nets_in_front(wind, terrain, alone, net)
}

// So a line of blame always has someone to name.
pub proof fn loss_has_a_robber(wind: Wind, terrain: Terrain, nets: Nets, net: Square) {
  require wind.loss(terrain, nets, net) > 0
  claim any other: Square {
    wind.is_upwind(other, net) and wind.percent_at(terrain, nets, other) > 0
  }

  full_mist_without_nets_in_front(wind, terrain, nets, net)
}

proof fn full_mist_without_nets_in_front(wind: Wind, terrain: Terrain, nets: Nets, square: Square) {
  decreases max(wind.depth(terrain, square), 0)
  claim wind.reaching(terrain, nets, square) == wind.drops or any other: Square {
    wind.is_upwind(other, square) and wind.percent_at(terrain, nets, other) > 0
  }

  if terrain.has(square) and not wind.enters_at(terrain, square) {
    full_mist_without_nets_in_front(wind, terrain, nets, square.step(wind.from))
  }
}
