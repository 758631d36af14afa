// Why sifting a lane gives each of its squares what the rules for one square say.
part of wind

spec fn Wind.are_grips(
  self,
  terrain: Terrain,
  nets: Nets,
  squares: [Square],
  grips: [Percent],
) -> Bool {
  grips.size == squares.size
    and every at, square in squares { grips[at] == @percent_at(terrain, nets, square) }
}

proof fn lane_agrees(
  wind: Wind,
  terrain: Terrain,
  nets: Nets,
  squares: [Square],
  grips: [Percent],
  at: Int,
) {
  require wind.is_lane(terrain, squares), wind.are_grips(terrain, nets, squares, grips)
  require 0 <= at < squares.size
  claim wind.reaching(terrain, nets, squares[at]) == lane.left_after(wind.drops, grips, at)
  claim wind.caught_at(terrain, nets, squares[at]) == lane.catch_at(wind.drops, grips, at)

  if at > 0 { lane_agrees(wind, terrain, nets, squares, grips, at - 1) }
}

proof fn whole_lane_agrees(
  wind: Wind,
  terrain: Terrain,
  nets: Nets,
  squares: [Square],
  grips: [Percent],
) {
  require wind.is_lane(terrain, squares), wind.are_grips(terrain, nets, squares, grips)
  claim every at, square in squares {
    wind.reaching(terrain, nets, square) == lane.left_after(wind.drops, grips, at)
      and wind.caught_at(terrain, nets, square) == lane.catch_at(wind.drops, grips, at)
  } by {
    // Each square follows from the one upwind of it.
    lane_agrees(wind, terrain, nets, squares, grips, at)
  }
}
