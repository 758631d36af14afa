// Why the thefts within each lane are just the robberies on the map.
part of wind

spec fn is_theft(robbery: Robbery, squares: [Square], drops: Int, grips: [Percent]) -> Bool {
  any robber in 0..squares.size {
    any victim in robber + 1..squares.size {
      robbery.robber == squares[robber]
        and robbery.victim == squares[victim]
        and robbery.drops == lane.gain(drops, grips, robber, victim)
        and robbery.drops > 0
    }
  }
}

// Whether the robberies are the lane's thefts, with one for each by its first `count` squares.
spec fn lists_thefts(
  robberies: [Robbery],
  squares: [Square],
  drops: Int,
  grips: [Percent],
  count: Int,
) -> Bool {
  (every robbery in robberies { is_theft(robbery, squares, drops, grips) })
    and every robber in 0..squares.size {
      every victim in 0..squares.size {
        times_blamed(robberies, squares[robber], squares[victim])
          == Int(robber < count and robber < victim and lane.gain(drops, grips, robber, victim) > 0)
      }
    }
}

proof fn gains_agree(
  wind: Wind,
  terrain: Terrain,
  nets: Nets,
  squares: [Square],
  grips: [Percent],
  robber: Int,
  victim: Int,
) {
  require wind.is_lane(terrain, squares), wind.are_grips(terrain, nets, squares, grips)
  require squares.all_distinct(square => square)
  require 0 <= robber < squares.size, 0 <= victim < squares.size
  claim wind.gain(terrain, nets, squares[robber], squares[victim])
    == lane.gain(wind.drops, grips, robber, victim)

  lane_agrees(wind, terrain, nets, squares, grips, victim)
  lane_agrees(
    wind,
    terrain,
    taken_down(nets, squares[robber]),
    squares,
    grips.with_item_at(robber, 0),
    victim,
  )
}

proof fn no_gain_from_elsewhere(
  wind: Wind,
  terrain: Terrain,
  nets: Nets,
  squares: [Square],
  grips: [Percent],
  robber: Square,
  victim: Int,
) {
  require wind.is_lane(terrain, squares), wind.are_grips(terrain, nets, squares, grips)
  require not squares.has(robber), 0 <= victim < squares.size
  claim wind.gain(terrain, nets, robber, squares[victim]) == 0

  lane_agrees(wind, terrain, nets, squares, grips, victim)
  lane_agrees(wind, terrain, taken_down(nets, robber), squares, grips, victim)
}

proof fn lane_is_fair(
  wind: Wind,
  terrain: Terrain,
  nets: Nets,
  squares: [Square],
  grips: [Percent],
  robberies: [Robbery],
) {
  require wind.is_lane(terrain, squares), wind.are_grips(terrain, nets, squares, grips)
  require squares.all_distinct(square => square)
  require lists_thefts(robberies, squares, wind.drops, grips, grips.size)
  claim every robbery in robberies { wind.is_fair(terrain, nets, robbery) }

  prove every robber in 0..squares.size {
    every victim in robber + 1..squares.size {
      wind.is_upwind(squares[robber], squares[victim])
        and wind.gain(terrain, nets, squares[robber], squares[victim])
          == lane.gain(wind.drops, grips, robber, victim)
        and (lane.gain(wind.drops, grips, robber, victim) == 0
          or (nets.has(squares[robber]) and nets.has(squares[victim])))
    }
  } by {
    gains_agree(wind, terrain, nets, squares, grips, robber, victim)
  }
}

proof fn lane_blames_once(
  wind: Wind,
  terrain: Terrain,
  nets: Nets,
  squares: [Square],
  grips: [Percent],
  robberies: [Robbery],
  robber: Square,
  victim: Square,
) {
  require wind.is_lane(terrain, squares), wind.are_grips(terrain, nets, squares, grips)
  require squares.all_distinct(square => square)
  require lists_thefts(robberies, squares, wind.drops, grips, grips.size)
  claim times_blamed(robberies, robber, victim)
    == if wind.affects(terrain, nets, robber, victim) { squares.count_of(victim) } else { 0 }

  if squares.find(victim) is some(victim_at) {
    only_at(squares, victim, victim_at)
    if squares.find(robber) is some(robber_at) {
      gains_agree(wind, terrain, nets, squares, grips, robber_at, victim_at)
      lane.a_net_only_robs_downwind(wind.drops, grips, robber_at, victim_at)
    } else {
      no_gain_from_elsewhere(wind, terrain, nets, squares, grips, robber, victim_at)
    }
  }
}

// Whether each robbery is listed as many times as these lanes cross its victim.
spec fn Wind.blames_within(
  self,
  terrain: Terrain,
  nets: Nets,
  robberies: [Robbery],
  lanes: [List<Square>],
) -> Bool {
  every robber: Square {
    every victim: Square {
      times_blamed(robberies, robber, victim)
        == if @affects(terrain, nets, robber, victim) {
          lanes.sum(each => each.count_of(victim))
        } else {
          0
        }
    }
  }
}

proof fn one_more_lane(
  wind: Wind,
  terrain: Terrain,
  nets: Nets,
  lanes: [List<Square>],
  robberies: [Robbery],
  squares: List<Square>,
  grips: [Percent],
  found: [Robbery],
) {
  require wind.blames_within(terrain, nets, robberies, lanes)
  require wind.is_lane(terrain, squares), wind.are_grips(terrain, nets, squares, grips)
  require squares.all_distinct(square => square)
  require lists_thefts(found, squares, wind.drops, grips, grips.size)
  claim wind.blames_within(terrain, nets, robberies + found, lanes + [squares])

  prove every robber: Square {
    every victim: Square {
      times_blamed(found, robber, victim)
        == if wind.affects(terrain, nets, robber, victim) { squares.count_of(victim) } else { 0 }
    }
  } by {
    lane_blames_once(wind, terrain, nets, squares, grips, found, robber, victim)
  }
}
