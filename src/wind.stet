// One wind blowing over the whole map.
part wind_rules
part proofs/lanes
part proofs/catches
part proofs/robberies
part proofs/losses
part proofs/consequences

import ./compass { Direction }
import ./lane { Drops, Percent }
import ./square { Square }
import ./terrain { Height, Terrain }

// A wind brings `drops` into each lane, in a layer of mist between two heights.
pub data Wind { from: Direction, drops: Drops, low: Height, high: Height } where low <= high

// Where each net stands, and the way that it faces.
pub type Nets = Map<Square, Direction>

pub table Angle | grip: Percent | words: Str {
  head_on       | 60            | "head-on"
  slanting      | 40            | "at a slant"
  edge_on       | 0             | "edge-on"
}

pub data Crossing { square: Square, arrived: Drops, caught: Drops }

// The victim would catch `drops` more if the robber were taken down.
pub data Robbery { robber: Square, victim: Square, drops: Int }

// The victim would catch `drops` more if it hung alone. Its robberies needn't add up to this, since
// the other robbers catch more when one is taken down.
pub data Loss { victim: Square, drops: Int }

// All that a wind did. There's a crossing for each square of the map, a robbery for each pair of
// nets where one costs the other something, and a loss for each net that's robbed.
pub data Gust {
  came_in: Int,
  drifted: Int,
  crossings: List<Crossing>,
  robberies: List<Robbery>,
  losses: List<Loss>,
}

// A net works from either side, so facing away from the wind is as good as facing it.
pub fn Wind.angle(self, facing: Direction) -> Angle {
  claim (result == :head_on) == (facing == @from or facing == @from.opposite())
  claim (result == :edge_on)
    == (facing.column_step * @from.column_step + facing.row_step * @from.row_step == 0)

  match (Int(facing) - Int(@from)).floor_mod(4) {
    0 => :head_on
    2 => :edge_on
    else => :slanting
  }
}

pub fn Wind.wets(self, height: Height) -> Bool { @low <= height <= @high }

fn Wind.grip(self, terrain: Terrain, nets: Nets, square: Square) -> Percent {
  claim result == @percent_at(terrain, nets, square)

  facing = nets.get(square) else return 0
  if @wets(terrain.height(square)) { @angle(facing).grip } else { 0 }
}

fn Wind.caught_alone(self, terrain: Terrain, nets: Nets, square: Square) -> Drops {
  @drops * @grip(terrain, nets, square) / 100
}

spec fn Wind.is_lane(self, terrain: Terrain, squares: [Square]) -> Bool {
  terrain.is_line(squares, @from.opposite()) and @enters_at(terrain, squares[0])
}

// The straight lines along which the mist crosses the map, each from its upwind end.
fn Wind.lanes(self, terrain: Terrain) -> List<List<Square>> {
  claim every squares in result { @is_lane(terrain, squares) }
  claim result.size == terrain.squares().count(square => @enters_at(terrain, square))
  claim every square: Square {
    result.sum(squares => squares.count_of(square)) == Int(terrain.has(square))
  }

  entries = terrain.squares().filter(square => not terrain.has(square.step(@from)))
  prove every square: Square { entries.count_of(square) == Int(@enters_at(terrain, square)) }
  prove every square in entries { @enters_at(terrain, square) }
  lanes = entries.map(entry => terrain.line(entry, @from.opposite()))
  prove every at, squares in lanes { @is_lane(terrain, squares) and squares[0] == entries[at] }
  prove every square: Square {
    lanes.sum(squares => squares.count_of(square)) == Int(terrain.has(square))
  } by {
    lanes_through(self, terrain, entries, lanes, square)
  }

  lanes
}

pub fn Gust.caught(self) -> Int { @crossings.sum(crossing => crossing.caught) }

// Catches are rounded down, so a net can lose drops and yet gain nothing from any one net's going.
// These are the losses of such nets, which have no robbery to explain them.
pub fn Gust.joint_losses(self) -> List<Loss> {
  claim every loss in result { @losses.has(loss) }
  claim every victim: Square {
    is_explained = @robberies.any(robbery => robbery.victim == victim)
    times_listed(result, victim) == if is_explained { 0 } else { times_listed(@losses, victim) }
  }

  victims = Set.of(@robberies.map(robbery => robbery.victim))
  @losses.filter(loss => not victims.has(loss.victim))
}

// These claims pin down each part of the gust. What follows from them is in proofs/consequences.
pub fn Wind.blow(self, terrain: Terrain, nets: Nets) -> Gust {
  // Drops come in at each square of the upwind edge, and all of them are caught or drift away.
  claim result.came_in == terrain.squares().count(square => @enters_at(terrain, square)) * @drops
  claim result.crossings.sum(crossing => crossing.caught) + result.drifted == result.came_in

  // Each square is crossed once, and catches just what the rules say.
  claim every crossing in result.crossings { @is_right(terrain, nets, crossing) }
  claim every square: Square {
    result.crossings.count(crossing => crossing.square == square) == Int(terrain.has(square))
  }

  // Each robbery is real, and whenever one net changes another's catch, that's listed once.
  claim every robbery in result.robberies { @is_fair(terrain, nets, robbery) }
  claim every robber: Square {
    every victim: Square {
      times_blamed(result.robberies, robber, victim) == Int(@affects(terrain, nets, robber, victim))
    }
  }

  // Each net that has lost drops has one loss, for all of them. No other net has one.
  claim every loss in result.losses { @is_whole(terrain, nets, loss) }
  claim every victim: Square {
    times_listed(result.losses, victim) == Int(@loss(terrain, nets, victim) > 0)
  }

  lanes = @lanes(terrain)
  var crossings = List<Crossing>(), robberies = List<Robbery>(), drifted = 0
  for done, squares in lanes {
    invariant crossings.sum(crossing => crossing.caught) + drifted == done * @drops
    invariant every square: Square {
      crossings.count(crossing => crossing.square == square)
        == lanes[..done].sum(each => each.count_of(square))
    }

    invariant every crossing in crossings { @is_right(terrain, nets, crossing) }
    invariant every robbery in robberies { @is_fair(terrain, nets, robbery) }
    invariant @blames_within(terrain, nets, robberies, lanes[..done])

    grips = squares.map(square => @grip(terrain, nets, square))
    proof whole_lane_agrees(self, terrain, nets, squares, grips)
    sifting = lane.sift(@drops, grips)
    crossings.append(crossings_of(squares, sifting.passages))

    proof lane_never_repeats(self, terrain, squares)
    found = robberies_in(squares, @drops, grips)
    proof lane_is_fair(self, terrain, nets, squares, grips, found)
    proof one_more_lane(self, terrain, nets, lanes[..done], robberies, squares, grips, found)
    robberies.append(found)
    drifted += sifting.drifted
  }

  losses = @losses(terrain, nets, crossings)
  Gust { came_in: lanes.size * @drops, drifted, crossings, robberies, losses }
}

fn Wind.losses(self, terrain: Terrain, nets: Nets, crossings: [Crossing]) -> List<Loss> {
  proved require every crossing in crossings { @is_right(terrain, nets, crossing) }
  claim every loss in result { @is_whole(terrain, nets, loss) }
  claim every victim: Square {
    times_listed(result, victim)
      == if @loss(terrain, nets, victim) > 0 {
        crossings.count(crossing => crossing.square == victim)
      } else {
        0
      }
  }

  var losses = List<Loss>()
  for crossing in crossings {
    victim = crossing.square
    lost = @caught_alone(terrain, nets, victim) - crossing.caught
    if lost > 0 { losses.push(Loss { victim, drops: lost }) }
  }

  losses
}

// The nets upwind of this square that would catch something alone, in the order that the mist meets
// them.
pub fn Wind.nets_in_front(self, terrain: Terrain, nets: Nets, square: Square) -> List<Square> {
  require terrain.has(square)
  claim every other: Square {
    result.has(other) == (@is_upwind(other, square) and @can_catch(terrain, nets, other))
  }

  upwind = terrain.line(square, @from)[1..]
  prove every other: Square {
    upwind.has(other) == (@is_upwind(other, square) and terrain.has(other))
  } by {
    line_is_upwind(self, terrain, terrain.line(square, @from), other)
  }

  upwind.filter(other => @caught_alone(terrain, nets, other) > 0).reversed()
}

fn crossings_of(squares: [Square], passages: [lane.Passage]) -> List<Crossing> {
  require squares.size == passages.size
  claim result.sum(crossing => crossing.caught) == passages.sum(passage => passage.caught)
  claim result.size == squares.size
  claim every square: Square {
    result.count(crossing => crossing.square == square) == squares.count_of(square)
  }

  claim every at, crossing in result {
    crossing.square == squares[at]
      and crossing.arrived == passages[at].arrived
      and crossing.caught == passages[at].caught
  }

  var crossings = List<Crossing>()
  for at, passage in passages {
    crossings.push(Crossing {
      square: squares[at],
      arrived: passage.arrived,
      caught: passage.caught,
    })
  }

  crossings
}

fn robberies_in(squares: [Square], drops: Drops, grips: [Percent]) -> List<Robbery> {
  proved require squares.size == grips.size and squares.all_distinct(square => square)
  claim lists_thefts(result, squares, drops, grips, grips.size)

  var robberies = List<Robbery>()
  for at, grip in grips {
    invariant lists_thefts(robberies, squares, drops, grips, at)

    if grip == 0 { continue }
    thefts = lane.thefts_by(drops, grips, at)
    for done, theft in thefts {
      invariant every robbery in robberies { is_theft(robbery, squares, drops, grips) }
      invariant every robber in 0..squares.size {
        every victim in 0..squares.size {
          times_blamed(robberies, squares[robber], squares[victim])
            == if robber == at {
              thefts[..done].count(each => each.victim == victim)
            } else {
              Int(robber < at and robber < victim and lane.gain(drops, grips, robber, victim) > 0)
            }
        }
      }

      robberies.push(Robbery {
        robber: squares[at],
        victim: squares[theft.victim],
        drops: theft.drops,
      })
    }
  }

  robberies
}
