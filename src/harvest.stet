// What a layout brings the village in each wind, and whether that wins.
part proofs/yields

import ./puzzle { Outlets, Puzzle }
import ./square { Square }
import ./wind { Crossing, Gust, Nets, Wind }

// What one wind brought. `filled` has the drops in each cistern, in the puzzle's order.
pub data Harvest { gust: Gust, filled: List<Int>, soaked: Int }

// There's a harvest for each wind, in the puzzle's order.
pub data Verdict { harvests: List<Harvest>, is_win: Bool }

// What a robbery means for the cistern below its victim, which is given by its position. A cistern
// that goes short is `shared` if all the robbers fill it too, and is otherwise `starved`.
pub type Harm = soaks_away | has_enough(Size) | shared(Size) | starved(Size)

spec fn has_net_above(puzzle: Puzzle, nets: Nets, cistern: Int) -> Bool {
  terrain = puzzle.terrain
  puzzle.cisterns.get(cistern) is some(below)
    and terrain.has(below.square)
    and any square, _ in nets {
      terrain.has(square) and terrain.height(square) >= terrain.height(below.square)
    }
}

// What's caught by the nets that drain to the cistern at this position, or with none, to no
// cistern.
pub spec fn yield_to(puzzle: Puzzle, wind: Wind, nets: Nets, outlet: Size?) -> Int {
  nets.keys().sum(square => if puzzle.outlet(square) == outlet {
    wind.caught_at(puzzle.terrain, nets, square)
  } else {
    0
  })
}

pub fn gather(puzzle: Puzzle, wind: Wind, nets: Nets) -> Harvest {
  claim result.gust == wind.blow(puzzle.terrain, nets)
  claim result.filled.size == puzzle.cisterns.size
  claim every at, drops in result.filled { drops == yield_to(puzzle, wind, nets, at) }
  claim result.soaked == yield_to(puzzle, wind, nets, none)
  claim result.filled.sum() + result.soaked == result.gust.caught()
  claim result.filled.sum() + result.soaked + result.gust.drifted == result.gust.came_in
  claim if nets.is_empty() {
    every drops in result.filled { drops == 0 }
  }

  // Water only reaches a cistern from a net that stands at least as high.
  claim every at, drops in result.filled { drops == 0 or has_net_above(puzzle, nets, at) }

  gust = wind.blow(puzzle.terrain, nets)

  var filled = List.filled(puzzle.cisterns.size, 0), soaked = 0
  for done, crossing in gust.crossings {
    invariant filled.sum() + soaked == gust.crossings[..done].sum(each => each.caught)
    invariant every at, drops in filled { drops == credited(puzzle, gust.crossings[..done], at) }
    invariant soaked == credited(puzzle, gust.crossings[..done], none)

    if crossing.caught == 0 { continue }
    match puzzle.course(crossing.square).cistern {
      some(cistern) => filled[cistern] += crossing.caught
      none => soaked += crossing.caught
    }
  }

  prove every outlet: Size? {
    credited(puzzle, gust.crossings, outlet) == yield_to(puzzle, wind, nets, outlet)
  } by {
    credited_by_net(puzzle, wind, nets, gust.crossings, outlet)
  }

  Harvest { gust, filled, soaked }
}

// How many more drops the cistern at this position needs.
pub fn Harvest.shortfall(self, puzzle: Puzzle, cistern: Size) -> Int {
  claim result >= 0 and @filled[cistern] + result >= puzzle.cisterns[cistern].share
  claim result == 0 or @filled[cistern] + result == puzzle.cisterns[cistern].share

  max(puzzle.cisterns[cistern].share - @filled[cistern], 0)
}

pub fn Harvest.harm(
  self,
  puzzle: Puzzle,
  outlets: Outlets,
  robbers: [Square],
  victim: Square,
) -> Harm {
  proved require puzzle.are_outlets(outlets)
  claim match result {
    :soaks_away => puzzle.outlet(victim) is none
    :has_enough(at) => puzzle.outlet(victim) == at and @filled[at] >= puzzle.cisterns[at].share
    :shared(at) | :starved(at) =>
      puzzle.outlet(victim) == at and @filled[at] < puzzle.cisterns[at].share
  }

  claim if result is :shared(at) {
    every robber in robbers { puzzle.outlet(robber) == at }
  }

  // No net is starved by robbers whose water all ends up where its own does.
  claim if robbers.all(robber => puzzle.outlet(robber) == puzzle.outlet(victim)) {
    result is not :starved(_)
  }

  cistern = outlets[victim] else return :soaks_away
  if @shortfall(puzzle, cistern) == 0 { return :has_enough(cistern) }
  if robbers.all(robber => outlets[robber] == cistern) {
    :shared(cistern)
  } else {
    :starved(cistern)
  }
}

fn Harvest.is_enough(self, puzzle: Puzzle) -> Bool {
  for cistern in 0..puzzle.cisterns.size {
    if @shortfall(puzzle, cistern) > 0 { return false }
  }

  true
}

pub fn judge(puzzle: Puzzle, nets: Nets) -> Verdict {
  claim result.harvests.size == puzzle.winds.size
  claim every at, wind in puzzle.winds { result.harvests[at] == gather(puzzle, wind, nets) }
  claim result.is_win == every harvest in result.harvests {
    every at, cistern in puzzle.cisterns { harvest.filled[at] >= cistern.share }
  }

  // The same rule again, from nothing but the puzzle and the nets.
  claim result.is_win == every wind in puzzle.winds {
    every at, cistern in puzzle.cisterns { yield_to(puzzle, wind, nets, at) >= cistern.share }
  }

  // The village is never said to drink from a bare mountain.
  claim if nets.is_empty() { not result.is_win }

  harvests = puzzle.winds.map(wind => gather(puzzle, wind, nets))
  Verdict { harvests, is_win: harvests.all(harvest => harvest.is_enough(puzzle)) }
}
