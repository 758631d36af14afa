// What happens to the mist in one lane, as it passes one net after another.
//
// A lane is given as a list of grips, in the order that the mist meets them. A grip is the part of
// the passing drops that's caught, and is 0 where there's no net.

// The limit keeps a whole map's total within an Int.
pub type Drops = Int where 0 <= it <= 1_000_000_000
pub type Percent = Int where 0 <= it <= 100

// What one square of the lane did to the mist.
pub data Passage { arrived: Drops, caught: Drops }

pub data Sifting { passages: List<Passage>, drifted: Drops }

// The net at `victim` would catch `drops` more if its robber were taken down.
pub data Theft { victim: Size, drops: Int }

// The drops that get past the first `count` grips.
pub spec fn left_after(drops: Int, grips: [Percent], count: Int) -> Int {
  claim if drops >= 0 { 0 <= result <= drops }

  if count <= 0 or count > grips.size { return drops }
  arrived = left_after(drops, grips, count - 1)
  arrived - arrived * grips[count - 1] / 100
}

pub spec fn catch_at(drops: Int, grips: [Percent], at: Int) -> Int {
  left_after(drops, grips, at) * (grips.get(at) else 0) / 100
}

pub fn sift(drops: Drops, grips: [Percent]) -> Sifting {
  claim result.passages.sum(passage => passage.caught) + result.drifted == drops
  claim result.passages.size == grips.size
  claim every at, passage in result.passages {
    passage.arrived == left_after(drops, grips, at) and passage.caught == catch_at(drops, grips, at)
  }

  var passages = List<Passage>(), left = drops
  for at, grip in grips {
    invariant passages.size == at and left == left_after(drops, grips, at)

    caught = left * grip / 100
    passages.push(Passage { arrived: left, caught })
    left -= caught
  }

  Sifting { passages, drifted: left }
}

// What the net at `victim` gains if the one at `robber` is taken down.
pub spec fn gain(drops: Int, grips: [Percent], robber: Int, victim: Int) -> Int {
  if not (0 <= robber < grips.size) { return 0 }
  catch_at(drops, grips.with_item_at(robber, 0), victim) - catch_at(drops, grips, victim)
}

// Lists what one net costs each of the others, by sifting the lane again without it.
pub fn thefts_by(drops: Drops, grips: [Percent], robber: Size) -> List<Theft> {
  require robber < grips.size
  claim every theft in result {
    robber < theft.victim < grips.size
      and theft.drops == gain(drops, grips, robber, theft.victim)
      and theft.drops > 0
  }

  claim every victim in robber + 1..grips.size {
    if gain(drops, grips, robber, victim) > 0 { result.any(theft => theft.victim == victim) }
  }

  claim every victim in 0..grips.size {
    result.count(theft => theft.victim == victim)
      == Int(victim > robber and gain(drops, grips, robber, victim) > 0)
  }

  var others = copy grips
  others[robber] = 0
  with_robber = sift(drops, grips).passages
  without_robber = sift(drops, others).passages

  var thefts = List<Theft>()
  for victim in robber + 1..grips.size {
    invariant every other in 0..grips.size {
      thefts.count(theft => theft.victim == other)
        == Int(robber < other < victim and gain(drops, grips, robber, other) > 0)
    }

    lost = without_robber[victim].caught - with_robber[victim].caught
    if lost > 0 { thefts.push(Theft { victim, drops: lost }) }
  }

  thefts
}

// So the thefts that are listed are all that a net does to the others.
pub proof fn a_net_only_robs_downwind(drops: Drops, grips: [Percent], robber: Int, other: Int) {
  require 0 <= robber < grips.size and 0 <= other < grips.size
  claim if other < robber { gain(drops, grips, robber, other) == 0 }
  claim if other > robber { gain(drops, grips, robber, other) >= 0 }

  mist_without(drops, grips, robber, other)
}

proof fn mist_without(drops: Drops, grips: [Percent], robber: Int, count: Int) {
  require 0 <= robber < grips.size and 0 <= count <= grips.size
  claim left_after(drops, grips.with_item_at(robber, 0), count) >= left_after(drops, grips, count)
  claim if count <= robber {
    left_after(drops, grips.with_item_at(robber, 0), count) == left_after(drops, grips, count)
  }

  if count > 0 { mist_without(drops, grips, robber, count - 1) }
}
