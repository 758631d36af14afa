// Limits how long a search may take. It counts work and not time, so that whether a search gives up
// never depends on the machine. A unit is about the work of measuring one net in one wind.
import ./puzzle { Puzzle }

pub data TooBig {}

pub data Effort { left: Int }

// About a second's worth, which leaves room in five for two searches on a slower machine.
pub const usual_effort = Effort { left: 150_000_000 }

// A small mountain is never given up on. It has at most 14 million layouts, and weighing them all
// takes about two seconds.
pub fn Effort.allowed_for(puzzle: Puzzle) -> Effort {
  is_small = puzzle.terrain.area() <= 36 and puzzle.net_count <= 4 and puzzle.winds.size <= 4
  if is_small { Effort { left: Int.max_value() } } else { usual_effort }
}

pub fn Effort.spend(edit self, units: Int) {
  if units > @left { fail TooBig {} }
  @left -= units
}
