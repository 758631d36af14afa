// Limits how long a search may take. It counts work and not time, so that whether a search gives up
// never depends on the machine. A unit is about the work of measuring one net in one wind.

pub data TooBig {}

pub data Effort { left: Int }

// Enough to weigh all of the 14 million layouts that four nets have on 36 squares, in four winds.
pub const full_effort = Effort { left: 720_000_000 }

pub fn Effort.spend(edit self, units: Int) {
  if units > @left { fail TooBig {} }
  @left -= units
}
