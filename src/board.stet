// A puzzle and the nets that the player has hung on it.
import ./compass { Direction }
import ./puzzle { Puzzle }
import ./square { Square }
import ./wind { Nets }

pub type Board { pub readonly puzzle: Frozen<Puzzle>, pub readonly nets: Nets = Map() }
  claim @nets.size <= @puzzle.net_count
  claim every square, _ in @nets { is_ground(@puzzle, square) }
  claim every method { identical(@puzzle, old @puzzle) }

pub type Refusal =
  | off_the_map(Square)
  | on_a_cistern(Square)
  | taken(Square)
  | no_net_at(Square)
  | no_nets_left

spec fn is_ground(puzzle: Puzzle, square: Square) -> Bool {
  puzzle.terrain.has(square) and every cistern in puzzle.cisterns { cistern.square != square }
}

pub fn Board.new(take puzzle: Puzzle) -> Board {
  claim result.nets.is_empty() and result.puzzle == puzzle

  Board { puzzle: Frozen.of(puzzle) }
}

pub fn Board.nets_left(self) -> Int {
  claim result + @nets.size == @puzzle.net_count

  @puzzle.net_count - @nets.size
}

fn Board.check_ground(self, square: Square) {
  if not @puzzle.terrain.has(square) { fail Refusal.off_the_map(square) }
  if @puzzle.cistern_at(square) is not none { fail Refusal.on_a_cistern(square) }
}

// Hangs a net, or turns the one that's already there.
pub fn Board.hang(edit self, square: Square, facing: Direction) {
  claim succeeds
    == (is_ground(@puzzle, square) and ((old @nets).has(square) or (old self).nets_left() > 0))
  claim if succeeds { @nets.get(square) == facing } else { identical(self, old self) }
  claim every other: Square {
    other == square or @nets.get(other) == (old @nets).get(other)
  }

  @check_ground(square)
  if @nets_left() == 0 and not @nets.has(square) { fail Refusal.no_nets_left }
  @nets[square] = facing
}

pub fn Board.take_down(edit self, square: Square) {
  claim succeeds == (old @nets).has(square)
  claim if succeeds { not @nets.has(square) } else { identical(self, old self) }
  claim every other: Square {
    other == square or @nets.get(other) == (old @nets).get(other)
  }

  if not @nets.has(square) { fail Refusal.no_net_at(square) }
  _ = @nets.swap_remove(square)
}

// Carries a net to another square. It faces as it did, unless a new way is given.
pub fn Board.carry(edit self, from: Square, to: Square, facing: Direction?) {
  claim succeeds
    == ((old @nets).has(from)
      and is_ground(@puzzle, to)
      and (to == from or not (old @nets).has(to)))
  claim if succeeds { @nets.size == (old @nets).size } else { identical(self, old self) }
  claim if succeeds {
    @nets.get(to) == (facing else (old @nets)[from]) and (to == from or not @nets.has(from))
  }

  claim every other: Square {
    other == from or other == to or @nets.get(other) == (old @nets).get(other)
  }

  faced = @nets.get(from) else fail Refusal.no_net_at(from)
  @check_ground(to)
  if to != from and @nets.has(to) { fail Refusal.taken(to) }
  new_facing = facing else faced
  _ = @nets.swap_remove(from)
  @nets[to] = new_facing
}

pub fn Board.clear(edit self) {
  claim @nets.is_empty()

  @nets.clear()
}

pub fn Refusal.message(self) -> Text {
  match self {
    :off_the_map(square) => "{square.name()} is off the map."
    :on_a_cistern(square) => "A net can't stand on the cistern at {square.name()}."
    :taken(square) => "There's already a net at {square.name()}."
    :no_net_at(square) => "There's no net at {square.name()}."
    :no_nets_left => "There are no nets left to hang."
  }
}
