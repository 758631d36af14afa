// All that the player is given, and the course that water takes across it.
import unicode
import ./square { Square }
import ./terrain { Terrain }
import ./wind { Nets, Wind }

pub type Count = Int where it >= 1

// A cistern needs `share` drops in each wind.
pub data Cistern { name: Text, square: Square, share: Count } where not name.is_empty()

// The letter that stands for the cistern on the map.
pub fn Cistern.initial(self) -> Char { @name.char_list()[0] }

// The letter that marks the ground that drains to it.
pub fn Cistern.small_initial(self) -> Char { unicode.lower_char(@initial()) }

// The position of the cistern that each piped square sends its water to.
pub type Pipes = Map<Square, Size>

pub data Puzzle {
  title: Text = "",
  story: List<Text> = [],
  terrain: Terrain,
  cisterns: List<Cistern>,
  pipes: Pipes = Map(),
  winds: List<Wind>,
  net_count: Count,
  answer: Nets = Map(),  // The author's winning layout, for hints when a mountain is too big.
}
  where cisterns.size > 0,
    winds.size > 0,
    every cistern in cisterns { not pipes.has(cistern.square) },
    // Water never runs uphill, even through a pipe.
    every square, at in pipes {
      at < cisterns.size
        and terrain.has(square)
        and terrain.has(cisterns[at].square)
        and terrain.height(cisterns[at].square) <= terrain.height(square)
    }

// The squares that water runs through, and the position of the cistern that it ends in. The last
// square has that cistern or a pipe to it. With no cistern, the water soaks in there.
pub data Course { squares: List<Square>, cistern: Size? }

pub fn Puzzle.cistern_at(self, square: Square) -> Size? {
  claim match result {
    some(at) => at < @cisterns.size and @cisterns[at].square == square
    none => every cistern in @cisterns { cistern.square != square }
  }

  @cisterns.find_where(cistern => cistern.square == square)
}

// The position of the cistern that takes the water off a square, by standing there or by a pipe.
fn Puzzle.intake_at(self, square: Square) -> Size? {
  claim if @pipes.get(square) is some(to) { result == to } else { result == @cistern_at(square) }

  // This runs at every step of a course, where even looking in an empty map is a tenth of the work.
  if @pipes.is_empty() { return @cistern_at(square) }
  @cistern_at(square) else @pipes.get(square)
}

pub spec fn runs_downhill(terrain: Terrain, squares: [Square]) -> Bool {
  (every square in squares { terrain.has(square) }) and every at in 1..squares.size {
    squares[at - 1].touches(squares[at])
      and terrain.height(squares[at]) < terrain.height(squares[at - 1])
  }
}

pub spec fn takes_steepest_way(terrain: Terrain, squares: [Square]) -> Bool {
  every at in 1..squares.size {
    terrain.has(squares[at - 1])
      and terrain.downhill(squares[at - 1]) is some(way)
      and squares[at].is_after(squares[at - 1], way)
  }
}

// The position of the cistern that a square drains to, if there is one.
pub spec fn Puzzle.outlet(self, square: Square) -> Size? {
  decreases if @terrain.has(square) { @terrain.height(square) } else { 0 }

  if not @terrain.has(square) { return none }
  if @pipes.get(square) is some(cistern) { return cistern }
  if @cistern_at(square) is some(cistern) { return cistern }
  way = @terrain.downhill(square) else return none
  @outlet(square.step(way))
}

pub fn Puzzle.course(self, from: Square) -> Course {
  require @terrain.has(from)
  claim terminates
  claim result.squares.first() == from and runs_downhill(@terrain, result.squares)

  // Each step takes the steepest way down.
  claim takes_steepest_way(@terrain, result.squares)
  claim result.cistern == @outlet(from)

  // It stops at the first cistern or pipe that it meets, and otherwise only where it can't go down.
  claim every at in 0..result.squares.size - 1 { @intake_at(result.squares[at]) is none }
  claim result.squares.last() is some(end)
    and result.cistern == @intake_at(end)
    and (result.cistern is not none or @terrain.downhill(end) is none)

  // Water that meets a pipe goes to that pipe's cistern, and to no other.
  claim every square in result.squares {
    if @pipes.get(square) is some(to) { result.cistern == to and result.squares.last() == square }
  }

  // No cistern is ever filled from ground that's below it, even through a pipe.
  claim if result.cistern is some(filled) {
    @terrain.height(@cisterns[filled].square) <= @terrain.height(from)
  }

  var squares: List<Square> = [from], here = from
  loop {
    invariant squares.first() == from and squares.last() == here
    invariant runs_downhill(@terrain, squares) and @terrain.height(here) <= @terrain.height(from)

    // The water has passed no cistern or pipe so far.
    invariant every at in 0..squares.size - 1 { @intake_at(squares[at]) is none }
    invariant takes_steepest_way(@terrain, squares) and @outlet(here) == @outlet(from)
    decreases @terrain.height(here)

    if @intake_at(here) is some(cistern) { return Course { squares, cistern } }
    way = @terrain.downhill(here) else return Course { squares, cistern: none }
    here = here.step(way)
    squares.push(here)
  }
}

// The position of the cistern that each of some squares drains to, if there is one.
pub type Outlets = Map<Square, Size?>

pub spec fn Puzzle.are_outlets(self, outlets: Outlets) -> Bool {
  every square, outlet in outlets { outlet == @outlet(square) }
}

// Where each net drains to. A net can be named in many lines of blame, so its course is followed
// just once, here.
pub fn Puzzle.outlets_of(self, nets: Nets) -> Outlets {
  claim every square: Square { result.has(square) == nets.has(square) }
  claim @are_outlets(result)

  Map.of(nets.keys(), net => (net, @course(net).cistern))
}

// Where every square drains to. Following each one's course would go over the same ground again and
// again, so this works up from the lowest, and each square takes the outlet of the one below it.
pub fn Puzzle.outlets(self) -> Outlets {
  claim every square: Square { result.has(square) == @terrain.has(square) }
  claim every square, outlet in result { outlet == @outlet(square) }

  var outlets = Map<Square, Size?>()
  for square in @terrain.squares().sorted_by(square => @terrain.height(square)) {
    var outlet = @intake_at(square)
    if outlet is none and @terrain.downhill(square) is some(way) {
      outlet = outlets[square.step(way)]
    }

    outlets[square] = outlet
  }

  outlets
}
