// A mountain worked into tables, so that a search can weigh millions of layouts. `harvest.judge`
// goes over the whole map for each layout, where these only go over its nets.
import ./compass { Direction }
import ./lane { Drops, Percent }
import ./puzzle { Puzzle }
import ./square { Square }
import ./terrain { Terrain }
import ./wind { Nets, Wind }

// A net works from either side, so the other four points would only repeat these.
pub const facing_count = 4
const facings: [Direction; facing_count] = [:n, :ne, :w, :nw]

type Facing = Int where 0 <= it < facing_count

// `spot` counts the squares row by row, and `facing` is a position in `facings`. So nets sort in
// the order that hints prefer them.
pub data Net { spot: Size, facing: Facing }

pub Net is Ordered

pub fn Net.new(spot: Size, direction: Direction) -> Net {
  facing = facings.find_where(facing => facing == direction or facing == direction.opposite())
    else panic("each point is a facing, or is opposite one")
  Net { spot, facing }
}

pub fn Net.direction(self) -> Direction { facings[@facing] }

pub fn each_facing_at(spot: Size) -> List<Net> {
  List.filled_by(facing_count, facing => Net { spot, facing })
}

// The nets that would bring a cistern something in one wind, and the most that any one of them can.
pub data Supply { nets: List<Net> = [], most: Drops = 0 }

// One wind. It has a lane for each spot that its mist touches, and a supply for each cistern.
pub type Current {
  drops: Drops,
  grips: List<Percent>,
  lanes: List<Size?>,
  follows_spot_order: Bool,
  pub readonly supplies: List<Supply>,
}

pub type Chart {
  width: Size,
  lane_count: Size,
  outlets: List<Size?>,
  pub readonly shares: List<Int>,
  pub readonly currents: List<Current>,
  // Every net that could be hung.
  pub readonly nets: List<Net>,
  // The most nets that can be up at once, which may be fewer than were given if ground is scarce.
  pub readonly net_limit: Size,
}

pub fn Chart.new(puzzle: Puzzle) -> Chart {
  terrain = puzzle.terrain
  squares = terrain.squares()
  cistern_squares = Set.of(puzzle.cisterns.map(cistern => cistern.square))
  var nets = List<Net>()
  for spot, square in squares {
    if not cistern_squares.has(square) { nets.append(each_facing_at(spot)) }
  }

  outlet_at = puzzle.outlets()
  outlets = squares.map(square => outlet_at[square])
  Chart {
    width: terrain.width,
    lane_count: lane_count(terrain),
    shares: puzzle.cisterns.map(cistern => Int(cistern.share)),
    currents: puzzle.winds.map(wind => Current.new(puzzle, wind, squares, outlets, nets)),
    net_limit: min(puzzle.net_count, nets.size / facing_count),
    outlets,
    nets,
  }
}

// A square's distance across the wind from a1 may be negative, but is always less than this in
// size. Adding this makes it a position in a list that's twice as long.
fn lane_offset(terrain: Terrain) -> Size { terrain.width + terrain.rows.size }

fn lane_count(terrain: Terrain) -> Size { 2 * lane_offset(terrain) }

fn lane_through(terrain: Terrain, from: Direction, square: Square) -> Size {
  claim if terrain.has(square) { result < lane_count(terrain) }

  // A step along the wind doesn't change this number, and a step across it does.
  across = square.column * from.row_step - square.row * from.column_step
  across + lane_offset(terrain)
}

fn Current.new(
  puzzle: Puzzle,
  wind: Wind,
  squares: [Square],
  outlets: [Size?],
  nets: [Net],
) -> Current {
  terrain = puzzle.terrain
  grips = facings.map(facing => wind.angle(facing).grip)
  lanes: List<Size?> = squares.map(square => {
    if wind.wets(terrain.height(square)) { lane_through(terrain, wind.from, square) } else { none }
  })

  var supplies = List.filled(puzzle.cisterns.size, Supply {})
  for net in nets {
    cistern = outlets[net.spot] else continue
    alone = wind.drops * grips[net.facing] / 100
    if lanes[net.spot] is none or alone == 0 { continue }
    supplies[cistern].nets.push(net)
    supplies[cistern].most = max(supplies[cistern].most, alone)
  }

  // Spots count up toward the south, and within a row toward the east. So the mist meets them in
  // that order if it moves south at all, or else due east.
  follows_spot_order = wind.from is :nw | :n | :ne | :w
  Current { drops: wind.drops, grips, lanes, follows_spot_order, supplies }
}

pub fn Chart.spot_count(self) -> Size { @outlets.size }

pub fn Chart.square(self, spot: Size) -> Square {
  Square { column: spot % @width, row: spot / @width }
}

// The player's nets, in order.
pub fn Chart.layout(self, nets: Nets) -> List<Net> {
  nets.map((square, direction) => Net.new(square.row * @width + square.column, direction)).sorted()
}

// Measures one layout after another, and keeps its lists between them to save allocating.
pub type Gauge { mist: List<Drops>, pub readonly filled: List<Int> }

pub fn Gauge.new(chart: Chart) -> Gauge {
  Gauge { mist: List.filled(chart.lane_count, Drops(0)), filled: List.filled(chart.shares.size, 0) }
}

// Sets `filled` to the drops that each cistern gets in one wind. The layout has to be in order,
// since the mist then meets each lane's nets from first to last, or from last to first.
pub fn Gauge.measure(edit self, chart: Chart, current: Current, layout: [Net]) {
  @filled.fill(0)
  for net in layout {
    if current.lanes[net.spot] is some(lane) { @mist[lane] = current.drops }
  }

  for at in 0..layout.size {
    net = layout[if current.follows_spot_order { at } else { layout.size - 1 - at }]
    lane = current.lanes[net.spot] else continue
    caught = @mist[lane] * current.grips[net.facing] / 100
    @mist[lane] -= caught
    if chart.outlets[net.spot] is some(cistern) { @filled[cistern] += caught }
  }
}
