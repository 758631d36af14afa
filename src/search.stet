// Finds the layouts that win, without trying those that can't.
//
// No net helps another. So a cistern that's short in some wind can only be filled by more of the
// nets that supply it in that wind, and none of those brings more than it would alone.
import ./chart { Chart, Gauge, Net, facing_count }
import ./effort { Effort, TooBig }
import ./puzzle { Puzzle }

// What a layout can come to. If it's `short`, that cistern is short in that wind.
type Outlook = wins | short(wind: Size, cistern: Size) | hopeless

pub type Search {
  chart: read Chart,
  shares: List<Int>,
  gauge: Gauge,
  // The nets that are up, in order.
  layout: List<Net> = [],
  is_taken: List<Bool>,
  // The nets that have been tried in every way with those that are up.
  tried: List<Net> = [],
  // The same nets, to look up by spot and then by facing.
  is_tried: List<[Bool; facing_count]>,
  // For each cistern, the fewest more nets that could fill it.
  nets_needed: List<Int>,
}

// The work of charting one square in one wind. Its ground takes as much as two more winds.
const charting_units = 40

// The work of setting out from some nets, which is mostly in making lists of them.
const starting_units = 30

pub fn chart_of(puzzle: Puzzle, edit effort: Effort) -> Chart {
  effort.spend(charting_units * puzzle.terrain.area() * (puzzle.winds.size + 2))
  Chart.new(puzzle)
}

// A layout wins this search if it gives each cistern its number in `shares`, in every wind.
pub fn Search.new(chart: Chart, take shares: List<Int>) -> Search {
  Search {
    chart,
    gauge: Gauge.new(chart),
    is_taken: List.filled(chart.spot_count(), false),
    is_tried: List.filled(chart.spot_count(), [false; facing_count]),
    nets_needed: List.filled(shares.size, 0),
    shares,
  }
}

// Passes `visit` each winning layout that has the nets in `kept` and at most `room` more, once and
// in order, for as long as it returns true. That includes layouts with needless nets.
pub fn Search.each_win(
  edit self,
  kept: [Net],
  room: Size,
  edit effort: Effort,
  visit: fn([Net], edit Effort) -> Bool fails TooBig,
) {
  effort.spend(starting_units + kept.size)
  @layout = copy kept
  for net in kept { @is_taken[net.spot] = true }
  _ = @extend(room, edit effort, visit)
  for net in kept { @is_taken[net.spot] = false }
}

pub fn Search.has_win(edit self, kept: [Net], room: Size, edit effort: Effort) -> Bool {
  var is_found = false
  @each_win(kept, room, edit effort, (_, edit _) => {
    is_found = true
    false
  })

  is_found
}

// Returns false if `visit` did.
fn Search.extend(
  edit self,
  room: Size,
  edit effort: Effort,
  visit: fn([Net], edit Effort) -> Bool fails TooBig,
) -> Bool {
  chart = @chart
  choices: [Net] = match @outlook(room, edit effort) {
    :hopeless => return true
    :short(wind, cistern) => chart.currents[wind].supplies[cistern].nets
    :wins => {
      if not visit(@layout, edit effort) { return false }
      chart.nets
    }
  }

  if room == 0 { return true }
  effort.spend(choices.size)
  already_tried = @tried.size
  var goes_on = true
  for net in choices {
    if @is_taken[net.spot] or @is_tried[net.spot][net.facing] { continue }
    at = @layout.partition_point(other => other.spot < net.spot)
    @layout.insert(at, net)
    @is_taken[net.spot] = true
    goes_on = @extend(room - 1, edit effort, visit)
    _ = @layout.remove(at)
    @is_taken[net.spot] = false
    if not goes_on { break }

    @tried.push(net)
    @is_tried[net.spot][net.facing] = true
  }

  for net in @tried[already_tried..] { @is_tried[net.spot][net.facing] = false }
  @tried.truncate(already_tried)
  goes_on
}

// Of the shortages, this names the one that the fewest nets could meet, to have the fewest to try.
fn Search.outlook(edit self, room: Size, edit effort: Effort) -> Outlook {
  chart = @chart
  @nets_needed.fill(0)
  var outlook = Outlook.wins, fewest_choices = Int.max_value(), spare = Int(room)
  for wind, current in chart.currents {
    effort.spend(@layout.size + @shares.size + 2)
    @gauge.measure(chart, current, @layout)
    for cistern, share in @shares {
      shortfall = share - @gauge.filled[cistern]
      if shortfall <= 0 { continue }
      supply = current.supplies[cistern]
      if room == 0 or supply.most == 0 { return :hopeless }

      // A net only ever fills one cistern, so their needs add up.
      more = shortfall.ceil_div(supply.most) - @nets_needed[cistern]
      if more > spare { return :hopeless }
      if more > 0 {
        spare -= more
        @nets_needed[cistern] += more
      }

      if supply.nets.size < fewest_choices {
        fewest_choices = supply.nets.size
        outlook = :short(wind, cistern)
      }
    }
  }

  outlook
}
