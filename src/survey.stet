// Works out whether a mountain can be won, and with how few nets.
import ./chart { Chart }
import ./effort { Effort, TooBig }
import ./puzzle { Puzzle }
import ./search { Search }

const most_ways_told = 100

// `ways` is only counted to one more than is told. `unserved` has the position of each cistern that
// no layout can serve, even with the others left short.
pub type Survey = winnable(nets: Size, ways: Size) | unwinnable(unserved: List<Size>) | too_big

pub fn of(puzzle: Puzzle) -> Survey { with_effort(puzzle, Effort.allowed_for(puzzle)) }

fn with_effort(puzzle: Puzzle, allowed: Effort) -> Survey {
  var effort = allowed
  work_out(puzzle, edit effort) catch TooBig(_) { :too_big }
}

fn work_out(puzzle: Puzzle, edit effort: Effort) -> Survey {
  chart = search.chart_of(puzzle, edit effort)
  var whole = Search.new(chart, chart.shares)
  for nets in 1..=chart.net_limit {
    // Nothing won with fewer, so each of these has just that many.
    var ways = 0
    whole.each_win([], nets, edit effort, (_, edit _) => {
      ways += 1
      ways <= most_ways_told
    })

    if ways > 0 { return :winnable(nets, ways) }
  }

  // With one cistern, that was already the search for a layout that serves it.
  if chart.shares.size == 1 { return :unwinnable([0]) }

  var unserved = List<Size>()
  for cistern in 0..chart.shares.size {
    if not can_serve(chart, cistern, edit effort) { unserved.push(cistern) }
  }

  :unwinnable(unserved)
}

fn can_serve(chart: Chart, cistern: Size, edit effort: Effort) -> Bool {
  effort.spend(chart.spot_count())
  var shares = List.filled(chart.shares.size, 0)
  shares[cistern] = chart.shares[cistern]
  var alone = Search.new(chart, shares)
  alone.has_win([], chart.net_limit, edit effort)
}

pub fn Survey.lines(self, puzzle: Puzzle) -> List<Text> {
  match self {
    :too_big => ["This mountain is too big to survey."]
    :winnable(nets, ways) => {
      told = if ways > most_ways_told {
        "more than {most_ways_told} ways"
      } else {
        ways.with_noun("way")
      }

      ["This mountain can be won with {nets.with_noun("net")} and no fewer, in {told}."]
    }
    :unwinnable([]) => [
      cannot_be_won(puzzle),
      "Each cistern can get its share, but not all at once.",
    ]
    :unwinnable(unserved) => [cannot_be_won(puzzle)]
      + unserved.map(at => "No layout gives {puzzle.cisterns[at].name} its share in every wind.")
  }
}

pub fn cannot_be_won(puzzle: Puzzle) -> Text {
  "This mountain can't be won with {puzzle.net_count.with_noun("net")}."
}
