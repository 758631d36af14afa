// The tests' second search, for mountains that are too big to try every layout of. It skips those
// that can't win, and checks the game's own search and what each mountain's story promises. So it
// mustn't call anything of search.stet's or chart.stet's.
import random
import ./compass { Direction }
import ./exhaustive_search { facings, name, open_ground, with_net }
import ./harvest { Verdict, judge }
import ./puzzle { Puzzle }
import ./random_mountains { small_slope }
import ./square { Square }
import ./wind { Nets }

// A net that could be hung, and what it would bring if it were the only one on the mountain.
type Choice { square: Square, facing: Direction, alone: Frozen<Verdict> }

fn Choice.brings(self, wind: Size, cistern: Size) -> Int { @alone.harvests[wind].filled[cistern] }

// Each winning layout comes once, including those with nets to spare or nets that do nothing.
pub fn winning_layouts(puzzle: Puzzle) -> List<Nets> {
  var choices = List<Choice>()
  for square in open_ground(puzzle) {
    for facing in facings {
      alone = judge(puzzle, Map.of_pairs([(square, facing)]))
      choices.push(Choice { square, facing, alone: Frozen.of(alone) })
    }
  }

  winning_from(puzzle, Map(), choices)
}

// The winning layouts that have `nets`, and take any others from `choices`.
fn winning_from(puzzle: Puzzle, nets: Nets, choices: [Choice]) -> List<Nets> {
  verdict = judge(puzzle, nets)
  var found: List<Nets> = if verdict.is_win { [nets] } else { [] }
  nets_left = puzzle.net_count - nets.size
  if nets_left == 0 { return found }

  var untried = copy choices
  for next in next_nets(puzzle, verdict, choices, nets_left) {
    untried.retain(other => other.square != next.square or other.facing != next.facing)
    more = with_net(nets, next.square, next.facing)
    found.append(winning_from(puzzle, more, untried.filter(other => other.square != next.square)))
  }

  found
}

// Some of the choices, at least one of which is in every larger layout that wins. No net helps
// another, so a shortfall can only be met by new nets, and none brings more than it would alone.
fn next_nets(puzzle: Puzzle, verdict: Verdict, choices: [Choice], nets_left: Int) -> List<Choice> {
  var fewest = copy choices, nets_needed = 0
  for cistern in 0..puzzle.cisterns.size {
    var needed_here = 0
    for wind, harvest in verdict.harvests {
      shortfall = harvest.shortfall(puzzle, cistern)
      if shortfall == 0 { continue }
      helpful = choices.filter(choice => choice.brings(wind, cistern) > 0)
      most = helpful.map(choice => choice.brings(wind, cistern)).max() else return []
      needed_here = max(needed_here, shortfall.ceil_div(most))
      if helpful.size < fewest.size { fewest = helpful }
    }

    nets_needed += needed_here  // A net only ever fills one cistern.
  }

  if nets_needed > nets_left { [] } else { fewest }
}

test "the search finds just the layouts that trying them all does" {
  var rng = random.new(1), winnable = 0
  for _ in 0..40 {
    puzzle = small_slope(edit rng)
    expected = exhaustive_search.winning_layouts(puzzle)
    expect winning_layouts(puzzle).map(name).sorted() == expected.map(name).sorted()
    if not expected.is_empty() { winnable += 1 }
  }

  expect 15 < winnable < 40
}
