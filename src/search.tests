import random
import ./exhaustive_search { every_layout, name, wins }
import ./effort { usual_effort }
import ./mountains
import ./pruned_search
import ./random_mountains { tiny_mountain }
import ./samples { hillside }
import ./wind { Nets }

fn names_of_wins(puzzle: Puzzle, kept: Nets, allowed: Effort = usual_effort) -> List<Text> {
  var effort = allowed
  chart = chart_of(puzzle, edit effort)
  var search = Search.new(chart, chart.shares), found = List<Text>()
  search.each_win(chart.layout(kept), chart.net_limit - kept.size, edit effort, (win, edit _) => {
    found.push(name(Map.of(win, net => (chart.square(net.spot), net.direction()))))
    true
  })

  found.sorted()
}

test "each winning layout is found once, from a bare mountain or with some nets kept" {
  var rng = random.new(1), winnable = 0
  for _ in 0..150 {
    puzzle = tiny_mountain(edit rng)
    layouts = every_layout(puzzle)
    winning = layouts.filter(nets => wins(puzzle, nets))
    expect names_of_wins(puzzle, Map()) == winning.map(name).sorted()
    if not winning.is_empty() { winnable += 1 }

    few = layouts.filter(nets => nets.size <= 2)
    kept = few[rng.below(few.size)]
    with_kept = winning.filter(nets => kept.all((square, facing) => nets.get(square) == facing))
    expect names_of_wins(puzzle, kept) == with_kept.map(name).sorted()
  }

  expect 50 < winnable < 130
}

test "the game's mountains have the wins that judging whole layouts finds" {
  puzzle = mountains.all()[each(0..7)]
  expect names_of_wins(puzzle, Map()) == pruned_search.winning_layouts(puzzle).map(name).sorted()
}

test "a search that's stopped can be run again" {
  var effort = usual_effort
  chart = chart_of(hillside(), edit effort)
  var search = Search.new(chart, chart.shares)
  for limit in [1, 3, 1000] {
    var seen = 0
    search.each_win([], 2, edit effort, (_, edit _) => {
      seen += 1
      seen < limit
    })

    expect seen == min(limit, pruned_search.winning_layouts(hillside()).size)
  }
}

test "a search that runs out of effort fails, and doesn't pass for one that found nothing" {
  expect names_of_wins(hillside(), Map(), Effort { left: each(0, 2000) }) fails TooBig {}
}
