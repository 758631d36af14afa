import random
import ./exhaustive_search { every_layout, wins }
import ./effort { usual_effort }
import ./mountains
import ./random_mountains { tiny_mountain }

test "each of the game's mountains takes under a hundredth of the effort, whatever the layout" {
  chart = Chart.new(mountains.all()[each(0..7)])
  expect of_all_wins(chart, [], Effort { left: usual_effort.left / 100 }) is not none
}

test "both searches find the same route" {
  var rng = random.new(5), routes = 0
  for _ in 0..100 {
    puzzle = tiny_mountain(edit rng)
    chart = Chart.new(puzzle)
    var layouts = every_layout(puzzle)
    rng.shuffle(edit layouts)
    for nets in layouts.first_items(30) + [Map()] {
      if wins(puzzle, nets) { continue }
      expected = of_all_wins(chart, chart.layout(nets), usual_effort)
      expect of_nearby_wins(chart, chart.layout(nets), usual_effort) == expected
      if expected is not none { routes += 1 }
    }
  }

  expect routes > 500
}
