import random
import ./random_mountains { crowded_mountain }
import ./samples { hillside, nets_at, piped_hillside }
import ./slow_model { Model, ModelWind, Point, point_of }

test "a layout wins when each cistern gets exactly its share in each wind" {
  verdict = judge(hillside(), nets_at([("b1", :nw), ("c2", :nw)]))
  expect verdict.harvests.map(harvest => harvest.filled) == [[40, 40], [40, 40]]
  expect verdict.is_win
}

test "one cistern that's robbed in one wind loses it" {
  verdict = judge(hillside(), nets_at([("b1", :nw), ("c1", :nw)]))
  expect verdict.harvests.map(harvest => harvest.filled) == [[40, 24], [40, 40]]
  expect not verdict.is_win
}

test "plenty in one wind doesn't make up for another" {
  expect not judge(hillside(), nets_at([("b1", :w), ("c2", :w), ("a2", :w)])).is_win
}

test "a catch with no cistern below it soaks away" {
  harvest = judge(hillside(), nets_at([("d1", :w)])).harvests[0]
  expect harvest.filled == [0, 0] and harvest.soaked == 60
}

test "a piped catch fills the pipe's cistern, and not the one below it" {
  harvest = judge(piped_hillside("b2", 1), nets_at([("b1", :w), ("b2", :nw)])).harvests[0]
  expect harvest.filled == [0, 100] and harvest.soaked == 0
}

test "yields, robberies and wins match a slow model" {
  has_pipes = each(false, true)
  var rng = random.new(1), wins = 0, joint_robberies = 0
  for round in 0..4000 {
    (puzzle, nets) = crowded_mountain(edit rng, is_thin: round >= 3000, has_pipes: has_pipes)
    model = Model.new(puzzle, nets)
    verdict = judge(puzzle, nets)
    var is_win = true
    for at, given in puzzle.winds {
      harvest = verdict.harvests[at]
      wind = ModelWind.new(given)
      expect harvest.soaked == model.filled(wind, none)
      for position, cistern in puzzle.cisterns {
        expect harvest.filled[position] == model.filled(wind, position)
        if model.filled(wind, position) < cistern.share { is_win = false }
      }

      lone = harvest.gust.robberies.map(robbery => {
        robbers: List<Point> = [point_of(robbery.robber)]
        (robbers, point_of(robbery.victim), robbery.drops)
      })

      joint = harvest.gust.joint_losses().map(loss => {
        robbers = given.nets_in_front(puzzle.terrain, nets, loss.victim).map(point_of)
        (robbers, point_of(loss.victim), loss.drops)
      })

      robberies = lone + joint
      joint_robberies += robberies.count(robbery => robbery.0.size > 1)
      expect robberies.sorted() == model.robberies(wind).keys().sorted()
    }

    expect verdict.is_win == is_win
    if is_win { wins += 1 }
  }

  expect wins > 100 and joint_robberies > 20
}
