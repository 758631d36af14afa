import random
import ./random_mountains { crowded_mountain }
import ./samples { at, hillside, nets_at }
import ./slow_model { Model, ModelWind, point_of }

fn Chart.nets_of(self, layout: [Net]) -> Nets {
  Map.of(layout, net => (@square(net.spot), net.direction()))
}

test "a layout is in the map's order, and a net that's turned right round is the same net" {
  chart = Chart.new(hillside())
  layout = chart.layout(nets_at([("a2", :s), ("d1", :sw), ("b2", :e), ("b1", :se)]))
  expect layout.map(net => (chart.square(net.spot), net.direction()))
    == [(at("b1"), :nw), (at("d1"), :ne), (at("a2"), :n), (at("b2"), :w)]
}

test "no more nets can be up than there is ground for" {
  expect Chart.new(hillside()).net_limit == 2
  expect Chart.new(Puzzle { ..hillside(), net_count: Int.max_value() }).net_limit == 10
}

test "a gauge's yields match the slow model" {
  has_pipes = each(false, true)
  var rng = random.new(2)
  for round in 0..2000 {
    (puzzle, nets) = crowded_mountain(edit rng, is_thin: round >= 1500, has_pipes: has_pipes)
    chart = Chart.new(puzzle)
    model = Model.new(puzzle, nets)
    var gauge = Gauge.new(chart)
    for position, wind in puzzle.winds {
      gauge.measure(chart, chart.currents[position], chart.layout(nets))
      expect gauge.filled == List.filled_by(
        puzzle.cisterns.size,
        cistern => model.filled(ModelWind.new(wind), cistern),
      )
    }
  }
}

test "a supply has just the nets that bring its cistern something alone" {
  has_pipes = each(false, true)
  var rng = random.new(3)
  for round in 0..200 {
    (puzzle, _) = crowded_mountain(edit rng, is_thin: round >= 100, has_pipes: has_pipes)
    chart = Chart.new(puzzle)
    for position, wind in puzzle.winds {
      for cistern, supply in chart.currents[position].supplies {
        brought = Map.of(chart.nets, net => {
          (net, Model.new(puzzle, chart.nets_of([net])).filled(ModelWind.new(wind), cistern))
        })

        expect supply.nets == chart.nets.filter(net => brought[net] > 0)
        expect supply.most == (brought.values().max() else 0)
      }
    }
  }
}
