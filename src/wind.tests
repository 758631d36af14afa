import ./samples { at, nets_at, plateau }

fn blow(from: Direction, nets: [(Str, Direction)], low: Height = 0, high: Height = 9) -> Gust {
  wind = Wind { from, drops: 100, low, high }
  wind.blow(plateau(4, 3), nets_at(nets))
}

test "the lanes cover each square once, on a map of any shape" {
  terrain = plateau(each(1..6), each(1..6))
  lanes = Wind { from: each(Direction.all), drops: 1, low: 0, high: 0 }.lanes(terrain)
  expect lanes.flatten().sorted_by(square => (square.row, square.column)) == terrain.squares()
}

test "with no nets, all that comes in drifts away" {
  expect blow(:w, []).drifted == 300
  expect blow(:n, []).drifted == 400
  expect blow(:se, []).drifted == 600
}

test "the catch depends on how the net faces the wind" {
  expect Direction.all.map(facing => blow(:w, [("b2", facing)]).caught())
    == [0, 40, 60, 40, 0, 40, 60, 40]
}

test "a net catches nothing above the mist or below it" {
  expect blow(:w, [("b2", :w)], low: 5, high: 5).caught() == 60
  expect blow(:w, [("b2", :w)], low: 6).caught() == 0
  expect blow(:w, [("b2", :w)], high: 4).caught() == 0
}

test "the wind decides which of two nets is the robber" {
  nets: [(Str, Direction)] = [("a1", :nw), ("c3", :nw)]
  expect blow(:nw, nets).robberies == [Robbery { robber: at("a1"), victim: at("c3"), drops: 36 }]
  expect blow(:se, nets).robberies == [Robbery { robber: at("c3"), victim: at("a1"), drops: 36 }]
  expect blow(:w, nets).robberies.is_empty()
}
