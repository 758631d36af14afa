import ./samples { hillside, nets_at }

test "a layout wins when each cistern gets exactly its share in each wind" {
  verdict = judge(hillside(), nets_at([("b1", :nw), ("c2", :nw)]))
  expect verdict.harvests.map(harvest => harvest.filled) == [[40, 40], [40, 40]]
  expect verdict.is_win
}

test "one cistern that's robbed in one wind loses it" {
  verdict = judge(hillside(), nets_at([("b1", :nw), ("c1", :nw)]))
  expect verdict.harvests.map(harvest => harvest.filled) == [[40, 24], [40, 40]]
  expect not verdict.is_win
}

test "plenty in one wind doesn't make up for another" {
  expect not judge(hillside(), nets_at([("b1", :w), ("c2", :w), ("a2", :w)])).is_win
}

test "a catch with no cistern below it soaks away" {
  harvest = judge(hillside(), nets_at([("d1", :w)])).harvests[0]
  expect harvest.filled == [0, 0] and harvest.soaked == 60
}
