import ./samples { at, hillside, piped_hillside }

test "water runs down to a cistern" {
  expect hillside().course(at("b1"))
    == Course { squares: [at("b1"), at("b2"), at("b3"), at("a3")], cistern: 0 }
}

test "a cistern keeps its water, even with lower ground beside it" {
  expect hillside().course(at("c2")) == Course { squares: [at("c2"), at("c3")], cistern: 1 }
}

test "water that reaches a hollow soaks in" {
  expect hillside().course(at("d2")) == Course { squares: [at("d2"), at("d3")], cistern: none }
}

test "a pipe takes the water that would have soaked in" {
  expect piped_hillside("d3", 0).course(at("d2"))
    == Course { squares: [at("d2"), at("d3")], cistern: 0 }
}

test "a pipe takes the water that reaches it or is caught there, and none from below" {
  puzzle = piped_hillside("b2", 1)
  expect puzzle.course(at("b1")) == Course { squares: [at("b1"), at("b2")], cistern: 1 }
  expect puzzle.course(at("b2")) == Course { squares: [at("b2")], cistern: 1 }
  expect puzzle.course(at("b3")) == Course { squares: [at("b3"), at("a3")], cistern: 0 }
}
