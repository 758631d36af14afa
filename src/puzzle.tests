import ./samples { at, hillside }

test "water runs down to a cistern" {
  expect hillside().course(at("b1"))
    == Course { squares: [at("b1"), at("b2"), at("b3"), at("a3")], cistern: 0 }
}

test "a cistern keeps its water, even with lower ground beside it" {
  expect hillside().course(at("c2")) == Course { squares: [at("c2"), at("c3")], cistern: 1 }
}

test "water that reaches a hollow soaks in" {
  expect hillside().course(at("d2")) == Course { squares: [at("d2"), at("d3")], cistern: none }
}
