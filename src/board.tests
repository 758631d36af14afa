import ./samples { at, board_with, hillside, nets_at }

fn full_board() -> Board { board_with(hillside(), nets_at([("a1", :w), ("b1", :n)])) }

test "a net needs open ground" {
  var board = Board.new(hillside())
  expect board.hang(at(each("e1", "a4")), :w) fails :off_the_map(_)
  expect board.hang(at("a3"), :w) fails :on_a_cistern(_)
}

test "with no nets left, one can be turned but none added" {
  var board = full_board()
  expect board.hang(at("c1"), :w) fails :no_nets_left
  board.hang(at("a1"), :se)
  expect board.nets == nets_at([("a1", :se), ("b1", :n)])
}

test "a net that's taken down can be hung again" {
  var board = full_board()
  expect board.take_down(at("c1")) fails :no_net_at(_)
  board.take_down(at("a1"))
  board.hang(at("c1"), :w)
  expect board.nets == nets_at([("b1", :n), ("c1", :w)])
}

test "a net is carried to free ground, and turned only if asked" {
  var board = full_board()
  expect board.carry(at("a1"), at("b1"), none) fails :taken(_)
  expect board.carry(at("a1"), at("c3"), none) fails :on_a_cistern(_)
  expect board.carry(at("d1"), at("d2"), none) fails :no_net_at(_)
  board.carry(at("a1"), at("d2"), none)
  board.carry(at("b1"), at("b1"), :sw)
  expect board.nets == nets_at([("d2", :w), ("b1", :sw)])
}
