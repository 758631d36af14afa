import ./samples { at }

fn advice(line: Str) -> Text {
  _ = parse(line) catch bad { return bad.advice }
  "accepted"
}

test "a net can be hung in several ways" {
  expect parse(each("hang c2 nw", "turn c2 north-west", "  C2\tNW ")) == :hang(at("c2"), :nw)
}

test "a move may turn the net" {
  expect parse("move c2 d3") == :carry(at("c2"), at("d3"), none)
  expect parse("move c2 d3 e") == :carry(at("c2"), at("d3"), :e)
}

test "some commands have a second name" {
  expect parse(each("look", "map")) == :look
  expect parse(each("help", "?")) == :help
  expect parse(each("quit", "exit")) == :quit
}

test "a slip gets advice" {
  expect advice("hang c2") == "Write it like this: hang c2 nw"
  expect advice("b4") == "Write it like this: b4 nw"
  expect advice("wind west") == "Write it like this: wind 1"
  expect advice("remove 2c") == "2c isn't a square, such as c2."
  expect advice("c2 up") == "A net faces N, NE, E, SE, S, SW, W or NW."
  expect advice(each("dance", "clear c2")) == "That isn't a command. Type help to list them."
}

test "no line panics" (line: Text) { _ = advice(line) }
