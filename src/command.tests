import ./samples { at, hillside, plateau }

fn parsed(line: Str) -> Command { parse(line, hillside().terrain) }

fn advice(line: Str) -> Text {
  _ = parsed(line) catch bad { return bad.advice }
  "accepted"
}

test "a net can be hung in several ways" {
  expect parsed(each("hang c2 nw", "turn c2 north-west", "  C2\tNW ")) == :hang(at("c2"), :nw)
}

test "a move may turn the net" {
  expect parsed("move c2 d3") == :carry(at("c2"), at("d3"), none)
  expect parsed("move c2 d3 e") == :carry(at("c2"), at("d3"), :e)
}

test "some commands have a second name" {
  expect parsed(each("look", "map")) == :look
  expect parsed(each("help", "?")) == :help
  expect parsed(each("quit", "exit")) == :quit
}

test "a slip gets advice" {
  expect advice("hang c2") == "Write it like this: hang c2 nw"
  expect advice("b3") == "Write it like this: b3 nw"
  expect advice("wind west") == "Write it like this: wind 1"
  expect advice("remove 2c") == "2c isn't a square, such as c2."
  expect advice("c2 up") == "A net faces N, NE, E, SE, S, SW, W or NW."
  expect advice(each("dance", "clear c2")) == "That isn't a command. Type help to list them."
}

test "a missing space is put back before any digits, and before nothing else" {
  digits = each("0", "007", "99999999999999999999")
  name = each("wind", "mountain")
  expect advice("{name}{digits}") == "Write it like this: {name} {digits}"
  expect advice(each("wind-1", "wind+1", "wind1x", "wind\u{661}", "z0", "wind1 a b"))
    == "That isn't a command. Type help to list them."
  expect advice("mountains3")
    == "mountains3 isn't a command or a square on this map. Type help to list the commands."
}

test "on a map that's wide enough, wind1 is a square" {
  terrain = plateau(at("wind1").column + 1, 1)
  expect parse("wind1", terrain) fails BadCommand { advice: "Write it like this: wind1 nw" }
  expect parse("wind2", terrain) fails BadCommand { advice: "Write it like this: wind 2" }
}

test "no line panics" (line: Text) { _ = advice(line) }
