import random
import ./compass { Direction }
import ./mountains
import ./samples { at, blame_in, hillside, nets_at, plateau }
import ./wind { Angle, Nets }

fn after(lines: [Str]) -> Game {
  var game = Game.new([hillside()])
  for line in lines { _ = game.respond(line) }
  game
}

test "each change shows the new yields, and the last net wins" {
  var game = after([])
  expect game.respond("b1 nw").last() == "You have 1 net left to hang."
  expect game.respond("c1 nw").has("* In wind 1, b1 starves c1 of 16 drops, and Goats is 16 short.")
  expect game.respond("move c1 c2").last()
    == "Every cistern gets its share in every wind. The village drinks!"
}

test "the whole screen is as README.md shows it, and look shows it again" {
  var game = Game.new(mountains.all())
  _ = game.respond("b2 w")
  screen = game.respond("d2 w")
  expect screen.join("\n") == """
    Heights and nets     Where water runs
       a  b  c  d  e        a  b  c  d  e
    1  3  5  6  5  3     1  ·  ·← ·→ ·→ ·
    2  4  8| 9  8| 4     2  w↓ w← ·↑ g→ g↓
    3  2  6  6  7  2     3  w↓ w← g↓ g→ g↓
    4  0W 3  4  3  1G    4  W  w← g→ g→ G

    Wind                       1
      blows from               W
      mist at heights        7-9
      drops in each lane     100
    Came in                  400
    Drifted away             316
    Caught                    84
      b2 facing W, to Well    60
      d2 facing W, to Goats   24*
    Well needs 60             60
    Goats needs 60            24!

    * In wind 1, b2 starves d2 of 36 drops, and Goats is 36 short.
    ! Goats goes short in wind 1.
    All your nets are up. Try moving or turning one.
    """
  expect game.respond("look") == screen
}

test "a mountain begins with its story" {
  var game = Game.new([Puzzle { ..hillside(), story: ["It's dry.", "Very dry."] }])
  expect game.respond("mountain 1")
    == ["== Mountain 1 of 1: Hillside ==", "It's dry.", "Very dry.", ""] + game.respond("look")
}

test "a refused command says why, and changes nothing" {
  var game = after(["b1 nw"])
  expect game.respond("z9 w") == ["z9 is off the map."]
  expect game.respond("a3 w") == ["A net can't stand on the cistern at a3."]
  expect game.respond("remove a1") == ["There's no net at a1."]
  expect game.respond("wind 3") == ["There's no wind 3. This mountain has 2 winds."]
  expect game.board().nets == nets_at([("b1", :nw)])
}

test "a net can't be moved onto another" {
  var game = after(["b1 nw", "c1 w"])
  expect game.respond("move b1 c1") == ["There's already a net at c1."]
}

test "undo takes back one real change at a time" {
  var game = after(["b1 nw", "b1 nw", "a3 w", "c1 w", "clear", "clear", "undo"])
  expect game.board().nets == nets_at([("b1", :nw), ("c1", :w)])
  for _ in 0..2 { _ = game.respond("undo") }
  expect game.board().nets.is_empty()
  expect game.respond("undo") == ["There's nothing to undo."]
}

test "a wind's scene ends with its account" {
  var game = after(["b1 nw"])
  expect game.respond("wind 2").last() == "40 caught + 360 drifted away = 400 that came in."
}

test "a wind's scene draws that wind's mist" {
  var game = after(["b1 nw"])
  expect game.respond("wind 2").join("\n").starts_with("""
    Wind 2 blows from the N, with mist at heights 6 to 9.

    Heights and nets    Drops in the mist ↓
       a  b  c  d              a    b    c    d
    1  7  8/ 8  8         1  100  100/ 100  100
    2  5  6  6  6         2    ·   60  100  100
    3  1W 3  2G 1         3    ·W   ·    ·G   ·
    """)
  expect game.respond("wind 0") == ["There's no wind 0. This mountain has 2 winds."]
}

test "each of a mountain's winds has its own scene" {
  var game = Game.new(mountains.all())
  _ = game.respond("mountain 7")
  expect [1, 2, 3, 4].map(number => copy game.respond("wind {number}")[0]) == [
    "Wind 1 blows from the W, with mist at heights 6 to 9.",
    "Wind 2 blows from the S, with mist at heights 4 to 7.",
    "Wind 3 blows from the SW, with mist at heights 5 to 9.",
    "Wind 4 blows from the E, with mist at heights 4 to 7.",
  ]
}

test "the rules that are shown give the grips that are played" {
  var game = after([])
  expect game.respond("rules")
    .join(" ")
    .contains(
      "catches {Angle.head_on.grip}% of the drops that reach it head-on, {Angle.slanting.grip}% at a slant"
    )
}

test "the rules explain pipes and their mark" {
  var game = after([])
  shown = game.respond("rules").join(" ")
  expect shown.contains("goes straight to its cistern") and shown.contains("= is a pipe")
}

test "every example in the help is a command" {
  var game = after([])
  examples = game.respond("help").map(line => copy line.cut_text("  ").0)
  expect examples.size == 15
  for example in examples { expect command.parse(example, hillside().terrain) succeeds }
}

test "each mountain keeps its own nets and its own undo" {
  var game = Game.new([hillside(), Puzzle { ..hillside(), title: "Twin" }])
  _ = game.respond("b1 nw")
  expect game.respond("c2 nw").last() == "Type next for the next mountain."
  expect game.respond("next").first() == "== Mountain 2 of 2: Twin =="
  expect game.respond("undo") == ["There's nothing to undo."]
  expect game.respond("mountains") == ["  1. Hillside (won)", "> 2. Twin"]
  expect game.respond("next") == ["There's no mountain after this one."]
  expect game.respond("mountain 0") == ["There's no mountain 0. Type mountains to list them."]
  _ = game.respond("mountain 1")
  expect game.board().nets == nets_at([("b1", :nw), ("c2", :nw)])
}

test "the game is only finished when every mountain is won" {
  var game = Game.new([hillside(), hillside()])
  for line in ["next", "b1 nw"] { _ = game.respond(line) }
  expect game.respond("c2 nw").last() == "Mountain 1 is still dry. Type mountain 1 to go there."
  for line in ["mountain 1", "b1 nw"] { _ = game.respond(line) }
  expect game.respond("c2 nw").last()
    == "You've won every mountain. Nobody here will go thirsty again."
}

const verbs: List<Text> = [
  "", "move", "remove", "undo", "clear", "hint", "survey", "look", "wind", "mountain",
]

const operands: List<Text> = [
  "", "", "a1", "b1", "c2", "a3", "zz9223372036854775807", "w", "nw", "1", "2",
  "-9223372036854775808",
]

test "whatever is typed, undo leads back to a bare mountain" (lines: List<(u8, u8, u8)>) {
  var game = after(["b1 nw"])
  for (verb, first, second) in lines {
    words = [operands[Int(first) % operands.size], operands[Int(second) % operands.size]]
    _ = game.respond("{verbs[Int(verb) % verbs.size]} {words.join(" ")}")
  }

  for _ in 0..=lines.size { _ = game.respond("undo") }
  expect game.board().nets.is_empty()
}

// Each has the number of the column that it would name.
const stems: List<(Text, Int)> = [
  ("a", 1),
  ("c", 3),
  ("d", 4),
  ("z", 26),
  ("aa", 27),
  ("ab", 28),
  ("wind", 410_700),
  ("hint", 147_076),
  ("removeb", 5_626_110_180),
  ("mountain", 109_303_527_932),
]

test "a lone square is told to add a facing just if that wouldn't be refused as off the map" (
  seed: u32,
) {
  var rng = random.new(seed)
  sizes = List.filled_by(2, _ => ([3, 4, 26, 27][rng.below(4)], rng.between(3, 5)))
  puzzles = sizes.map(((width, depth)) => Puzzle { ..hillside(), terrain: plateau(width, depth) })
  var game = Game.new(puzzles)
  for number, size in sizes {
    _ = game.respond("mountain {number + 1}")
    for (stem, column) in stems {
      row = rng.between(1, 6)
      digits = row.zero_pad(rng.between(1, 2))
      word = "{stem}{digits}"
      reply = game.respond(if rng.below(2) == 0 { word } else { " {word.upper_ascii()} " })
      is_on_map = column <= size.0 and row <= size.1
      expected = if is_on_map {
        "Write it like this: {word} nw"
      } else if stem is "wind" | "mountain" {
        "Write it like this: {stem} {digits}"
      } else {
        "{word} isn't a command or a square on this map. Type help to list the commands."
      }

      if reply[0].strip_prefix("Write it like this: ") is some(advised) {
        var follower = copy game
        expect not follower.respond(advised)[0].ends_with("is off the map.")
      }

      expect reply == [expected]
    }
  }
}

// A plain model of one hillside's nets and undo, which calls nothing of the board's.
type Model { nets: Nets = Map(), past: List<Nets> = [] }

const ground: List<Text> = ["b1", "c1", "c2"]

fn Model.become(edit self, take nets: Nets) {
  if nets != @nets and nets.size <= 2 { @past.push(replace(edit @nets, nets)) }
}

// Makes a random change, which may be one that's refused, and returns the line that asks for it.
fn Model.play(edit self, edit rng: random.Rng) -> Text {
  names = ground + ["a3", "e1"]  // The last two are a cistern, and a square that's off the map.
  from = names[rng.below(names.size)]
  to = names[rng.below(names.size)]
  facing = [Direction.nw, :se, :w][rng.below(3)]
  var nets = copy @nets
  match rng.below(10) {
    0..=3 => {
      nets[at(to)] = facing
      if ground.has(to) { @become(nets) }
      "hang {to} {facing.label}"
    }
    4..=6 => {
      turns = rng.below(2) == 0
      if nets.swap_remove(at(from)) is some(faced) and ground.has(to) and not nets.has(at(to)) {
        nets[at(to)] = if turns { facing } else { faced }
        @become(nets)
      }

      "move {from} {to} {if turns { facing.label } else { "" }}"
    }
    7 => {
      _ = nets.swap_remove(at(from))
      @become(nets)
      "remove {from}"
    }
    8 => {
      if @past.pop() is some(earlier) { @nets = earlier }
      "undo"
    }
    else => {
      @become(Map())
      "clear"
    }
  }
}

// Of the layouts that are played here, only slanting nets at b1 and c2 win.
fn Model.is_won(self) -> Bool {
  ["b1", "c2"].all(name => @nets.get(at(name)) is some(:nw | :se))
}

test "a long sitting on two mountains matches a plain model" {
  var rng = random.new(1), game = Game.new([hillside(), hillside()])
  var models = [Model {}, Model {}], current = 0, wins = 0
  for _ in 0..2000 {
    if rng.below(10) == 0 {
      current = rng.below(2)
      _ = game.respond("mountain {current + 1}")
    }

    _ = game.respond(models[current].play(edit rng))
    expect game.respond("mountains").map(line => line.ends_with("(won)"))
      == models.map(model => model.is_won())
    expect game.respond("look").any(line => line.ends_with("The village drinks!"))
      == models[current].is_won()
    expect game.attempts.map(attempt => attempt.board.nets) == models.map(model => model.nets)
    if models[current].is_won() { wins += 1 }
  }

  expect wins > 20
}

// Rounding leaves f5 with 1 drop whichever of the other five is taken down. Alone, it catches 60.
test "a net that's starved by several others, and by no one of them, is still shown as starved" {
  var game = Game.new(mountains.all())
  for line in ["mountain 7", "a5 w", "b5 w", "c5 w", "d5 w", "e5 w"] { _ = game.respond(line) }
  blame = "a5, b5, c5, d5 and e5 together starve f5 of 59 drops, and Well is 54 short."
  screen = game.respond("f5 w")
  expect screen.has("  f5 facing W, to Well     1*    0     40    72")
  expect screen.has("* In wind 1, {blame}")
  expect game.respond("wind 1").has("* {blame}")
}

test "the table tells of each net's whole loss, and a wind of what each robber costs it" {
  var game = Game.new(mountains.all())
  for line in ["mountain 7", "a5 w", "b5 w", "c5 w", "d5 w"] { _ = game.respond(line) }
  expect blame_in(game.respond("e5 w")) == [
    "* In wind 1, a5 robs b5 of 36 drops, but Goats has enough.",
    "* In wind 1, a5 and b5 together rob c5 of 51 drops, but Goats has enough.",
    "* In wind 1, a5, b5 and c5 together starve d5 of 56 drops, and Well is 55 short.",
    "* In wind 1, a5, b5, c5 and d5 together starve e5 of 59 drops, and Well is 55 short.",
    "* In wind 4, e5, d5, c5 and b5 together starve a5 of 70 drops, and Goats is 12 short.",
    "* In wind 4, e5, d5 and c5 together starve b5 of 68 drops, and Goats is 12 short.",
    "* In wind 4, e5 and d5 together starve c5 of 60 drops, and Goats is 12 short.",
    "* In wind 4, e5 robs d5 of 44 drops, but Well has enough.",
  ]

  expect blame_in(game.respond("wind 1")) == [
    "* a5 robs b5 of 36 drops, but Goats has enough.",
    "* a5 robs c5 of 15 drops, but Goats has enough.",
    "* a5 starves d5 of 5 drops, and Well is 55 short.",
    "* a5 starves e5 of 3 drops, and Well is 55 short.",
    "* b5 robs c5 of 15 drops, but Goats has enough.",
    "* b5 starves d5 of 5 drops, and Well is 55 short.",
    "* b5 starves e5 of 3 drops, and Well is 55 short.",
    "* c5 starves d5 of 5 drops, and Well is 55 short.",
    "* c5 starves e5 of 3 drops, and Well is 55 short.",
    "* d5 robs e5 of 3 drops, but both fill Well, which is 55 short.",
  ]
}

test "a net isn't said to starve the cistern that it fills" {
  var game = Game.new(mountains.all())
  for line in ["mountain 2", "a3 nw"] { _ = game.respond(line) }
  blame = "a3 robs b3 of 16 drops, but both fill Well, which is 16 short."
  expect blame_in(game.respond("b3 nw")) == ["* In wind 1, {blame}"]
  expect blame_in(game.respond("wind 1")) == ["* {blame}"]
}
