// Reads one line that the player typed.
import ./compass { Direction }
import ./square { Square }
import ./terrain { Terrain }

pub type Command =
  | hang(Square, Direction)
  | carry(Square, Square, Direction?)
  | take_down(Square)
  | clear
  | undo
  | look
  | wind(Int)
  | hint
  | survey
  | mountains
  | mountain(Int)
  | next
  | rules
  | help
  | quit

pub data BadCommand { advice: Text }

pub const help = """
  hang c2 nw     hang a net at c2 facing north-west, or turn the one that's there
  c2 nw          the same, for short
  move c2 d3     move a net, and with a direction after it, turn it too
  remove c2      take a net down
  clear          take all the nets down
  undo           take back your last change
  look           show the mountain and the yields again
  wind 1         follow one wind's mist across the mountain
  hint           get a nudge toward a layout that wins
  survey         learn the fewest nets that win, and in how many ways
  mountains      list the mountains
  mountain 3     go to a mountain, leaving the nets on this one where they are
  next           go to the next mountain
  rules          explain how mist, nets and water behave
  quit           leave the game
  """

// The map only decides what advice a slip gets. A command may name a square that's off it.
pub fn parse(line: Str, terrain: Terrain) -> Command {
  lowered = line.lower_ascii()
  match lowered.words().list() {
    ["hang" | "turn", square, facing] => :hang(read_square(square), read_direction(facing))
    ["hang" | "turn", ..] => fail usage("hang c2 nw")
    ["move", from, to] => :carry(read_square(from), read_square(to), none)
    ["move", from, to, facing] => :carry(read_square(from), read_square(to), read_direction(facing))
    ["move", ..] => fail usage("move c2 d3")
    ["remove", square] => :take_down(read_square(square))
    ["remove", ..] => fail usage("remove c2")
    ["clear"] => :clear
    ["undo"] => :undo
    ["look" | "map"] => :look
    ["wind", number] => :wind(number.to_int() else fail usage("wind 1"))
    ["wind", ..] => fail usage("wind 1")
    ["hint"] => :hint
    ["survey"] => :survey
    ["mountains"] => :mountains
    ["mountain", number] => :mountain(number.to_int() else fail usage("mountain 3"))
    ["mountain", ..] => fail usage("mountain 3")
    ["next"] => :next
    ["rules"] => :rules
    ["help" | "?"] => :help
    ["quit" | "exit"] => :quit
    [first, facing] if Square.parse(first) is some(square) => :hang(square, read_direction(facing))
    [word] => fail lone_word(word, terrain)
    else => fail not_a_command()
  }
}

// The advice for one word that's no command. The order matters, because any letters and digits read
// as a square, even wind1. It's taken for one if it's on this map, and otherwise only if a space
// wouldn't make it a command.
fn lone_word(word: Str, terrain: Terrain) -> BadCommand {
  square = Square.parse(word)
  if square is some(place) and terrain.has(place) { return usage("{word} nw") }
  if with_missing_space(word) is some(spaced) { return usage(spaced) }
  if square is none { return not_a_command() }
  BadCommand {
    advice: "{word} isn't a command or a square on this map. Type help to list the commands.",
  }
}

// Turns "wind1" into "wind 1", and "mountain3" into "mountain 3".
fn with_missing_space(word: Str) -> Text? {
  for name in ["wind", "mountain"] {
    digits = word.strip_prefix(name) else continue
    if digits.size > 0 and digits.bytes.all(byte => byte.is_digit()) { return "{name} {digits}" }
  }

  none
}

fn usage(example: Str) -> BadCommand { BadCommand { advice: "Write it like this: {example}" } }

fn not_a_command() -> BadCommand {
  BadCommand { advice: "That isn't a command. Type help to list them." }
}

fn read_square(word: Str) -> Square {
  Square.parse(word) else fail BadCommand { advice: "{word} isn't a square, such as c2." }
}

fn read_direction(word: Str) -> Direction {
  Direction.parse(word) else fail BadCommand { advice: "A net faces N, NE, E, SE, S, SW, W or NW." }
}
