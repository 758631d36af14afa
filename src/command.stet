// Reads one line that the player typed.
import ./compass { Direction }
import ./square { Square }

pub type Command =
  | hang(Square, Direction)
  | carry(Square, Square, Direction?)
  | take_down(Square)
  | clear
  | undo
  | look
  | wind(Int)
  | hint
  | survey
  | mountains
  | mountain(Int)
  | next
  | rules
  | help
  | quit

pub data BadCommand { advice: Text }

pub const help = """
  hang c2 nw     hang a net at c2 facing north-west, or turn the one that's there
  c2 nw          the same, for short
  move c2 d3     move a net, and with a direction after it, turn it too
  remove c2      take a net down
  clear          take all the nets down
  undo           take back your last change
  look           show the mountain and the yields again
  wind 1         follow one wind's mist across the mountain
  hint           get a nudge toward a layout that wins
  survey         learn the fewest nets that win, and in how many ways
  mountains      list the mountains
  mountain 3     go to a mountain, leaving the nets on this one where they are
  next           go to the next mountain
  rules          explain how mist, nets and water behave
  quit           leave the game
  """

pub fn parse(line: Str) -> Command {
  lowered = line.lower_ascii()
  match lowered.words().list() {
    ["hang" | "turn", square, facing] => :hang(read_square(square), read_direction(facing))
    ["hang" | "turn", ..] => fail usage("hang c2 nw")
    ["move", from, to] => :carry(read_square(from), read_square(to), none)
    ["move", from, to, facing] => :carry(read_square(from), read_square(to), read_direction(facing))
    ["move", ..] => fail usage("move c2 d3")
    ["remove", square] => :take_down(read_square(square))
    ["remove", ..] => fail usage("remove c2")
    ["clear"] => :clear
    ["undo"] => :undo
    ["look" | "map"] => :look
    ["wind", number] => :wind(number.to_int() else fail usage("wind 1"))
    ["wind", ..] => fail usage("wind 1")
    ["hint"] => :hint
    ["survey"] => :survey
    ["mountains"] => :mountains
    ["mountain", number] => :mountain(number.to_int() else fail usage("mountain 3"))
    ["mountain", ..] => fail usage("mountain 3")
    ["next"] => :next
    ["rules"] => :rules
    ["help" | "?"] => :help
    ["quit" | "exit"] => :quit
    [first, facing] if Square.parse(first) is some(square) => :hang(square, read_direction(facing))
    [first] if Square.parse(first) is not none => fail usage("{first} nw")
    else => fail BadCommand { advice: "That isn't a command. Type help to list them." }
  }
}

fn usage(example: Str) -> BadCommand { BadCommand { advice: "Write it like this: {example}" } }

fn read_square(word: Str) -> Square {
  Square.parse(word) else fail BadCommand { advice: "{word} isn't a square, such as c2." }
}

fn read_direction(word: Str) -> Direction {
  Direction.parse(word) else fail BadCommand { advice: "A net faces N, NE, E, SE, S, SW, W or NW." }
}
