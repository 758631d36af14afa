// These tests run the real main on a simulated machine. After the helpers, they're grouped by
// subject: playing, slips, files, blame, surveys and hints, and pipes.
import server/scenarios { CommandResult, run_command }
import ./samples { blame_in, hillside_file }

const ridge = """
  4 8 7 3
  2 7 8 1
  cistern Well a2 needs 40
  cistern Goats d2 needs 40
  wind W 100 heights 7 to 9
  wind N 100 heights 5 to 8
  nets 2
  """

// In place of a mountain's file, this plays the game's own seven.
const no_file: Str? = none

fn run(arguments: Str, files: [(Str, [u8])] = [], input: Str = "") -> CommandResult {
  var played = CommandResult {}
  scenarios.run(main, autostart: false, files: files, () => {
    played = run_command(arguments, input: input)
  })

  played
}

fn sitting(file: Str?, input: Str = "") -> CommandResult {
  text = file else return run("", input: input)
  run("mine", [("mine", text.bytes)], input)
}

// The reply to each line of a sitting that ends well. A reply may have blank lines in it, so this
// finds where each one ends by playing the sitting just that far.
fn replies(file: Str?, input: Str) -> List<Text> {
  var found = List<Text>(), typed = "", printed = sitting(file).stdout
  for line in input.trim_suffix("\n").split('\n') {
    typed += "{line}\n"
    played = sitting(file, typed)
    expect played.exit_code == 0 and played.stderr == "" and played.stdout.starts_with(printed)
    found.push(played.stdout.trim_prefix(printed).trim_suffix("\n\n"))
    printed = played.stdout
  }

  found
}

// The replies that don't draw the map.
fn remarks(file: Str?, input: Str) -> List<Text> {
  replies(file, input).filter(reply => not reply.contains("Heights and nets"))
}

fn last_blame(file: Str, input: Str) -> List<Text> {
  reply = replies(file, input).last() else panic("nothing was typed")
  blame_in(reply.lines().map(line => copy line))
}

// ---- Playing ----

test "with no file, the game begins on its first mountain" with scenarios {
  played = sitting(no_file, "b2 w\nd2 w\nmove d2 d3\n").stdout
  expect played.contains("== Mountain 1 of 7: First Drops ==\n")
  expect played.contains("* In wind 1, b2 starves d2 of 36 drops, and Goats is 36 short.\n")
  expect played.ends_with("The village drinks!\nType next for the next mountain.\n\n")
}

test "a mountain from a file can be played to a win" with scenarios {
  played = sitting(hillside_file, "b1 nw\r\n\nc2 nw")
  expect played.exit_code == 0 and played.stderr == ""
  expect played.stdout.contains("== Mountain 1 of 1: Hillside ==\n")
  expect played.stdout.ends_with("The village drinks!\n\n")
}

test "nothing after quit is played" with scenarios {
  expect sitting(hillside_file, "quit\nb1 nw\n") == sitting(hillside_file)
}

test "commands may be spelled and spaced in several ways" with scenarios {
  loose = "HANG B1 West\r\n\r\nturn b1 south-east\r\n  c1\tn \r\nmove c1 c2 ne\r\nmap\r\n"
  plain = "b1 w\nb1 se\nc1 n\nmove c1 c2 ne\nlook\nmountains\nnext\n"
  expect sitting(ridge.replace("\n", "\r\n"), "{loose}mountains\r\nnext\r\nquit\r\nlook\r\n")
    == sitting(ridge, plain)
  expect remarks(ridge, plain) == ["> 1. Untitled (won)", "There's no mountain after this one."]
}

test "undo brings back the screen from before each real change" with scenarios {
  said = replies(ridge, "clear\nundo\nb1 nw\nc1 w\nc1 w\nremove b1\nclear\nundo\nundo\nundo\n")
  (bare, only_b1, both, only_c1) = (said[0], said[2], said[3], said[5])
  expect both.contains("\n* In wind 1, b1 starves c1 of 24 drops, and Goats is 4 short.\n")
  expect only_c1.contains("\n  c1 facing W, to Goats   60     0\n")
  expect said[1] == "There's nothing to undo."
  expect said[4..] == [both, only_c1, bare, only_c1, both, only_b1]
}

test "a mountain is only won while its layout wins" with scenarios {
  input = "b2 w\nd3 w\nnext\nundo\nmountains\nmountain 8\nmountain 1\nundo\nmountains\n"
  said = replies(no_file, input)
  expect said[2].starts_with("== Mountain 2 of 7: The Norther ==\n")
  expect said[3] == "There's nothing to undo."
  expect said[4].starts_with("  1. First Drops (won)\n> 2. The Norther\n")
  expect said[5] == "There's no mountain 8. Type mountains to list them."
  expect said[6].ends_with(said[1]) and said[7] == said[0]
  expect said[8].starts_with("> 1. First Drops\n  2. The Norther\n")
}

test "the last mountain may be won first" with scenarios {
  said = replies(no_file, "mountain 7\nf3 w\nd5 n\nf5 w\nc2 ne\nf4 ne\ne1 n\nnext\nmountains\n")
  expect said[6].ends_with("""
    * In wind 3, d5 robs f3 of 16 drops, but Kitchen has enough.
    Every cistern gets its share in every wind. The village drinks!
    Mountain 1 is still dry. Type mountain 1 to go there.
    """)
  expect said[7] == "There's no mountain after this one."
  expect said[8].ends_with("  6. The Turning Wind\n> 7. The Whole Village (won)")
}

test "a wide mountain is played with its drawings one below the other" with scenarios {
  file = """
    0 1 2 3 4 5 6 7 8 9 8 5 3 1
    cistern Well a1 needs 60
    cistern Goats n1 needs 60
    wind N 100 heights 8 to 9
    nets 2
    """
  said = replies(file, "j1 n\nh1 n\nwind 1\nmove h1 i1\n")
  expect said[2] == """
    Wind 1 blows from the N, with mist at heights 8 to 9.

    Heights and nets
       a  b  c  d  e  f  g  h  i  j  k  l  m  n
    1  0W 1  2  3  4  5  6  7- 8  9- 8  5  3  1G

    Drops in the mist ↓
           a    b    c    d    e    f    g    h    i    j    k    l    m    n
      1    ·W   ·    ·    ·    ·    ·    ·    ·- 100  100- 100    ·    ·    ·G

    h1 stands below the mist.
    j1 meets 100 drops head-on, and catches 60: j1 > k1 > l1 > m1 > n1, Goats.
    60 caught + 1340 drifted away = 1400 that came in.
    """
  expect said[3].contains("\n\nWhere water runs\n") and said[3].ends_with("The village drinks!")
}

// ---- Slips ----

test "a line that's refused says why, and leaves nothing to undo" with scenarios {
  refused = [
    ("c2 nw", "There are no nets left to hang."),
    ("a2 w", "A net can't stand on the cistern at a2."),
    ("move b1 c1", "There's already a net at c1."),
    ("move b1 e1", "e1 is off the map."),
    ("move b2 e1", "There's no net at b2."),
    ("remove d1", "There's no net at d1."),
    ("move b1", "Write it like this: move c2 d3"),
    ("remove 1b", "1b isn't a square, such as c2."),
    ("b1 up", "A net faces N, NE, E, SE, S, SW, W or NW."),
    ("wind 3", "There's no wind 3. This mountain has 2 winds."),
  ]

  input = "b1 nw\nc1 w\n{refused.map(((line, _)) => line).join("\n")}\nundo\n"
  said = replies(ridge, input)
  expect said[2..said.size - 1] == refused.map(((_, reason)) => copy reason)
  expect said.last() == said.first()
}

test "a command that lacks its space isn't taken for a square" with scenarios {
  expect replies(no_file, "wind1\nMountain5\nWIND12\nwind0\nwind\nremoveB2\nfoo\nundo\n") == [
    "Write it like this: wind 1",
    "Write it like this: mountain 5",
    "Write it like this: wind 12",
    "Write it like this: wind 0",
    "Write it like this: wind 1",
    "removeb2 isn't a command or a square on this map. Type help to list the commands.",
    "That isn't a command. Type help to list them.",
    "There's nothing to undo.",
  ]
}

test "a square is only told to add a facing if it's on the current map" with scenarios {
  input = "e4\ne5\nG2\ng2 nw\n"
  expect replies(no_file, input) == [
    "Write it like this: e4 nw",
    "e5 isn't a command or a square on this map. Type help to list the commands.",
    "g2 isn't a command or a square on this map. Type help to list the commands.",
    "g2 is off the map.",
  ]

  expect replies(no_file, "{input}mountain 5\nG2\n").last() == "Write it like this: g2 nw"
}

test "control characters aren't echoed to the terminal" with scenarios {
  expect sitting(hillside_file, "remove \u{1b}c\n").stdout
    .ends_with("\u{fffd}c isn't a square, such as c2.\n\n")
}

// ---- Files ----

test "a file that can't be played is refused" with scenarios {
  files = [("typo", "nets 2\nwind W".bytes), ("empty", "".bytes)]
  expect run("typo", files) == CommandResult {
    exit_code: 2,
    stderr: "nets: typo:2: expected a line like: wind NW 100 heights 4 to 7\n",
  }

  expect run("empty", files)
    == CommandResult { exit_code: 2, stderr: "nets: empty: there's no row of heights\n" }
  expect run("lost", files)
    == CommandResult { exit_code: 2, stderr: "nets: \"lost\": no such file or folder\n" }
}

test "a short row is refused at its line, and an answer that loses at none" with scenarios {
  expect sitting(ridge.replace("2 7 8 1", "2 7 8")) == CommandResult {
    exit_code: 2,
    stderr: "nets: mine:2: this row has 3 heights, but the first has 4\n",
  }

  expect sitting("{ridge}\nanswer b1 NW\nanswer c1 NW\n")
    == CommandResult { exit_code: 2, stderr: "nets: mine: the answer doesn't win\n" }
}

test "a repeated title or answer is refused at the second line" with scenarios {
  expect sitting("title The Ridge\n{ridge}\ntitle The Ridge\n")
    == CommandResult { exit_code: 2, stderr: "nets: mine:9: the title was already given\n" }
  expect sitting("{ridge}\nanswer b1 N\nanswer c2 NW\nanswer B1 NW\n")
    == CommandResult { exit_code: 2, stderr: "nets: mine:10: the answer already has a net at b1\n" }
}

test "each tab inside a title or a story is shown as one space" with scenarios {
  file = "title The\tRidge\nstory Two cisterns\t\tshare\nstory\tone ridge.\t\n{ridge}"
  played = sitting(file, "mountains\n").stdout
  expect played.contains("== Mountain 1 of 1: The Ridge ==\nTwo cisterns  share\none ridge.\n\n")
  expect played.ends_with("\n> 1. The Ridge\n\n")
}

test "other control characters in a title or a story don't reach the terminal" with scenarios {
  expect sitting("title The\u{1b}Ridge\nstory Two\u{b}cisterns\u{c}share\n{ridge}").stdout
    .contains(": The\u{fffd}Ridge ==\nTwo\u{fffd}cisterns\u{fffd}share\n")
}

// ---- Blame ----

test "two nets that fill one cistern are told so, unless it has enough" with scenarios {
  file = """
    1 5 6
    cistern Well a1 needs 80
    wind W 100 heights 5 to 9
    wind E 200 heights 5 to 9
    nets 2
    """
  expect last_blame(file, "b1 nw\nc1 nw\n") == [
    "* In wind 1, b1 robs c1 of 16 drops, but both fill Well, which is 16 short.",
    "* In wind 2, c1 robs b1 of 32 drops, but Well has enough.",
  ]

  expect last_blame(file, "b1 nw\nc1 nw\nwind 1\n")
    == ["* b1 robs c1 of 16 drops, but both fill Well, which is 16 short."]
}

test "a net is starved if any robber that the line names fills another cistern" with scenarios {
  file = """
    1 5 6 4 0
    cistern Well a1 needs 60
    cistern Goats e1 needs 40
    wind W 100 heights 4 to 9
    nets 3
    """
  expect last_blame(file, "b1 w\nc1 w\nd1 w\n") == [
    "* In wind 1, b1 starves c1 of 36 drops, and Goats is 7 short.",
    "* In wind 1, b1 and c1 together starve d1 of 51 drops, and Goats is 7 short.",
  ]

  expect last_blame(file, "b1 w\nc1 w\nd1 w\nwind 1\n") == [
    "* b1 starves c1 of 36 drops, and Goats is 7 short.",
    "* b1 starves d1 of 15 drops, and Goats is 7 short.",
    "* c1 robs d1 of 15 drops, but both fill Goats, which is 7 short.",
  ]
}

test "robbers that all fill the victim's cistern are named from upwind, without one that's edge-on"
    with scenarios {
  file = "1 5 6 7 8\ncistern Well a1 needs 100\nwind E 100 heights 5 to 9\nnets 4\n"
  expect last_blame(file, "e1 e\nd1 n\nc1 e\nb1 e\n") == [
    "* In wind 1, e1 and c1 together rob b1 of 51 drops, but all fill Well, which is 7 short.",
    "* In wind 1, e1 robs c1 of 36 drops, but both fill Well, which is 7 short.",
  ]
}

test "blame is in the table's order, and nets that fill no cistern share none" with scenarios {
  file = """
    1 5 6
    0 4 7
    cistern Well a1 needs 90
    wind W 100 heights 4 to 9
    wind N 100 heights 4 to 9
    nets 4
    """
  expect last_blame(file, "b2 nw\nc2 nw\nb1 nw\nc1 nw\n") == [
    "* In wind 1, b1 robs c1 of 16 drops, but both fill Well, which is 26 short.",
    "* In wind 1, b2 robs c2 of 16 drops, which would only soak away.",
    "* In wind 2, b1 robs b2 of 16 drops, which would only soak away.",
    "* In wind 2, c1 robs c2 of 16 drops, which would only soak away.",
  ]
}

test "a net that would catch nothing alone isn't blamed" with scenarios {
  file = """
    0 9 8 7 0
    cistern Well a1 needs 1
    cistern Goats e1 needs 2
    wind W 2 heights 7 to 9
    nets 3
    """
  blame = "c1 robs d1 of 1 drop, but both fill Goats, which is 1 short."
  expect last_blame(file, "b1 nw\nc1 w\nd1 w\n") == ["* In wind 1, {blame}"]
  expect last_blame(file, "b1 nw\nc1 w\nd1 w\nwind 1\n") == ["* {blame}"]
}

// Alone, b1 would catch a drop in wind 2 and none in wind 1, and d1 would catch one in both.
test "a net is blamed in each wind where it could catch, even if it's robbed of it all"
    with scenarios {
  file = """
    0 9 8 7 6 0
    cistern Well a1 needs 1
    cistern Goats f1 needs 2
    wind W 2 heights 6 to 9
    wind W 3 heights 6 to 9
    nets 4
    """
  expect last_blame(file, "b1 nw\nc1 w\nd1 w\ne1 w\n") == [
    "* In wind 1, c1 robs d1 of 1 drop, but both fill Goats, which is 1 short.",
    "* In wind 1, c1 and d1 together rob e1 of 1 drop, but all fill Goats, which is 1 short.",
    "* In wind 2, b1 and c1 together starve d1 of 1 drop, and Goats is 1 short.",
    "* In wind 2, b1, c1 and d1 together starve e1 of 1 drop, and Goats is 1 short.",
  ]

  expect last_blame(file, "b1 nw\nc1 w\nd1 w\ne1 w\nwind 1\n") == [
    "* c1 robs d1 of 1 drop, but both fill Goats, which is 1 short.",
    "* c1 and d1 together rob e1 of 1 drop, but all fill Goats, which is 1 short.",
  ]
}

// ---- Surveys and hints ----

test "a survey ignores the nets that are up" with scenarios {
  input = "survey\nmountain 5\nsurvey\nmountain 7\na1 n\nb2 w\nc3 nw\nd4 ne\ne5 w\nf3 e\nsurvey\n"
  expect remarks(no_file, input) == [
    "This mountain can be won with 2 nets and no fewer, in 1 way.",
    "This mountain can be won with 4 nets and no fewer, in 8 ways.",
    "This mountain can be won with 6 nets and no fewer, in 1 way.",
  ]
}

test "a survey says why a mountain can't be won, and a hint only that it can't" with scenarios {
  too_thirsty = """
    3 8 8 2 9
    1 2 3 0 4
    cistern Well a2 needs 60
    cistern Goats d2 needs 200
    wind W 100 heights 8 to 9
    nets 3
    """
  one_lane = """
    0 8 9 8 0
    cistern Well a1 needs 60
    cistern Goats e1 needs 40
    wind W 100 heights 7 to 9
    nets 3
    """
  lost = "This mountain can't be won with 3 nets."
  expect remarks(too_thirsty, "survey\nhint\n")
    == ["{lost}\nNo layout gives Goats its share in every wind.", lost]
  expect remarks(one_lane, "survey\nb1 w\nhint\n")
    == ["{lost}\nEach cistern can get its share, but not all at once.", lost]
}

test "hints give a net's place, and then its facing" with scenarios {
  played = sitting(no_file, "hint\nb2 n\nhint\n").stdout
  expect played.contains("\nYou're 2 changes from a win. Try a net at b2.\n")
  expect played.ends_with("\nYou're 2 changes from a win. Try turning the net at b2 to face W.\n\n")
}

test "a mountain with no answer has hints" with scenarios {
  expect remarks(ridge, "hint\nb1 w\nhint\nb1 nw\nhint\nc2 se\nhint\nsurvey\n") == [
    "You're 2 changes from a win. Try a net at b1.",
    "You're 2 changes from a win. Try turning the net at b1 to face NE.",
    "You're 1 change from a win. Try a net at c2.",
    "This layout already wins.",
    "This mountain can be won with 2 nets and no fewer, in 8 ways.",
  ]
}

test "a hint leads to the nearest win, and not to the mountain's answer" with scenarios {
  input = "mountain 5\ne1 ne\nd3 nw\ng2 ne\nf4 n\nhint\nf4 nw\nhint\n"
  expect remarks(no_file, input) == [
    "You're 1 change from a win. Try turning the net at f4 to face NW.",
    "This layout already wins.",
  ]

  file = "0 8 9\ncistern Well a1 needs 40\nwind W 100 heights 8 to 9\nnets 2\nanswer c1 W\n"
  expect remarks(file, "survey\nhint\nc1 n\nhint\n") == [
    "This mountain can be won with 1 net and no fewer, in 6 ways.",
    "You're 1 change from a win. Try a net at b1.",
    "You're 1 change from a win. Try turning the net at c1 to face NE.",
  ]
}

test "a hint moves the first net that's out of place to the first square that wants one"
    with scenarios {
  input = "mountain 7\na1 n\nb2 w\nc3 nw\nd4 ne\ne5 w\nf3 e\nhint\n"
  expect remarks(no_file, input) == ["You're 5 changes from a win. Try moving the net at a1 to e1."]
}

test "a spare net is taken down, or else moved before another is hung" with scenarios {
  file = ridge.replace("nets 2", "nets 3")
  expect remarks(file, "survey\nb1 nw\nb2 w\nc2 ne\nhint\nundo\nhint\n") == [
    "This mountain can be won with 2 nets and no fewer, in 8 ways.",
    "You're 1 change from a win. Try taking down the net at b2.",
    "You're 1 change from a win. Try moving the net at b2 to c2.",
  ]
}

test "with many ways to win, a hint turns a net before it hangs another" with scenarios {
  file = """
    0 1 2 3
    1 2 3 4
    2 3 4 5
    3 4 5 6
    cistern Well a1 needs 70
    wind W 100 heights 1 to 9
    nets 3
    """
  expect remarks(file, "survey\nd4 n\nhint\n") == [
    "This mountain can be won with 2 nets and no fewer, in more than 100 ways.",
    "You're 2 changes from a win. Try turning the net at d4 to face NE.",
  ]
}

// ---- Pipes ----

// Without a pipe, c2 is a hollow.
const hollow = """
  8 9 8 7 6
  7 8 5 6 4
  3 6 7 4 3
  1 4 5 3 2
  cistern Well a4 needs 60
  cistern Goats e4 needs 60
  wind W 100 heights 8 to 9
  nets 2
  """

test "a pipe saves the catch that would soak into a hollow" with scenarios {
  played = sitting("{hollow}\npipe c2 to Goats", "b2 w\nwind 1\na1 w\n").stdout
  expect played.contains("\nb2 meets 100 drops head-on, and catches 60: b2 > c2, piped to Goats.\n")
  expect played.trim_end().ends_with("""
    Heights and nets     Where water runs
       a  b  c  d  e        a  b  c  d  e
    1  8| 9  8  7  6     1  w↓ g→ g↓ g→ g↓
    2  7  8| 5  6  4     2  w↓ g→ g= g→ g↓
    3  3  6  7  4  3     3  w↓ w← g→ g→ g↓
    4  1W 4  5  3  2G    4  W  w← g→ g→ G

    Wind                       1
      blows from               W
      mist at heights        8-9
      drops in each lane     100
    Came in                  400
    Drifted away             280
    Caught                   120
      a1 facing W, to Well    60
      b2 facing W, to Goats   60
    Well needs 60             60
    Goats needs 60            60

    Every cistern gets its share in every wind. The village drinks!
    """)
}

test "nets on two pipes to one cistern both fill it" with scenarios {
  file = "pipe c2 to Goats\npipe a2 to Goats\n{hollow}"
    .replace("a4 needs 60", "a4 needs 40")
    .replace("e4 needs 60", "e4 needs 100")
    .replace("8 to 9", "5 to 9")
    .replace("nets 2", "nets 3")
  blame = "a2 robs c2 of 36 drops, but both fill Goats, which is 16 short."
  played = sitting(file, "c2 w\na2 w\nwind 1\n").stdout
  expect played.contains("\n2  7| 8  5| 6  4     2  g= g→ g= g→ g↓\n")
  expect played.contains("\n* In wind 1, {blame}\n")
  expect played.trim_end().ends_with("""
    a2 meets 100 drops head-on, and catches 60: a2, piped to Goats.
    c2 meets 40 drops head-on, and catches 24: c2, piped to Goats.
    * {blame}
    84 caught + 316 drifted away = 400 that came in.
    """)
}

test "water takes the first pipe that it meets" with scenarios {
  played = sitting("{hollow}\npipe c1 to Well\npipe c2 to Goats", "b1 w\nb2 w\nwind 1\n").stdout
  expect played.contains("\n1  8  9| 8  7  6     1  w↓ w→ w= g→ g↓\n")
  expect played.contains("The village drinks!")
  expect played.trim_end().ends_with("""
    b1 meets 100 drops head-on, and catches 60: b1 > c1, piped to Well.
    b2 meets 100 drops head-on, and catches 60: b2 > c2, piped to Goats.
    120 caught + 280 drifted away = 400 that came in.
    """)
}

test "an answer, a survey and the hints count piped water" with scenarios {
  file = hollow.replace("needs 60", "needs 40")
    + "\nwind N 100 heights 7 to 8\nanswer a1 NW\nanswer b2 NW\npipe c2 to Goats"
  expect remarks(file, "survey\nhint\na1 nw\nhint\nb2 w\nhint\n") == [
    "This mountain can be won with 2 nets and no fewer, in 4 ways.",
    "You're 2 changes from a win. Try a net at a1.",
    "You're 1 change from a win. Try a net at b2.",
    "You're 1 change from a win. Try turning the net at b2 to face NE.",
  ]
}

test "a file with a pipe that can't be used is refused" with scenarios {
  (lines, complaint) = each(
    ("pipe c2 to Goat", "mine: the pipe at c2 goes to Goat, but no cistern has that name"),
    ("pipe c2 to Goats\npipe c2 to Well", "mine:10: there's already a pipe at c2"),
    ("pipe e4 to Well", "mine: the pipe at e4 is on the cistern Goats"),
    ("pipe f2 to Goats", "mine: the pipe at f2 is off the map"),
    (
      "cistern Inn b1 needs 1\npipe c2 to Inn",
      "mine: the pipe at c2 is lower than Inn, and water never runs uphill",
    ),
  )
  expect sitting("{hollow}\n{lines}")
    == CommandResult { exit_code: 2, stderr: "nets: {complaint}\n" }
}
