// These tests run the real main on a simulated machine.
import server/scenarios { CommandResult, run_command }
import ./samples { hillside_file }

fn with_game(scene: fn()) {
  files = [("hill", hillside_file), ("typo", "nets 2\nwind W"), ("empty", "")]
  scenarios.run(main, autostart: false, files: files.map(x => (x.0, x.1.bytes)), scene)
}

test "a mountain from a file can be played to a win" with scenarios {
  with_game(() => {
    played = run_command("hill", input: "b1 nw\r\n\nc2 nw")
    expect played.exit_code == 0 and played.stderr == ""
    expect played.stdout.contains("== Mountain 1 of 1: Hillside ==\n")
    expect played.stdout.ends_with("The village drinks!\n\n")
  })
}

test "with no file, the game begins on its first mountain" with scenarios {
  with_game(() => {
    played = run_command("", input: "b2 w\nd2 w\nmove d2 d3\n").stdout
    expect played.contains("== Mountain 1 of 7: First Drops ==\n")
    expect played.contains("* In wind 1, b2 starves d2 of 36 drops, and Goats is 36 short.\n")
    expect played.ends_with("The village drinks!\nType next for the next mountain.\n\n")
  })
}

test "nothing after quit is played" with scenarios {
  with_game(() => {
    expect run_command("hill", input: "quit\nb1 nw\n") == run_command("hill")
  })
}

test "control characters aren't echoed to the terminal" with scenarios {
  with_game(() => {
    expect run_command("hill", input: "remove \u{1b}c\n").stdout
      .ends_with("\u{fffd}c isn't a square, such as c2.\n\n")
  })
}

test "a file that can't be played is refused" with scenarios {
  with_game(() => {
    expect run_command("typo") == CommandResult {
      exit_code: 2,
      stderr: "nets: typo:2: expected a line like: wind NW 100 heights 4 to 7\n",
    }

    expect run_command("empty")
      == CommandResult { exit_code: 2, stderr: "nets: empty: there's no row of heights\n" }
    expect run_command("lost")
      == CommandResult { exit_code: 2, stderr: "nets: \"lost\": no such file or folder\n" }
  })
}

test "hints give a net's place, and then its facing" with scenarios {
  with_game(() => {
    played = run_command("", input: "hint\nb2 n\nhint\n").stdout
    expect played.contains("\nTry a net at b2.\n")
    expect played.ends_with("\nTry turning the net at b2 to face W.\n\n")
  })
}

const ridge = """
  4 8 7 3
  2 7 8 1
  cistern Well a2 needs 40
  cistern Goats d2 needs 40
  wind W 100 heights 7 to 9
  wind N 100 heights 5 to 8
  nets 2
  """

fn play_file(text: Str, input: Str = "") -> CommandResult {
  scenarios.write_file("mine", text)
  run_command("mine", input: input)
}

test "a repeated title or answer is refused at the second line" with scenarios {
  with_game(() => {
    expect play_file("title The Ridge\n{ridge}\ntitle The Ridge\n")
      == CommandResult { exit_code: 2, stderr: "nets: mine:9: the title was already given\n" }
    expect play_file("{ridge}\nanswer b1 N\nanswer c2 NW\nanswer B1 NW\n") == CommandResult {
      exit_code: 2,
      stderr: "nets: mine:10: the answer already has a net at b1\n",
    }
  })
}

test "each tab inside a title or a story is shown as one space" with scenarios {
  with_game(() => {
    file = "title The\tRidge\nstory Two cisterns\t\tshare\nstory\tone ridge.\t\n{ridge}"
    played = play_file(file, "mountains\n").stdout
    expect played.contains("== Mountain 1 of 1: The Ridge ==\nTwo cisterns  share\none ridge.\n\n")
    expect played.ends_with("\n> 1. The Ridge\n\n")
  })
}

test "other control characters in a title or a story don't reach the terminal" with scenarios {
  with_game(() => {
    expect play_file("title The\u{1b}Ridge\nstory Two\u{b}cisterns\u{c}share\n{ridge}").stdout
      .contains(": The\u{fffd}Ridge ==\nTwo\u{fffd}cisterns\u{fffd}share\n")
  })
}
