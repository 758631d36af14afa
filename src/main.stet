// Plays the game on standard input and output, a whole line at a time.
import cli
import io
import printf
import system
import ./game { Game }
import ./mountains
import ./puzzle { Puzzle }
import ./puzzle_file { Mistake }

// Nets in the Mist, a puzzle about hanging fog nets so that a village drinks in every wind.
data Options {
  file: cli.File?,  // a mountain of your own, to play in place of the game's
}

Options is cli.Cli { file as "FILE" }

// Some lines repeat what was typed or what a file holds, which mustn't act on the terminal.
fn show(lines: [Text]) {
  if lines.is_empty() { return }
  for line in lines { Console.print(printf.replace_control_chars(line)) }
  Console.print("")
}

fn play(puzzles: [Puzzle]) {
  var game = Game.new(puzzles), input = io.stdin()
  show(game.welcome())
  while not game.is_over {
    line = input.read_line() else break
    show(game.respond(line.utf8_lossy()))
  }
}

fn report_mistake(file: cli.File, mistake: Mistake) -> u8 {
  place = if mistake.line_number is some(number) { "{file.text()}:{number}" } else { file.text() }
  io.report(2, "nets: {system.unquoted_line("{place}: {mistake.message}")}")
}

fn main() -> u8 {
  options = cli.read<Options>("nets") catch e { return cli.report(e) }
  puzzles: List<Puzzle> = if options.file is some(file) {
    text = io.read_text(file.path()) catch e { return io.report(2, "nets: {e}") }
    [puzzle_file.parse(text) catch mistake { return report_mistake(file, mistake) }]
  } else {
    mountains.all()
  }

  play(puzzles) catch e { return io.report(2, "nets: {e}") }
  0
}
