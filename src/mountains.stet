// The puzzles that come with the game, from the easiest to the hardest.
import ./puzzle { Puzzle }
import ./puzzle_file

const files = embed "../mountains/"

pub fn all() -> List<Puzzle> {
  files.map(((name, contents)) => {
    text = contents.utf8() else panic("{name} isn't UTF-8")
    puzzle_file.parse(text) catch mistake { panic("{name}: {mistake.message}") }
  })
}
