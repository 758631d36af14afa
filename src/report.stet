// Tells the player what a layout yields, as lines of text.
import unicode
import ./board { Board }
import ./harvest { Harvest, Verdict }
import ./puzzle { Outlets, Puzzle }
import ./square { Square }
import ./wind { Wind }

// The yield under each wind, all that each robbed net has lost, and whether the layout wins.
pub fn summary(board: Board, verdict: Verdict) -> List<Text> {
  outlets = board.puzzle.outlets_of(board.nets)
  var lines = yield_table(board, outlets, verdict.harvests) + [""]
  for at, harvest in verdict.harvests {
    wind = board.puzzle.winds[at]
    for loss in harvest.gust.losses.sorted_by(loss => loss.victim.row_order()) {
      robbers = wind.nets_in_front(board.puzzle.terrain, board.nets, loss.victim)
      blame = accusation(board.puzzle, outlets, harvest, robbers, loss.victim, loss.drops)
      lines.push("* In wind {at + 1}, {blame}")
    }
  }

  lines.append(shortages(board.puzzle, verdict.harvests))
  lines.push(outcome(board, verdict))
  lines
}

// What each net does in one wind, where its catch goes, and what it costs each of the others.
pub fn wind_detail(board: Board, wind: Wind, harvest: Harvest) -> List<Text> {
  gust = harvest.gust
  outlets = board.puzzle.outlets_of(board.nets)
  var lines = List<Text>()
  for crossing in gust.crossings {
    square = crossing.square
    facing = board.nets.get(square) else continue
    height = board.puzzle.terrain.height(square)
    if not wind.wets(height) {
      lines.push(
        "{square.name()} stands {if height < wind.low { "below" } else { "above" }} the mist."
      )
      continue
    }

    meeting = "{square.name()} meets {drops(crossing.arrived)} {wind.angle(facing).words}"
    lines.push(
      if crossing.caught == 0 {
        "{meeting}, and catches none."
      } else {
        "{meeting}, and catches {crossing.caught}: {describe_course(board.puzzle, square)}."
      }
    )
  }

  for robbery in gust.robberies {
    robbers = [robbery.robber]
    blame = accusation(board.puzzle, outlets, harvest, robbers, robbery.victim, robbery.drops)
    lines.push("* {blame}")
  }

  for loss in gust.joint_losses() {
    robbers = wind.nets_in_front(board.puzzle.terrain, board.nets, loss.victim)
    blame = accusation(board.puzzle, outlets, harvest, robbers, loss.victim, loss.drops)
    lines.push("* {blame}")
  }

  lines.push("{gust.caught()} caught + {gust.drifted} drifted away = {gust.came_in} that came in.")
  lines
}

// There's a column for each wind. Each cell ends with one character, for a * or a !.
fn yield_table(board: Board, outlets: Outlets, harvests: [Harvest]) -> List<Text> {
  puzzle = board.puzzle
  winds = puzzle.winds
  var rows: List<List<Text>> = [
    row("Wind", List.filled_by(winds.size, at => "{at + 1} ")),
    row("  blows from", winds.map(wind => "{wind.from.label} ")),
    row("  mist at heights", winds.map(wind => "{wind.low}-{wind.high} ")),
    row("  drops in each lane", winds.map(wind => "{wind.drops} ")),
    row("Came in", harvests.map(harvest => "{harvest.gust.came_in} ")),
    row("Drifted away", harvests.map(harvest => "{harvest.gust.drifted} ")),
    row("Caught", harvests.map(harvest => "{harvest.gust.caught()} ")),
  ]

  for square in board.nets.keys().sorted_by(net => net.row_order()) {
    place = destination(puzzle, outlets[square])
    label = "  {square.name()} facing {board.nets[square].label}, to {place}"
    rows.push(row(label, harvests.map(harvest => catch_cell(harvest, square))))
  }

  for at, cistern in puzzle.cisterns {
    rows.push(
      row(
        "{cistern.name} needs {cistern.share}",
        harvests.map(
          harvest => flagged(harvest.filled[at], harvest.shortfall(puzzle, at) > 0, "!")
        ),
      )
    )
  }

  if harvests.any(harvest => harvest.soaked > 0) {
    rows.push(row("Soaked away", harvests.map(harvest => "{harvest.soaked} ")))
  }

  alignments =
    List.filled_by(winds.size + 1, at => if at == 0 { unicode.Align.left } else { :right })
  unicode.format_table(rows, alignments).lines().map(line => copy line.trim_end())
}

fn row(take label: Text, cells: List<Text>) -> List<Text> { [label] + cells }

fn flagged(number: Int, is_flagged: Bool, flag: Str) -> Text {
  "{number}{if is_flagged { flag } else { " " }}"
}

fn catch_cell(harvest: Harvest, net: Square) -> Text {
  crossing = harvest.gust.crossings.first_where(crossing => crossing.square == net)
    else panic("a gust crosses every square")
  flagged(crossing.caught, harvest.gust.losses.any(loss => loss.victim == net), "*")
}

fn destination(puzzle: Puzzle, outlet: Size?) -> Text {
  cistern = outlet else return "no cistern"
  puzzle.cisterns[cistern].name
}

fn describe_course(puzzle: Puzzle, from: Square) -> Text {
  course = puzzle.course(from)
  way = course.squares.map(square => square.name()).join(" > ")
  is_piped = course.squares.last() is some(end) and puzzle.pipes.has(end)
  "{way}, {if is_piped { "piped to " } else { "" }}{destination(puzzle, course.cistern)}"
}

fn accusation(
  puzzle: Puzzle,
  outlets: Outlets,
  harvest: Harvest,
  robbers: [Square],
  victim: Square,
  stolen: Int,
) -> Text {
  proved require puzzle.are_outlets(outlets)

  names = listed(robbers.map(square => square.name()))
  (robber, robs, starves, both) = if robbers.size == 1 {
    (names, "robs", "starves", "both")
  } else {
    ("{names} together", "rob", "starve", "all")
  }

  loss = "{victim.name()} of {drops(stolen)}"
  match harvest.harm(puzzle, outlets, robbers, victim) {
    :soaks_away => "{robber} {robs} {loss}, which would only soak away."
    :has_enough(at) => "{robber} {robs} {loss}, but {puzzle.cisterns[at].name} has enough."
    :shared(at) => {
      short = harvest.shortfall(puzzle, at)
      "{robber} {robs} {loss}, but {both} fill {puzzle.cisterns[at].name}, which is {short} short."
    }
    :starved(at) => {
      short = harvest.shortfall(puzzle, at)
      "{robber} {starves} {loss}, and {puzzle.cisterns[at].name} is {short} short."
    }
  }
}

fn shortages(puzzle: Puzzle, harvests: [Harvest]) -> List<Text> {
  var lines = List<Text>()
  for at, cistern in puzzle.cisterns {
    var dry_winds = List<Text>()
    for wind, harvest in harvests {
      if harvest.shortfall(puzzle, at) > 0 { dry_winds.push("{wind + 1}") }
    }

    if dry_winds.is_empty() { continue }
    winds = if dry_winds.size == 1 { "wind" } else { "winds" }
    lines.push("! {cistern.name} goes short in {winds} {listed(dry_winds)}.")
  }

  lines
}

// Joins words as in "a, b and c".
fn listed(words: [Text]) -> Text {
  require words.size > 0

  last = words.size - 1
  if last == 0 { words[0] } else { "{words[..last].join(", ")} and {words[last]}" }
}

fn outcome(board: Board, verdict: Verdict) -> Text {
  if verdict.is_win {
    return "Every cistern gets its share in every wind. The village drinks!"
  }

  if board.nets_left() == 0 { return "All your nets are up. Try moving or turning one." }
  "You have {board.nets_left().with_noun("net")} left to hang."
}

// `with_noun` would add commas, which the numbers beside this one don't have.
fn drops(count: Int) -> Text {
  if count == 1 { "1 drop" } else { "{count} drops" }
}
