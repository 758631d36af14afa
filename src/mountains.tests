import ./compass { Direction }
import ./harvest { judge }
import ./pruned_search
import ./wind { Nets }

test "the mountains come in order" {
  expect all().map(puzzle => puzzle.title) == [
    "First Drops",
    "The Norther",
    "Three Thirsts",
    "Back and Forth",
    "Low Cloud",
    "The Turning Wind",
    "The Whole Village",
  ]
}

test "every mountain has an answer that wins, and that needs all of its nets" {
  for puzzle in all() {
    expect judge(puzzle, puzzle.answer).is_win and puzzle.answer.size == puzzle.net_count
    for square, _ in puzzle.answer {
      var fewer = copy puzzle.answer
      _ = fewer.swap_remove(square)
      expect not judge(puzzle, fewer).is_win
    }
  }
}

test "no mountain has a pipe" { expect all().all(puzzle => puzzle.pipes.is_empty()) }

fn mountain(number: Size) -> Puzzle { all()[number - 1] }

fn has_robbery(puzzle: Puzzle, nets: Nets) -> Bool {
  judge(puzzle, nets).harvests.any(harvest => not harvest.gust.losses.is_empty())
}

test "mountain 1 is never won with one net in the other's shadow" {
  puzzle = mountain(1)
  winning = pruned_search.winning_layouts(puzzle)
  expect not winning.is_empty() and not winning.any(nets => has_robbery(puzzle, nets))
}

test "mountain 3 has one net for each of three cisterns" {
  expect mountain(3).cisterns.size == 3 and mountain(3).net_count == 3
}

test "mountain 4 can't be won without a robbery" {
  puzzle = mountain(4)
  winning = pruned_search.winning_layouts(puzzle)
  expect not winning.is_empty() and winning.all(nets => has_robbery(puzzle, nets))
}

test "when mountain 4 is won, whoever is robbed at noon is the robber at midnight" {
  puzzle = mountain(4)
  for nets in pruned_search.winning_layouts(puzzle) {
    gusts = judge(puzzle, nets).harvests.map(harvest => harvest.gust)
    (noon, midnight) = (gusts[0], gusts[1])
    expect not noon.losses.is_empty()
    for loss in noon.losses {
      expect midnight.robberies.any(robbery => robbery.robber == loss.victim)
    }
  }
}

test "mountain 5's thickest mist misses its peaks" {
  puzzle = mountain(5)
  thickest = puzzle.winds.max_by(wind => wind.drops) else panic("no wind")
  expect puzzle.terrain.rows.flatten().any(height => height > thickest.high)
}

test "on mountain 6, one wind slips past a net however it's turned" {
  facing = each(Direction.all)
  expect mountain(6).winds.count(wind => wind.angle(facing) == :edge_on) == 1
}

test "mountain 7 has six nets, and only one layout wins it" {
  puzzle = mountain(7)
  expect puzzle.net_count == 6
  expect pruned_search.winning_layouts(puzzle) == [puzzle.answer]
}

// So the test above would notice if the mountain were made easier.
test "mountain 7 would have hundreds of winning layouts if its Well needed 20" {
  var puzzle = mountain(7)
  puzzle.cisterns[1].share = 20
  expect puzzle.cisterns[1].name == "Well"
    and 200 <= pruned_search.winning_layouts(puzzle).size < 1000
}
