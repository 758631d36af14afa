import random
import ./exhaustive_search { every_layout, serves, wins }
import ./mountains
import ./pruned_search
import ./puzzle_file
import ./random_mountains { tiny_mountain }

fn told(file: Str) -> List<Text> {
  puzzle = puzzle_file.parse(file)
  of(puzzle).lines(puzzle)
}

fn by_trying_all(puzzle: Puzzle) -> Survey {
  layouts = every_layout(puzzle)
  sizes = layouts.filter(nets => wins(puzzle, nets)).map(nets => nets.size)
  if sizes.min() is some(fewest) {
    return :winnable(fewest, min(sizes.count(size => size == fewest), 101))
  }

  cisterns = List.filled_by(puzzle.cisterns.size, at => Size(at))
  :unwinnable(cisterns.filter(at => not layouts.any(nets => serves(puzzle, nets, at))))
}

test "a survey matches trying every layout" {
  has_pipes = each(false, true)
  var rng = random.new(2), winnable = 0, unserved = 0, not_at_once = 0
  for _ in 0..400 {
    puzzle = tiny_mountain(edit rng, has_pipes)
    expected = by_trying_all(puzzle)
    expect of(puzzle) == expected
    match expected {
      :unwinnable([]) => not_at_once += 1
      :unwinnable(_) => unserved += 1
      else => winnable += 1
    }
  }

  expect winnable > 100 and unserved > 50 and not_at_once > 10
}

test "with too little effort, a survey gives up and never says anything else" {
  var rng = random.new(3), given_up = 0
  for _ in 0..100 {
    puzzle = tiny_mountain(edit rng)
    for left in 0..4000 by 50 {
      survey = with_effort(puzzle, Effort { left })
      if survey == :too_big { given_up += 1 } else { expect survey == of(puzzle) }
    }
  }

  expect 1000 < given_up < 7000
}

test "each of the game's mountains needs all its nets" {
  puzzle = mountains.all()[each(0..7)]
  expect of(puzzle) == :winnable(puzzle.net_count, pruned_search.winning_layouts(puzzle).size)
}

test "100 ways are counted, and more aren't" {
  // Each square but the cistern's wins with one net, head-on.
  rules = "cistern Well a1 needs 60\nwind N 100 heights 0 to 999\nnets 1\n"
  slope = List.filled_by(101, height => "{height}").join(" ")
  expect told("{rules}{slope}")
    == ["This mountain can be won with 1 net and no fewer, in 100 ways."]
  expect told("{rules}{slope} 101")
    == ["This mountain can be won with 1 net and no fewer, in more than 100 ways."]
}

test "each cistern that can't be served is named, in the table's order" {
  file = """
    0 8 0 8 1 0
    cistern Well f1 needs 1
    cistern Kitchen a1 needs 61
    cistern Goats c1 needs 60
    wind N 100 heights 7 to 9
    nets 1
    """
  expect told(file) == [
    "This mountain can't be won with 1 net.",
    "No layout gives Well its share in every wind.",
    "No layout gives Kitchen its share in every wind.",
  ]
}

test "a mountain may have no open ground, or the most nets and the largest shares" {
  expect told("5\ncistern Well a1 needs 1\nwind N 100 heights 0 to 9\nnets 1000") == [
    "This mountain can't be won with 1,000 nets.",
    "No layout gives Well its share in every wind.",
  ]

  most = Int.max_value()
  cisterns = "cistern Well a1 needs {most}\ncistern Goats d1 needs {most}"
  expect told("0 1 1 0\n{cisterns}\nwind N 2 heights 0 to 9\nnets {most}").size == 3
}

test "a survey that gives up says only that" {
  expect Survey.too_big.lines(mountains.all()[0]) == ["This mountain is too big to survey."]
}
