import ./samples { at, hillside, hillside_file, nets_at, piped_hillside }

fn complaint(text: Str) -> Text {
  _ = parse(text) catch found { return found.message }
  "accepted"
}

fn complaint_about(line: Str) -> Text { complaint("{hillside_file}\n{line}") }

test "a file gives its puzzle" {
  expect parse(hillside_file) == hillside()
  expect parse("\u{feff}# From Windows\r\n\r\n" + hillside_file.replace("\n", "\r\n")) == hillside()
}

test "a story and an answer are kept" {
  puzzle = parse("story It's dry.\n{hillside_file}\nanswer b1 nw\nanswer c2 nw")
  expect puzzle.story == ["It's dry."]
  expect puzzle.answer == nets_at([("b1", :nw), ("c2", :nw)])
}

test "a story keeps all of its lines, even a blank one" {
  expect parse("story It's dry.\nstory\n{hillside_file}\nstory Very dry.").story
    == ["It's dry.", "", "Very dry."]
}

test "the title may be left out" {
  expect parse(hillside_file.replace("title Hillside", "")).title == "Untitled"
}

test "a mistake says which line it's on" {
  expect parse("# A comment\n\nnets many") fails Mistake { line_number: some(3), .. }
}

test "a bad line is explained" {
  expect complaint_about("1 2 3") == "this row has 3 heights, but the first has 4"
  expect complaint_about("1 2 3 4 5") == "this row has 5 heights, but the first has 4"
  expect complaint_about("1 2 3 -4") == "-4 isn't a whole number"
  expect complaint_about("1 2 3 99999999999999999999") == "99999999999999999999 is too large"
  expect complaint_about("nets 3") == "the number of nets was already given"
  expect complaint_about("wind W 100") == "expected a line like: wind NW 100 heights 4 to 7"
  expect complaint_about("wind up 9 heights 1 to 2") == "up isn't a compass point, such as NW"
  expect complaint_about("wind W 9 heights 2 to 1") == "the mist's lower height has to come first"
  expect complaint_about("wind W 1000000001 heights 1 to 2")
    == "a wind can bring at most a billion drops to a lane"
  expect complaint_about("cistern Inn d3 needs 0") == "expected 1 or more, and not 0"
  expect complaint_about("cistern Inn 3d needs 1") == "3d isn't a square, such as c4"
  expect complaint_about("cistern Inn a3 needs 1") == "Well is already on that square"
  expect complaint_about("cistern Inn e1 needs 1") == "the cistern Inn is off the map"
  expect complaint_about("cistern inn d3 needs 1")
    == "a cistern's name has to begin with a capital letter"
  expect complaint_about("cistern Garden d3 needs 1")
    == "Goats and Garden begin alike, so the map couldn't tell them apart"
}

test "a second title is refused, whatever the two say" {
  (first, second) = (each("Untitled", "Hillside"), each("Untitled", "Hillside"))
  expect complaint("title {first}\ntitle {second}") == "the title was already given"
}

test "a second answer for one square is refused, however it's spelled and whichever way it faces" {
  again = "answer {each("b1", "B1", "b01")} {each("nw", "se", "n", "up")}"
  expect complaint_about("answer b1 nw\nanswer c2 nw\n{again}")
    == "the answer already has a net at b1"
}

test "a name is refused if the map has no small letter of its own for it" {
  expect complaint_about("cistern Irmak b3 needs 1\ncistern İnek d3 needs 1")
    == "Irmak and İnek begin alike, so the map couldn't tell them apart"
  expect complaint_about("cistern 𝐈nn d3 needs 1")
    == "𝐈 has no small letter, which the map needs to show what drains to 𝐈nn"
}

test "a pipe's line may come anywhere, and several pipes may go to one cistern" {
  expect parse("pipe D2 to Goats\n{hillside_file}") == piped_hillside("d2", 1)
  expect parse("pipe d1 to Well\n{hillside_file}\npipe c1 to Well").pipes
    == Map.of_pairs([(at("d1"), Size(0)), (at("c1"), Size(0))])
}

test "a pipe that can't be used is refused, by its square" {
  expect complaint_about("pipe e1 to Well") == "the pipe at e1 is off the map"
  expect complaint_about("pipe a4 to Well") == "the pipe at a4 is off the map"
  expect complaint_about("pipe a0 to Well") == "a0 isn't a square, such as c4"
  expect complaint_about("pipe c3 to {each("Well", "Goats")}")
    == "the pipe at c3 is on the cistern Goats"
  expect complaint_about("pipe d1 to Old Well") == "expected a line like: pipe d1 to Well"
  expect complaint_about("pipe to Well") == "expected a line like: pipe c2 to Well"
}

test "a pipe's cistern has to be spelled exactly" {
  name = each("Goat", "goats", "GOATS", "G", "Goats.", "c3")
  expect complaint_about("pipe d1 to {name}")
    == "the pipe at d1 goes to {name}, but no cistern has that name"
}

test "a second pipe for one square is refused, however it's spelled and wherever it goes" {
  again = "pipe {each("d1", "D1", "d01")} to {each("Well", "Goats")}"
  expect complaint_about("pipe d1 to Well\n{again}") == "there's already a pipe at d1"
}

// Goats stands at 2, between d3 and the Well, which are both at 1.
test "a pipe may be level and pass under higher ground, but can't lift water" {
  expect complaint_about("pipe d3 to Well") == "accepted"
  expect complaint_about("pipe d3 to Goats")
    == "the pipe at d3 is lower than Goats, and water never runs uphill"
}

test "an answer is judged with the pipes, even those that come after it" {
  expect complaint_about("answer b1 nw\nanswer d2 nw") == "the answer doesn't win"
  expect complaint_about("answer b1 nw\nanswer d2 nw\npipe d2 to Goats") == "accepted"
  expect complaint_about("answer b1 nw\nanswer c2 nw\npipe c2 to Well") == "the answer doesn't win"
}

test "a puzzle needs all of its parts" {
  expect complaint("") == "there's no row of heights"
  expect complaint("2 1") == "there's no cistern"
  expect complaint("2 1\ncistern Inn b1 needs 1") == "there's no wind"
  expect complaint(hillside_file.replace("nets 2", "")) == "the number of nets isn't given"
}

test "an answer has to be playable, and has to win" {
  expect complaint_about("answer b1 nw\nanswer c1 nw") == "the answer doesn't win"
  expect complaint_about("answer b1 nw\nanswer c2 nw\nanswer d1 w")
    == "the answer can't be played. There are no nets left to hang."
}

test "a damaged file is read or refused, and never panics" (position: u8, patch: Text, cut: u8) {
  file = "{hillside_file}\nanswer b1 nw\nanswer c2 nw{each("", "\npipe d3 to Well")}"
  start = Int(position) % file.size
  _ = complaint(file[..start] + patch + file[min(start + Int(cut) % 4, file.size)..])
}
