# Nets in the Mist

Nets in the Mist is a placement puzzle that you play in a terminal. A village on a dry mountain gets
its water from mesh nets, which catch drops from the passing mist. You have a few nets, and you choose
where each one stands and which way it faces. You win when every cistern gets its share in every wind.
That's hard because each net thins the mist for those behind it. The game comes with seven mountains,
and you can write your own.

## How to play
Build the game with `stet build`, start it with `tmp/main`, and type one command on each line. The
next two examples pipe their commands in and keep the last lines, so you can run them as they're shown.
The first hangs two nets on mountain 1, at b2 and d2, both facing west:

    $ printf 'b2 w\nd2 w\n' | tmp/main | tail -n 23
    Heights and nets     Where water runs
       a  b  c  d  e        a  b  c  d  e
    1  3  5  6  5  3     1  ·  ·← ·→ ·→ ·
    2  4  8| 9  8| 4     2  w↓ w← ·↑ g→ g↓
    3  2  6  6  7  2     3  w↓ w← g↓ g→ g↓
    4  0W 3  4  3  1G    4  W  w← g→ g→ G

    Wind                       1
      blows from               W
      mist at heights        7-9
      drops in each lane     100
    Came in                  400
    Drifted away             316
    Caught                    84
      b2 facing W, to Well    60
      d2 facing W, to Goats   24*
    Well needs 60             60
    Goats needs 60            24!

    * In wind 1, b2 starves d2 of 36 drops, and Goats is 36 short.
    ! Goats goes short in wind 1.
    All your nets are up. Try moving or turning one.

The left map has each square's height. A capital letter is a cistern, and `|` is a net seen from above.
On the right map, an arrow shows which way water leaves a square, and a small letter shows which
cistern it reaches. A dot means that it reaches none.

The table has a column for each wind. Here d2 stands behind b2, so it catches 24 drops instead of 60,
and the Goats go short. Moving it out of b2's lane wins:

    $ printf 'b2 w\nd2 w\nmove d2 d3\n' | tmp/main | tail -n 3
    Every cistern gets its share in every wind. The village drinks!
    Type next for the next mountain.

| Command | What it does |
|-|-|
| `c2 nw` or `hang c2 nw` | Hangs a net at c2 facing north-west, or turns the one that's there. |
| `move c2 d3` | Moves a net. With a direction after it, it turns the net too. |
| `remove c2`, `clear` | Takes down one net, or all of them. |
| `undo` | Takes back your last change. |
| `look` | Shows the maps and the table again. |
| `wind 1` | Follows one wind's mist across the mountain. |
| `hint` | Gives a step toward a layout that wins. |
| `survey` | Says how few nets can win, and in how many ways. |
| `mountains`, `mountain 3`, `next` | Lists the mountains, goes to one, or goes to the next. |
| `rules`, `help` | Explains the rules and the symbols, or lists the commands. |
| `quit` | Leaves the game. |

## The rules
- Mist crosses the map in straight lanes, one square wide, from one of eight compass points. A wind
  brings the same number of drops into each lane, and only touches ground within its range of heights.
- A net catches 60% of the drops that reach it head-on, 40% at a slant and none edge-on, rounded
  down. It works from either side. What it catches is gone from the lane.
- The catch runs to the lowest of the four squares beside it, and on down until it meets a cistern.
  A tie goes to the first of north, east, south and west. With no lower square, it soaks away.
- On a mountain of your own, a pipe may take the water from a square straight to a cistern.
- You win when one layout gives every cistern its share in every wind.

## Who is to blame
A star marks each catch that's less than the net would catch alone. Under the table, each star has one
line, with the net's whole loss. It names all the nets in front: those upwind in its lane that would
catch at least one drop alone in that wind, even one that's robbed of it all.

    * In wind 1, b1 and c1 together starve d1 of 51 drops, and Goats is 7 short.

`wind 1` has a line for each robber instead, with what the victim would gain if that one net were
taken down. These needn't add up to the whole loss, since the other robbers would then catch more:

    * b1 starves d1 of 15 drops, and Goats is 7 short.
    * c1 robs d1 of 15 drops, but both fill Goats, which is 7 short.

If rounding leaves nothing to gain from any one net's going, it blames them together, as the table
does. In both views, a net is only "starved" if its cistern goes short, and a robber that the line
names doesn't fill that cistern too.

## Surveys and hints
`survey` ignores the nets that are up. It gives the fewest nets that win, and how many layouts win
with just that many, up to "more than 100". Turning a net right round makes no new layout.

    This mountain can be won with 4 nets and no fewer, in 8 ways.

If nothing wins, it names each cistern that no layout can serve, even with the others left short. If
there's none, it says that each can get its share, but not all at once.

    This mountain can't be won with 3 nets.
    No layout gives Goats its share in every wind.

`hint` gives the fewest changes from your layout to any that wins, and a step that brings you one
nearer. A change is one take-down, turn, move (which may also turn the net) or hang.

    You're 5 changes from a win. Try moving the net at a1 to e1.

Of the steps that would do, it prefers them in that order, then the first square by rows, and then the
first of N, NE, W and NW. It doesn't say how to face a net that you move or hang, so from N changes
away, a win takes at most 2N hints. If nothing wins, it gives the survey's first line.

### When they give up
Neither command takes more than five seconds longer than `look`, so on a big mountain they may give
up. Then `survey` says "This mountain is too big to survey.", and `hint` gives a step toward the
file's answer, with no count of changes. If the file has no answer, it says:

    This mountain is too big to work out a hint from this layout, and it came with no answer.
    Hints may start once you get nearer to a win.

- They never give up on the game's seven mountains, or on one with at most 36 squares, four nets and
  four winds.
- Elsewhere they stop after a fixed amount of work, a second or two's worth. It's counted and not
  timed, so the same mountain and layout get the same reply on any machine.
- A step toward the answer takes the answer's squares in the file's order. If it moves or takes down a
  net, that's the first of yours that's on none of those squares, by rows from north to south, and
  then from west to east.
- One may answer where the other gives up. Where there are very many ways to win, `hint` may only
  start counting once you're within a few changes of one. Once it has given a count, it doesn't give
  up while you follow it.

## A mountain of your own
Save this as ridge.txt, and play it with `tmp/main ridge.txt`.

    # The title, the story and the answer may be left out.
    title The Ridge
    story Two cisterns share one ridge.
    4 8 7 3
    2 7 8 1
    cistern Well a2 needs 40
    cistern Goats d2 needs 40
    wind W 100 heights 7 to 9
    wind N 100 heights 5 to 8
    nets 2
    answer b1 NW
    answer c2 NW

Rows of heights go from north to south. Each cistern's name is one word, with a capital initial whose
small letter no other has. A wind brings from 1 to a billion drops to a lane. A story may have
several lines, but there's only one `title`, one `nets` and one `answer` for each square. An answer
has to win, and is only used for hints when the mountain is too big to work out. A file with a mistake
is refused, with exit code 2.

### Pipes
A line like this, anywhere in the file, lays a pipe:

    pipe c2 to Goats

Water that reaches c2, or is caught there, then goes straight to Goats, instead of running on or
soaking away. It counts as any other water does. The pipe is buried, so it may be any length, and what
lies along its way doesn't matter. Several may go to one cistern. A net may stand on a pipe's square,
and a pipe does nothing to the mist. The game's seven mountains have none, and a player can't lay one.

The water map shows that square as the cistern's small letter and `=`, as in `g=`. In `wind 1`, the
water's course ends there:

    c2 meets 100 drops head-on, and catches 60: c2, piped to Goats.

Water never runs uphill, so the cistern has to be no higher than the pipe's square. A pipe is also a
mistake if it's off the map, on a cistern or on another pipe's square, or if no cistern's name is
spelled exactly so.

## What's proved
`stet prove` shows that these hold on a map of any size, for every wind and layout.

### The game's three rules
1. In every wind, the drops caught plus the drops that drift away equal the drops that came in.
2. Water never runs uphill. Each of its steps goes down, and no cistern is filled from ground below it.
   For a pipe, that rests on a check of its height, which runs each time that a mountain is read.
3. A layout is judged to win exactly when every cistern gets its share in every wind. A layout with no
   nets never wins.

### Mist and water
- A wind brings its drops in at each square of the upwind edge, and crosses each square once.
- Each net catches just what the rules say, from its height, its facing and the nets upwind. Nothing
  is caught without a net, or by one that stands above or below the mist.
- No net helps another, or changes a catch upwind or in another lane.
- Water steps to the lowest square beside it, with ties as the rules say. It stops at the first cistern
  or pipe, or where it can't go down. A pipe takes it to that pipe's cistern and no other.
- Each cistern holds exactly the catches of the nets that drain to it, and the rest soaks away.
- The cistern that's worked out for each square of the water map is the one that its water reaches.

### Blame
- A net counts as robbed just when it catches less than it would alone. It then has one loss, and that
  loss plus its catch is what it would catch alone.
- For `wind N`, a net is blamed, once, whenever taking it down would give another net more, and for
  just the drops that the other would gain. If no one net is to blame for a loss, the nets in front are
  blamed together, once, for all of it.
- The nets in front are those upwind that would catch a drop alone, and a robbed net always has one. A
  net that would catch nothing alone is never blamed, by itself or with others.
- A net is judged to be starved just when its cistern goes short and one of the robbers doesn't drain
  to it. If it goes short and they all do, they're judged to share it.

### Hanging nets
- There are never more nets than were given, and none is off the map or on a cistern.
- A net can be hung whenever the ground is open and one is left, turned or taken down wherever one
  stands, and moved to any open ground that has no other net.
- The net ends up where it was asked to, and a moved net keeps its facing unless it's given another. No
  other net changes, and nor does the mountain. A change that's refused leaves the layout as it was.

### Surveys and hints
- Neither `survey` nor `hint` changes your nets, your undo or which mountains are won.
- When a hint counts the changes, its step leads toward the layout that it aims for. It only disturbs
  a net that's out of place, only moves or hangs one on a free square where that layout has a net, and
  only hangs one if that layout has more nets than yours.
- A hint toward a file's answer is the same in whatever order your nets were hung. It only moves or
  takes down the first net, by rows, that's on none of the answer's squares.

## What's only tested
The proofs don't rule out a crash, and they don't cover what follows. `stet test --scripts` runs these
tests. Many of them compare the game with a slow model of its rules, which shares no code with it.

### What the proofs take from the code
The proofs trust which way each compass point leads, and how a square's height is looked up. So each
cistern's yield, each robbery and the verdict are also compared with the slow model on 4,000 random
mountains, and on 4,000 more with up to three pipes.

### Files, commands and the screen
- Reading a file and putting its mountain together are tested by example and with generated input,
  as is which files and pipes are refused. The one proved part is that checking a file's pipes loses
  none and adds none, and sends each to the cistern that it names.
- Reading a command, passing it on to the rules for nets, keeping the new layout, undo and which
  mountains count as won are compared with a plain model, over 2,000 random commands.
- The advice for a lone word such as `z9` or `wind1` is tested on maps of several sizes, and then
  followed, to see that it names no square that's off the map.
- Nothing is proved of the maps, words and names of squares that you see. The water map, the cisterns'
  rows, the stars and both views' lines of blame are read off the screen and compared with the slow
  model. That covers a line's words, the order of its robbers, and the order of the lines under the table.

### Finding wins
- That `survey` and `hint` are exact is only tested, which includes finding the nearest win and
  counting the changes to it. On hundreds of tiny mountains, surveys are compared with judging every
  layout by the slow model. On 240, hints are compared with trying every sequence of changes. Half of
  each are given pipes. On the game's seven, the wins that are found are compared with a second search.
- That the hints win within 2N is tested on all seven mountains, and on tiny ones with every facing
  and only just enough work allowed for the first hint.
- That the order of hanging changes neither a counted hint, nor whether `hint` gives up, is tested on
  60 tiny mountains, with varying amounts of work allowed.
- A mountain's answer is checked to win each time that its file is read. That the hints toward it lead
  to a win is tested on all seven mountains.
- The second search finds every winning layout of mountains 1, 4 and 7. None of mountain 1's has a
  robbery, all of mountain 4's do, and mountain 7 has just one. That search skips layouts that can't
  win, and is compared with trying them all on 40 tiny maps.

### Speed
Scripts play mountains of 250,000 squares, one with nearly as many pipes, and a lane of 400 nets,
against a time limit. Another asks for surveys and hints where they're slowest. It allows each 20
seconds, and the promised five seconds were measured by hand.
