# Cross-Stitch Needle Route

Plans the needle's route through a cross-stitch chart, saves an animated SVG of the front and the
back, and prints how many threads to cut of each color. The needle goes out along a row laying the
bottom diagonals, crosses them on the way back, and turns aside for crosses that it would strand.
Any backstitch is sewn last.

    stet build
    tmp/main charts/fox.txt tmp/fox.svg --thread 45 --jump 3

```text
Color       Crosses  Threads   To cut    Used
Fox orange      293       11   4.95 m  3.98 m
Rust             71        5   2.25 m  1.18 m
Snow            116        6   2.70 m  1.69 m
Bark             46        7   3.15 m  1.05 m
Moss             36        1   0.45 m  0.45 m
Gold              6        2   0.90 m  0.22 m
Total           568       32  14.40 m  8.57 m
```

Each color's lengths are rounded up to a centimeter, and the Total row adds up the figures above it.

Open the SVG in a browser. It's 16:9 and plays once, ready for a screen recorder. A viewer that
doesn't animate shows the finished piece. Each cross adds about 1 KB, or up to 3 KB if it needs its
own thread, so charts of many thousands of crosses play slowly.

| Option | Default | Meaning |
|-|-|-|
| `--thread CM` | 45 | The length that each thread is cut to |
| `--jump SQUARES` | 3 | The longest jump behind the cloth, in a straight line from hole to hole |
| `--tail CM` | 4 | What's kept at each end of a thread, for fastening |
| `--reuse CM` | off | The shortest leftover that's used for the color's next start |
| `--count N` | 14 | The cloth's squares to the inch |
| `--top NAME` | backslash | How the top diagonal slants: `backslash` or `slash` |
| `--speed N` | 8 | Diagonals or backstitches a second. The first thread of each kind goes at 2 or less, to show the method |

If the SVG goes to standard output, as with `/dev/stdout`, the table goes to standard error.

A file that already has something in it is replaced only if the name that you give ends in `.svg`, in
any capitals. Otherwise it's left untouched, and no count is printed. This goes by the name alone:
a chart that's named `old.svg` is replaced, and a video that's named `old.txt` isn't. New names, empty
files, pipes and devices can have any name, and standard output and error may be appended to a file.
The chart that's being read is never saved over, whatever its name.

It exits with 1 for a mistake in the chart, 2 for a bad option, a chart that can't be read or a file
that it won't replace, and 3 if it can't write.

## Charts

A chart is a text file with an optional title, a key, and rows of equal width. A line of the key has
a one-character symbol, ` = `, a CSS color and an optional name. A `.` is a blank square.
A second title is refused, even if it's the same as the first.

A blank row is written with `.` too. An empty line, or a line of only spaces, might mean a blank row
or only spacing, so a chart that has one anywhere between its first row and its last is refused.
Empty lines before the first row and after the last are skipped.

```text
title: Berry

r = #c0263a Berry red
g = seagreen

.gg
rr.
rr.
```

## Backstitch

`backstitch K: 0,0 3,0 3,2` draws a line in color `K`, from each hole to the next. A hole is
`COLUMN,ROW`, from `0,0` at the grid's top left corner to `WIDTH,HEIGHT` at its bottom right. Such
lines may stand anywhere below their color's key line, and aren't rows. A chart with only backstitch
still needs its grid.

A line is split into stitches at every hole that it passes exactly through. So `0,0 3,0` is three
stitches, `0,0 4,2` is two, and `0,0 7,1` is one. A stitch that's given twice in one color, either
way round, is sewn once. Backstitch may lie over crosses or bare cloth, and never counts as a cross's
diagonal.

These are mistakes in the chart, and are reported with their line's number:
- a symbol that isn't in the key above
- fewer than two holes, or the same hole twice running
- a hole that's badly written or off the grid
- a stitch that an earlier line gave to another color

Backstitch comes after all the crosses, in the key's order, on threads of its own. A line
is worked from end to end: the needle comes up one stitch ahead, and goes down where it last came up.
Where that would break a rule, the stitch is sewn the other way round. `--thread` is refused, with
exit 2, if it's too short for the longest backstitch and two tails.

A line is one `backstitch` line of the chart, whatever other lines it touches or crosses.
- A thread follows its line for as long as it can sew the next stitch.
- It joins a line in the middle only if it can't reach an end of what's left of it.
- The color's next start, newly cut or a leftover, goes back to the line that the last one was on, if
  any of it is unsewn.
- A thread isn't ended while it could go on to another backstitch of its color.

The count gets a `Backstitches` column, and a color's threads and lengths cover both kinds of stitch.
The video numbers them together, as in "Bark backstitch, thread 8 of 14". The second sample is the
fox with whiskers and an outline:

    tmp/main charts/fox-whiskers.txt tmp/fox-whiskers.svg

```text
Color       Crosses  Backstitches  Threads   To cut     Used
Fox orange      293             0       11   4.95 m   3.98 m
Rust             71             0        5   2.25 m   1.18 m
Snow            116             0        6   2.70 m   1.69 m
Bark             46           184       14   6.30 m   2.64 m
Moss             36             0        1   0.45 m   0.45 m
Gold              6             0        2   0.90 m   0.22 m
Total           568           184       39  17.55 m  10.16 m
```

## Leftovers

With `--reuse CM`, a thread that's fastened off with at least that much left makes the color's next
start, and no new thread is cut. Shorter leftovers are thrown away, and so is one that's too short for
two tails and the next cross or backstitch. None is kept for later, so each color's crosses and its
backstitch both begin on a newly cut thread. A `--reuse` that's longer than `--thread` reuses nothing.

A leftover is the length that the thread started with, less its stitches, jumps and two tails, rounded
down to a millimeter. On the usual settings, one lone cross leaves 36.1 cm. It's worked like any other
thread, with two tails of its own, and what it leaves may be used again in turn.

`Threads` and `To cut` cover only what's newly cut, while `Used` has the two tails of every start. The
video also counts only newly cut threads. It captions a leftover as in "Bark, rest of thread 2 of 8",
begins the gauge at its length, and sews it at the usual speed.

On the fox with whiskers, `--reuse 15` saves 12 of the 39 threads, or 5.40 m of the 17.55 m:

    tmp/main charts/fox-whiskers.txt tmp/fox-whiskers.svg --reuse 15

```text
Color       Crosses  Backstitches  Threads   To cut     Used
Fox orange      293             0        9   4.05 m   3.97 m
Rust             71             0        4   1.80 m   1.26 m
Snow            116             0        4   1.80 m   1.77 m
Bark             46           184        8   3.60 m   2.64 m
Moss             36             0        1   0.45 m   0.45 m
Gold              6             0        1   0.45 m   0.22 m
Total           568           184       27  12.15 m  10.31 m
```

`--reuse` may now and then cost a color one more thread, since leftovers change where its later
threads end. On the fox with whiskers, with `--thread 30 --count 16`, `--reuse 15` takes Fox orange
from 14 threads to 15, though the total falls.

## What's proved and what's tested

Proved of every route that's planned, for any chart and options. A thread here may be newly cut or a
leftover.
- Each cross of a color gets exactly two diagonals in that color, with the chosen slant on top. No
  other square gets a diagonal of it.
- Each backstitch of a color is sewn exactly once, in that color, and no other is sewn.
- Every thread sews something, and never both crosses and backstitch. It finishes each cross that it
  starts.
- The needle never comes up through the hole that it just went down, even with a new thread or color.
  This takes the colors in the key's order, first for their crosses and then for their backstitch.
- No jump is longer than `--jump`.
- A leftover comes only from the thread just before it, in the same color and kind of stitch. Its
  length is as given under Leftovers.
- The next start uses that leftover if it's at least as long as `--reuse`, and has room for two tails
  and its first cross or backstitch. Otherwise, or without `--reuse`, a new thread is cut.
- No thread runs out: its stitches, jumps and two tails fit in the length that it starts with.
- `--thread` is refused only if it's too short for one cross and two tails, or for the longest
  backstitch and two tails. Otherwise planning finishes with a route, unless memory runs out.

Proved of what's worked out from the route:
- A color's crosses and backstitches are counted exactly. "Threads" and "To cut" cover its newly cut
  threads. "Used" is its stitches and jumps, with two tails for every start. Both lengths are rounded
  up to a centimeter.
- Each number for the Total row is the sum of its column. "To cut" is never less than "Used", in any
  row.
- The gauge begins at the length that the thread starts with. Each later reading is what's left after
  a stitch, jump or tail, rounded down to a millimeter.
- In a caption's "thread 2 of 8", the 8 is the color's "Threads" in the count, and the 2 is between 1
  and 8. That the threads are numbered in order is only tested.

Proved of the command:
- It passes the seven options on to the planner and the picture as they were read, and makes only
  one plan.
- It saves to a file only after finding that it isn't the one that it read. That it touches no
  files but CHART, SVG, /dev/stdout and /dev/stderr is checked at run time, by the limits in
  package.stet.
- Unless the name that you gave ends in `.svg`, it saves there only after finding no file with
  something in it. That it doesn't refuse too much, and writes to the right stream, is only tested.

Where the proofs stop:
- The file is looked at just before it's saved. What another program puts there during the save may
  be replaced.
- Lengths are a model, which hasn't been measured on cloth. The thread lies straight, and uses a
  fifth of a square each time that it passes through. Each stitch and jump is rounded up to a
  thousandth of a square. Nothing is allowed for loose stitching, so a real thread may run short.
- The proofs begin with the chart and the options as they were read, and end with the route and its
  numbers. Nothing is proved of the table's text or the SVG. So it's only tested that the video's key
  and closing words agree with the count.

Only tested:
- Reading the chart and the options. Generated charts read back as they were drawn, or are refused
  for an empty line or an uneven indent in the grid. This includes splitting a line of backstitch
  into stitches, and finding its mistakes.
- That routes are neat and thrifty, and the same on every run.
- That a line of backstitch is worked from end to end, by the rules under Backstitch. They're checked
  at every stitch of generated lines that touch, cross and close into loops, but share no stitch.
- That a backstitch thread isn't ended while it could go on, and that backstitch doesn't change the
  crosses' route.
- That a `--reuse` longer than `--thread` reuses nothing.
- That the video sews the backstitch after the last cross, in the key's order.
- That the table and the SVG are written without a crash, and show the planned route.
  test/replay.py reads the SVG back, checks the rules above on its stitches, and works out from
  them the leftovers, the table, the key, the captions, the gauge, the back and the timing. It also
  checks the tints, and where things are on the page.
- That a title or a name keeps clear of what's beside it, by the widths of one font.

No test plays the SVG in a browser.
