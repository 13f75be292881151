# Cross-Stitch Needle Route

This program is for people who sell cross-stitch patterns and kits. You give it a chart, and it
plans a neat route for the needle. It saves a video that shows your customers how to stitch the
piece, front and back, and it prints how many threads to cut of each color.

## Try it

From this folder, build the program and run it on the sample chart of a fox. This run cuts each
thread to 45 cm, and allows jumps of up to 3 squares behind the cloth.

    stet build
    tmp/main charts/fox.txt tmp/fox.svg --thread 45 --jump 3

It saves the video as tmp/fox.svg, and prints this thread count:

```text
Color       Crosses  Threads   To cut    Used
Fox orange      293       11   4.95 m  3.98 m
Rust             71        5   2.25 m  1.18 m
Snow            116        6   2.70 m  1.69 m
Bark             46        7   3.15 m  1.05 m
Moss             36        1   0.45 m  0.45 m
Gold              6        2   0.90 m  0.22 m
Total           568       32  14.40 m  8.57 m
```

`Threads` is how many lengths to cut, and `To cut` is what they come to. `Used` is what goes into
the cloth, with a tail at each end of a thread for fastening. Each color's lengths are rounded up to
a centimeter, and the Total row adds up the figures above it.

**A real thread may run short.** The lengths are worked out, and haven't been measured on cloth.
They take the thread to lie straight, and to use a fifth of a square each time that it passes
through. Each stitch and jump is rounded up to a thousandth of a square, but nothing is allowed for
loose stitching.

The video is an animated SVG, so open it in a browser. The needle goes out along a row laying the
bottom diagonals, crosses them on the way back, and turns aside for crosses that it would strand.
Any backstitch is sewn last.

The video is 16:9 and plays once, ready for a screen recorder. A viewer that doesn't animate shows
the finished piece. Each cross adds about 1 KB, or up to 3 KB if it needs its own thread, so charts
of many thousands of crosses play slowly.

## Write your own chart

A chart is a text file with an optional title, a key, and rows of equal width. Here is a small one:

```text
title: Berry

r = #c0263a Berry red
g = seagreen

.gg
rr.
rr.
```

A line of the key has a one-character symbol, ` = `, a CSS color and an optional name. The colors
are stitched in the key's order. In the rows, each symbol is a cross of its color, and a `.` is a
blank square. A second title is refused, even if it's the same as the first.

A blank row is written with `.` too. An empty line, or a line of only spaces, might mean a blank row
or only spacing, so a chart that has one anywhere between its first row and its last is refused.
Empty lines before the first row and after the last are skipped.

## Options

Name the chart and then the video, as in `tmp/main CHART SVG`, and add any of these options.

| Option | Default | Meaning |
|-|-|-|
| `--thread CM` | 45 | The length that each thread is cut to |
| `--jump SQUARES` | 3 | The longest jump behind the cloth, in a straight line from hole to hole |
| `--tail CM` | 4 | What's kept at each end of a thread, for fastening |
| `--reuse CM` | off | The shortest leftover that's used for the color's next start |
| `--count N` | 14 | The cloth's squares to the inch |
| `--top NAME` | backslash | How the top diagonal slants: `backslash` or `slash` |
| `--speed N` | 8 | Diagonals or backstitches a second. The first thread of each kind goes at 2 or less, to show the method |

## Backstitch

Backstitch adds outlines and fine details. In a chart, `backstitch K: 0,0 3,0 3,2` draws a line in
color `K`, from each hole to the next. A hole is `COLUMN,ROW`, from `0,0` at the grid's top left
corner to `WIDTH,HEIGHT` at its bottom right. Such lines may stand anywhere below their color's key
line, and aren't rows. A chart with only backstitch still needs its grid.

A line is split into stitches at every hole that it passes exactly through. So `0,0 3,0` is three
stitches, `0,0 4,2` is two, and `0,0 7,1` is one. A stitch that's given twice in one color, either
way round, is sewn once. Backstitch may lie over crosses or bare cloth, and never counts as a
cross's diagonal.

A line is refused, with its number, if its symbol isn't in the key above, or if it has fewer than
two holes or the same hole twice running. It's also refused for a hole that's badly written or off
the grid, and for a stitch that an earlier line gave to another color.

Backstitch comes after all the crosses, in the key's order, on threads of its own. A line is worked
from end to end: the needle comes up one stitch ahead, and goes down where it last came up. Where
that would break a rule, the stitch is sewn the other way round. `--thread` is refused, with exit 2,
if it's too short for the longest backstitch and two tails.

A line is one `backstitch` line of the chart, whatever other lines it touches or crosses.
- A thread follows its line for as long as it can sew the next stitch.
- It joins a line in the middle only if it can't reach an end of what's left of it.
- The color's next thread, newly cut or a leftover, goes back to the line that the last one was on,
  if any of it is unsewn.
- A thread isn't ended while it could go on to another backstitch of its color.

The count gets a `Backstitches` column, and a color's threads and lengths cover both kinds of
stitch. The video numbers them together, as in "Bark backstitch, thread 8 of 14". The second sample
is the fox with whiskers and an outline:

    tmp/main charts/fox-whiskers.txt tmp/fox-whiskers.svg

```text
Color       Crosses  Backstitches  Threads   To cut     Used
Fox orange      293             0       11   4.95 m   3.98 m
Rust             71             0        5   2.25 m   1.18 m
Snow            116             0        6   2.70 m   1.69 m
Bark             46           184       14   6.30 m   2.64 m
Moss             36             0        1   0.45 m   0.45 m
Gold              6             0        2   0.90 m   0.22 m
Total           568           184       39  17.55 m  10.16 m
```

## Leftovers

A start is each time that the stitcher fastens on, and it usually takes a newly cut thread. With
`--reuse CM`, a thread that's fastened off with at least that much left makes the color's next
start, and no new thread is cut. Shorter leftovers are thrown away, and so is one that's too short
for two tails and the next cross or backstitch. None is kept for later, so each color's crosses and
its backstitch both begin on a newly cut thread. A `--reuse` that's longer than `--thread` reuses
nothing.

A leftover is the length that the thread started with, less its stitches, jumps and two tails,
rounded down to a millimeter. On the usual settings, one lone cross leaves 36.1 cm. It's worked like
any other thread, with two tails of its own, and what it leaves may be used again in turn.

`Threads` and `To cut` cover only what's newly cut, while `Used` has the two tails of every start.
The video also counts only newly cut threads. It captions a leftover as in "Bark, rest of thread 2
of 8", begins the gauge at its length, and sews it at the usual speed.

On the fox with whiskers, `--reuse 15` saves 12 of the 39 threads, or 5.40 m of the 17.55 m:

    tmp/main charts/fox-whiskers.txt tmp/fox-whiskers.svg --reuse 15

```text
Color       Crosses  Backstitches  Threads   To cut     Used
Fox orange      293             0        9   4.05 m   3.97 m
Rust             71             0        4   1.80 m   1.26 m
Snow            116             0        4   1.80 m   1.77 m
Bark             46           184        8   3.60 m   2.64 m
Moss             36             0        1   0.45 m   0.45 m
Gold              6             0        1   0.45 m   0.22 m
Total           568           184       27  12.15 m  10.31 m
```

`--reuse` may now and then cost a color one more thread, since leftovers change where its later
threads end. On the fox with whiskers, with `--thread 30 --count 16`, `--reuse 15` takes Fox orange
from 14 threads to 15, though the total falls.

## Saving the video

A file that already has something in it is replaced only if the name that you give ends in `.svg`,
in any capitals. Otherwise it's left untouched, and no count is printed. This goes by the name
alone: a chart that's named `old.svg` is replaced, and a video that's named `old.txt` isn't. New
names, empty files, pipes and devices can have any name, and standard output and error may be
appended to a file. The chart that's being read is never saved over, whatever its name.

The file is looked at just before it's saved, so what another program puts there during the save may
be replaced.

If the SVG goes to standard output, as with `/dev/stdout`, the table goes to standard error.

The program exits with 1 for a mistake in the chart, 2 for a bad option, a chart that can't be read
or a file that it won't replace, and 3 if it can't write.

## What's proved and what's tested

What's proved holds for every chart and every choice of options. What's tested has only been tried
on examples. The proofs begin with the chart and the options as they were read, and end with the
route and its numbers. Their lengths are the worked-out ones above, and not measurements of real
thread.

### Proved

**The route sews just what's on the chart.** Each cross of a color gets exactly two diagonals in
that color, with the chosen slant on top, and no other square gets a diagonal of it. Each backstitch
of a color is sewn exactly once, in that color, and no other is sewn.

**Every thread can be sewn with,** whether it's newly cut or a leftover. It never runs out: its
stitches, jumps and two tails fit in the length that it starts with. None of its jumps is longer
than `--jump`. It sews something, it never sews both crosses and backstitch, and it finishes each
cross that it starts. The needle never comes up through the hole that it just went down, even with a
new thread or color, if the colors are taken in the key's order, first for their crosses and then
for their backstitch.

**Leftovers are used just as you ask.** A leftover comes only from the thread just before it, in the
same color and kind of stitch, and its length is as given under Leftovers. The next start uses it if
it's at least as long as `--reuse`, and has room for two tails and its first cross or backstitch.
Otherwise, or without `--reuse`, a new thread is cut.

**There's a route whenever the thread is long enough.** The planner refuses `--thread` only if it's
too short for one cross and two tails, or for the longest backstitch and two tails. Otherwise it
finishes with a route, unless memory runs out.

**The count's numbers match the route.** A color's crosses and backstitches are counted exactly.
`Threads` and `To cut` cover its newly cut threads, and `Used` is its stitches and jumps, with two
tails for every start. Both lengths are rounded up to a centimeter. Each number for the Total row is
the sum of its column, and `To cut` is never less than `Used` in any row.

**So do the numbers for the video's gauge and captions.** The "Thread left" gauge begins at the
length that the thread starts with. Each later reading is what's left after a stitch, jump or tail,
rounded down to a millimeter. In a caption's "thread 2 of 8", the 8 is the color's `Threads` in the
count, and the 2 is between 1 and 8.

**The command follows your options, and looks before it saves.** It passes the seven options on to
the planner and the picture as they were read, and makes only one plan. It saves to a file only
after finding that it isn't the chart that it read. Unless the name that you gave ends in `.svg`, it
saves there only after finding no file with something in it.

The limits in package.stet keep the program from touching any file but CHART, SVG, /dev/stdout and
/dev/stderr. That's checked on every run, and isn't proved.

### Only tested

**Reading the chart and the options is only tested.** That includes splitting a line of backstitch
into stitches, and finding its mistakes. Generated charts read back as they were drawn, or are
refused for an empty line or an uneven indent in the grid.

**So is the route's neatness.** Tests check that routes are neat, thrifty and the same on every run,
that backstitch doesn't change the crosses' route, and that a `--reuse` longer than `--thread`
reuses nothing. They check that a line is worked from end to end, by the rules under Backstitch, at
every stitch of generated lines that touch, cross and close into loops, but share no stitch. They
also check that a backstitch thread isn't ended while it could go on.

**Nothing is proved of the table's text or the SVG.** Tests check that both are written without a
crash and show the planned route, with the backstitch after the last cross and in the key's order.
They check that the video numbers its threads in order, and that its key and closing words agree
with the count. For that, test/replay.py reads the SVG back, checks the rules above on its stitches,
and works out from them the leftovers, the table, the key, the captions, the gauge, the back and the
timing. It also checks the tints, and where things are on the page. Other tests check that a title
or a name keeps clear of what's beside it, by the widths of one font. No test plays the SVG in a
browser.

**The rest of saving is only tested.** Tests check that the program doesn't refuse a file that it
may write, and that it writes to the right stream.

To run the proofs and the tests yourself, use `stet prove` and `stet test --scripts`.
