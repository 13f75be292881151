# Reviews

## 2027-01-07, at 040aa5b

A second look at the same code, where the review below didn't look. Its bug is still there, on both
of its charts. There's one more, which is smaller still: no stitch or count was wrong.

### Bug: a new thread doesn't go back to a line that the last one joined in the middle

NOTES.md says "A new thread carries on with the line that the last one was on, or else starts the
chart's first line that isn't finished". These lines don't meet, and the options are the defaults.

```text
k = black
............
............
backstitch k: 5,0 5,1
backstitch k: 12,0 12,1
backstitch k: 0,2 10,2
```

The first thread sews the first line. It can't reach an end of the third, so it joins that in the
middle, as NOTES.md allows, and sews from `4,2` to `10,2`.

- Right: the second thread finishes the third line, which the last one was on. The program does so if
  the last two lines are swapped.
- Seen: the second thread leaves that line half sewn, and sews `12,1>12,0`. The third comes back for
  `1,2>0,2 2,2>1,2 3,2>2,2 4,2>3,2`.

If "carries on" means only onward from the last stitch, it's NOTES.md that needs mending.

### For the owner to decide

- **Should the SVG be saved over a file that isn't an SVG?** `tmp/main charts/*.txt` takes the second
  sample as the output. On a copy of that folder, it replaced fox.txt with the whiskered fox's SVG,
  printed the count, and exited with 0. Only the chart that's read is protected, so a seller who names
  two charts loses one without warning.
- **May `--reuse` cost a color an extra thread?** NOTES.md allows it, and README.md speaks only of
  savings. The review below never saw it, but it happens on the whiskered fox. With
  `--thread 30 --count 16`, Fox orange takes 14 threads, and 15 once `--reuse 15` is added, though the
  total still falls. There were 8 such cases in 7,168 runs on the fox and one other chart, all with
  threads of 30 or 35 cm.

### What was tried, and found right

- Playing the SVG in Chromium. In 5,761 frames of the whiskered fox, no stitch, jump or tail was drawn
  early or late. There was one caption and one needle a side, once playing began, which was up to a
  quarter of a second late. Rewinding works, and the last frame looks like the unanimated picture.
- Frames a second, with no GPU: 50 to 60 for the fox, down to 24 for 1,771 crosses, and 8 for 7,242.
- The ticket's "exactly as they are today". On 600 random charts and options, the table and the SVG
  are byte for byte those of ca296b6, also with a `--reuse` that's longer than `--thread`.
- Backstitch lines that don't meet, with loops and lines that cross themselves. In the cases read by
  hand, a line was otherwise split only where a jump or the thread's length forced it.
- On about 1,200 random charts, no thread ended while it could jump to another cross and finish it.
- About 115 CSS colors, against Chromium's reading of them. Characters that XML forbids, and odd line ends.
- The command line: options first, repeated or oddly written, pipes, appending, a dangling link, odd
  paths, and a save that fails partway, which keeps the old file.
- Speed with far jumps and long threads. Eight 300x250 charts, such as confetti, stripes and a mesh of
  backstitch, each with nine sets of options, took under 3 s.

## 2027-01-07, at 9751941

One bug, which is small: it spoils the method that the video teaches, and no count was wrong.

### Bug: where two lines of backstitch meet, one isn't always worked from end to end

README.md says "A line is worked from end to end". NOTES.md lets a thread join a line in the middle
"if it can't reach an end". Both charts below are run with the default options, and each takes one
thread. A stitch is written `UP>DOWN`, as read from the SVG's front.

**A line is left in the middle, and finished later.**

```text
k = black
......
......
......
backstitch k: 6,1 6,0
backstitch k: 0,0 5,0
backstitch k: 4,0 4,3
```

- Right: once the second line is begun at `5,0`, it's sewn through to `0,0`. No rule stops that, and
  the program does so if the third line is written the other way round, as `4,3 4,0`.
- Seen: it sews one stitch of the second line, all of the third, and then the rest of the second:
  `6,1>6,0  4,0>5,0  4,1>4,0 4,2>4,1 4,3>4,2  3,0>4,0 2,0>3,0 1,0>2,0 0,0>1,0`.

**A line is joined in the middle, though its end is in reach.** This is an upside-down T.

```text
k = black
......
......
backstitch k: 1,0 1,2
backstitch k: 0,2 6,2
```

- Right: after the stem, the bar is worked from its end at `0,2`, beginning `1,2>0,2 2,2>1,2`. That
  takes a jump of one square, and the program does so if the bar is written as `6,2 0,2`.
- Seen: the bar is begun at `1,2` and worked leftward, and then begun there again and worked
  rightward: `1,1>1,0 1,2>1,1  0,2>1,2  2,2>1,2 3,2>2,2 4,2>3,2 5,2>4,2 6,2>5,2`.

### For the owner to decide

- **Should a kit have some thread to spare?** README.md says that the lengths haven't been measured on
  cloth, and the plan allows no margin. The fox's Moss gets one 45 cm thread, and needs two at
  `--thread 44.5`. So a customer who cuts 5 mm short, or stitches loosely, has to dip into the tails.
  A longer `--tail` is the only way to ask for slack.
- **Should a second `title:` line be refused?** It silently replaces the first, and no page says so.

### What was tried, and found right

- About 2,800 random charts and options, most with `--reuse`, through test/replay.py's checks and a
  new one that no backstitch thread ends while it could go on.
- The gaps that NOTES.md names for leftovers. One that's long enough for `--reuse` but too short to sew
  with is thrown away (`r....r....r` with `--tail 7.5 --reuse 10`). `--reuse` never cost an extra
  thread on some 23,000 random charts, so that's as rare as NOTES.md says.
- Odd text: control characters, markup, CR line ends, bytes that aren't UTF-8, `:` and `=` as symbols,
  CSS color functions, floss numbers in place of colors, huge holes, and options at and past their bounds.
- Files: a chart cut short, one given twice over, the SVG fed back in, saving over the chart by a link
  or /dev/stdin, and outputs that can't be written.
- Size: 400x300 charts of 1, 2 and 90 colors, and up to 180,600 backstitches, each with seven sets of
  options, took under 4 s. A row of a million crosses took 6 s.
- Stills in Chromium of the whiskered fox with `--reuse 15`, and of a chart with 60 colors.
