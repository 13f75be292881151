# Reviews

## 2027-01-07, at 9751941

One bug, which is small: it spoils the method that the video teaches, and no count was wrong.

### Bug: where two lines of backstitch meet, one isn't always worked from end to end

README.md says "A line is worked from end to end". NOTES.md lets a thread join a line in the middle
"if it can't reach an end". Both charts below are run with the default options, and each takes one
thread. A stitch is written `UP>DOWN`, as read from the SVG's front.

**A line is left in the middle, and finished later.**

```text
k = black
......
......
......
backstitch k: 6,1 6,0
backstitch k: 0,0 5,0
backstitch k: 4,0 4,3
```

- Right: once the second line is begun at `5,0`, it's sewn through to `0,0`. No rule stops that, and
  the program does so if the third line is written the other way round, as `4,3 4,0`.
- Seen: it sews one stitch of the second line, all of the third, and then the rest of the second:
  `6,1>6,0  4,0>5,0  4,1>4,0 4,2>4,1 4,3>4,2  3,0>4,0 2,0>3,0 1,0>2,0 0,0>1,0`.

**A line is joined in the middle, though its end is in reach.** This is an upside-down T.

```text
k = black
......
......
backstitch k: 1,0 1,2
backstitch k: 0,2 6,2
```

- Right: after the stem, the bar is worked from its end at `0,2`, beginning `1,2>0,2 2,2>1,2`. That
  takes a jump of one square, and the program does so if the bar is written as `6,2 0,2`.
- Seen: the bar is begun at `1,2` and worked leftward, and then begun there again and worked
  rightward: `1,1>1,0 1,2>1,1  0,2>1,2  2,2>1,2 3,2>2,2 4,2>3,2 5,2>4,2 6,2>5,2`.

### For the owner to decide

- **Should a kit have some thread to spare?** README.md says that the lengths haven't been measured on
  cloth, and the plan allows no margin. The fox's Moss gets one 45 cm thread, and needs two at
  `--thread 44.5`. So a customer who cuts 5 mm short, or stitches loosely, has to dip into the tails.
  A longer `--tail` is the only way to ask for slack.
- **Should a second `title:` line be refused?** It silently replaces the first, and no page says so.

### What was tried, and found right

- About 2,800 random charts and options, most with `--reuse`, through test/replay.py's checks and a
  new one that no backstitch thread ends while it could go on.
- The gaps that NOTES.md names for leftovers. One that's long enough for `--reuse` but too short to sew
  with is thrown away (`r....r....r` with `--tail 7.5 --reuse 10`). `--reuse` never cost an extra
  thread on some 23,000 random charts, so that's as rare as NOTES.md says.
- Odd text: control characters, markup, CR line ends, bytes that aren't UTF-8, `:` and `=` as symbols,
  CSS color functions, floss numbers in place of colors, huge holes, and options at and past their bounds.
- Files: a chart cut short, one given twice over, the SVG fed back in, saving over the chart by a link
  or /dev/stdin, and outputs that can't be written.
- Size: 400x300 charts of 1, 2 and 90 colors, and up to 180,600 backstitches, each with seven sets of
  options, took under 4 s. A row of a million crosses took 6 s.
- Stills in Chromium of the whiskered fox with `--reuse 15`, and of a chart with 60 colors.
