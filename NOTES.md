# Notes

## Open questions about the spec
None.

## Rules that must always hold
1. A chart is stitched in the shape that its file shows, or it's refused.
2. Every cross on my chart gets exactly two diagonals, in its own color, and the one on top always
   slants the same way. Blank squares get none.
3. Every backstitch on my chart is sewn exactly once, in its own color, after the last cross, and no
   other is sewn.
4. In crosses and in backstitch, with a newly cut thread or a leftover:
   - The needle never comes up through the hole that it just went down, even with a new thread.
   - No thread runs out: there's always enough left to fasten it off.
   - No jump behind the cloth is longer than I allowed.
5. A line of backstitch is worked from end to end, unless another rule prevents it.
6. A leftover is only used for its own color and kind of stitch, and never if it's shorter than I
   asked.
7. The video and the thread count both show the whole route that was planned, on the front and the
   back, so they agree on how many threads I cut.
8. Every figure in the Total row is the sum of its column.
9. "To cut" is never less than "Used", in any row.
10. A file with something in it is never replaced, unless I named it as a `.svg`.

## Other rules

### Reading a chart
- The spaces around a line are skipped, but a grid whose rows aren't all indented alike is refused.
- A title or a line of the key may stand between two rows. It isn't a row, and leaves no gap.
- A symbol is one Unicode code point, so an emoji that's made of several, such as ❤️, is refused.
- A hole's column and row are plain digits, with no sign, and no space around the comma.
- A hole that's off the grid, or a stitch in two colors, is reported only once the rest of the chart
  has been read, since the grid may come later.
- A line that's refused for a symbol that isn't in the key gets a hint: how a title is written, if
  it begins with `title:` in any capitals after its indent, or else how a key is, if it has a `=`.
- A chart with neither crosses nor backstitch is refused.
- The upper bounds in `--help`, and a million squares on a side, only keep the arithmetic exact.

### Threads
- The route need not be the best possible.
- A jump may pass behind bare cloth, since `--jump` is the stitcher's limit on that.
- Running a thread under other stitches isn't planned for.
- A thread's first diagonal is sewn left to right, unless it would come up where the last went down.
- A `--thread` that's too short for a cross is refused even if the chart has only backstitch.
- A leftover starts where a newly cut thread would. It isn't taken to a shorter backstitch elsewhere.
- `--reuse 0` is accepted, and reuses whatever can be sewn with.

### Lines of backstitch
- A line may be worked from either end. If it's left in pieces, the ends of each are ends of what's
  left.
- A closed loop's ends are where it's written to begin. A thread that joins it elsewhere goes on round.
- A stitch that two lines share belongs to the first of them.
- Lines that follow each other in the chart and meet end to end are a chain, as the fox's outline is.
  It's worked like one line, as far as the rules for each of its lines allow.
- A start carries on from the last stitch, or else from the first unsewn stitch of that stitch's line.
  If the line is finished, it goes on along its chain, or else takes the first line that isn't.

### The count and the video
- A color that has neither crosses nor backstitch is listed with no threads.
- A long title or name is set smaller to fit, by a guess at its width, since the viewer picks the font.
- The closing words of a chart with only backstitch begin "Finished: 0 crosses and".

### Saving
- A link goes by its own name, so `video.svg` replaces whatever it leads to, other than the chart.
- A file that standard output or error is appended to is still refused by its own name, as in
  `chart.txt log >> log`, since that would replace it. Any link to it counts as the stream.
- A mistake in the chart or the options is reported ahead of a file that won't be replaced.
