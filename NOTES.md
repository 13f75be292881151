# Notes

## Open questions about the spec
None.

## Rules that must always hold
1. Every cross on my chart gets exactly two diagonals, in its own color, and blank squares get none.
2. The diagonal on top always slants the same way.
3. The needle never comes up through the hole that it just went down, even with a new thread.
4. No thread runs out: there's always enough left to fasten it off.
5. No jump behind the cloth is longer than I allowed.
6. The picture and the thread count both show the route that was planned, on the front and the back.
7. A chart is stitched in the shape that its file shows, or it's refused.
8. Every figure in the Total row is the sum of its column.
9. "To cut" is never less than "Used", in any row.
10. Every backstitch on my chart is sewn exactly once, in its own color, after the last cross, and no
    other is sewn. Rules 3 to 6 hold for backstitch too.
11. A leftover is only used for its own color and kind of stitch, and never if it's shorter than I
    asked. Rules 3 to 6 hold for leftovers too.
12. The count and the video agree on how many threads I cut.
13. Without `--reuse`, every thread is newly cut, and the table and the SVG show nothing of leftovers.
14. A file with something in it is never replaced, unless I named it as a `.svg`.
15. A line of backstitch is worked from end to end, unless another rule prevents it.

## Other rules
- Thread is in centimeters, as it's cut, and jumps are in squares. The cloth's count joins the two.
- The top diagonal is `\` unless the stitcher asks for `/`.
- The thread count is of lengths to cut, so a leftover adds to "Used" but not to "Threads" or "To cut".
- A leftover that's as long as `--reuse` is still thrown away if it can't take two tails and the next
  start's first cross or backstitch, since rule 4 outranks reusing it. So `--reuse 0` is accepted,
  and reuses whatever can be sewn with.
- A leftover starts where a newly cut thread would. It isn't taken to a shorter backstitch elsewhere.
- A leftover that's too short for a cross is still used for backstitch, if that's its kind and it fits.
- What's lost in rounding a leftover down isn't counted in "Used".
- The route is neat and thrifty, and need not be the best possible.
- A jump may pass behind bare cloth, since `--jump` is the stitcher's limit on that.
- Colors are stitched in the key's order, first for their crosses and then again for their
  backstitch. A color that has neither is listed with no threads.
- A thread finishes every cross that it starts. One too short for a cross and two tails is refused,
  even if the chart has only backstitch. So is one too short for the longest backstitch and two tails.
- A thread's first diagonal is sewn left to right, unless it would come up where the last went down.
- Going on to another backstitch outranks rule 15, so a thread joins a line in the middle if it can't
  reach an end. If that leaves the line in pieces, the ends of each are ends of what's left.
- A closed loop's ends are where it's written to begin. A thread that joins it elsewhere goes on round.
- A stitch that two lines share belongs to the first of them.
- A line may be worked from either end. A backstitch is sewn the other way round if coming up one
  stitch ahead would take too long a jump, too much thread, or the hole that the needle just went down.
- A start carries on from the last stitch, or else from the first unsewn stitch of that stitch's line.
  If the line is finished, it goes on along its chain, or else takes the first line that isn't.
- Lines that follow each other in the chart and meet end to end are a chain, as the fox's outline is.
  It's worked like one line, as far as the rules for each of its lines allow.
- Running a thread under other stitches isn't planned for.
- The spaces around a line are skipped, but a grid whose rows aren't all indented alike is refused.
- A title, a line of the key or a line of backstitch may stand between two rows. It isn't a row, and
  leaves no gap.
- A hole's column and row are plain digits, with no sign, and no space around the comma.
- A hole that's off the grid, or a stitch in two colors, is reported only once the rest of the chart
  has been read, since the grid may come later.
- A line that's refused for a symbol that isn't in the key gets a hint: how a title is written, if
  it begins with `title:` in any capitals after its indent, or else how a key is, if it has a `=`.
- A symbol is one Unicode code point, so an emoji that's made of several, such as ❤️, is refused.
- A long title or name is set smaller to fit, by a guess at its width, since the viewer picks the font.
- A chart with neither crosses nor backstitch is refused.
- A link goes by its own name, so `video.svg` replaces whatever it leads to, other than the chart.
- A file that standard output or error is appended to is still refused by its own name, as in
  `chart.txt log >> log`, since that would replace it. Any link to it counts as the stream.
- A mistake in the chart or the options is reported ahead of a file that won't be replaced.
- A caption's "of 9" and the key count a color's threads of both kinds, during its crosses too.
- The closing words of a chart with only backstitch begin "Finished: 0 crosses and".
- The same chart and options always give the same route.
- The upper bounds in `--help`, and a million squares on a side, only keep the arithmetic exact.
