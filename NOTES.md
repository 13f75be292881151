# Notes

## Open questions about the spec
None.

## Rules that must always hold
1. Every cross on my chart gets exactly two diagonals, in its own color, and blank squares get none.
2. The diagonal on top always slants the same way.
3. The needle never comes up through the hole that it just went down, even with a new thread.
4. No thread runs out: there's always enough left to fasten it off.
5. No jump behind the cloth is longer than I allowed.
6. The picture and the thread count both show the route that was planned, on the front and the back.
7. A chart is stitched in the shape that its file shows, or it's refused.
8. Every figure in the Total row is the sum of its column.
9. "To cut" is never less than "Used", in any row.

## Other rules
- Thread is in centimeters, as it's cut, and jumps are in squares. The cloth's count joins the two.
- The top diagonal is `\` unless the stitcher asks for `/`.
- The thread count is of lengths to cut. Each thread is newly cut, and what's left isn't used again.
- The route is neat and thrifty, and need not be the best possible.
- A jump may pass behind bare cloth, since `--jump` is the stitcher's limit on that.
- Colors are stitched in the key's order, and each is finished before the next begins. A color that
  the grid doesn't use is listed with no threads.
- A thread finishes every cross that it starts. One too short for a cross and two tails is refused.
- A thread's first diagonal is sewn left to right, unless it would come up where the last went down.
- Running a thread under other stitches isn't planned for.
- The spaces around a line are skipped, but a grid whose rows aren't all indented alike is refused.
- A title or a line of the key may stand between two rows. It isn't a row, and leaves no gap.
- A line that's refused for a symbol that isn't in the key gets a hint: how a title is written, if
  it begins with `title:` in any capitals after its indent, or else how a key is, if it has a `=`.
- A symbol is one Unicode code point, so an emoji that's made of several, such as ❤️, is refused.
- A long title or name is set smaller to fit, by a guess at its width, since the viewer picks the font.
- A chart with no crosses is refused, and so is saving the SVG over the chart.
- The same chart and options always give the same route.
- The upper bounds in `--help`, and a million squares on a side, only keep the arithmetic exact.
