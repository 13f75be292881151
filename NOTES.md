# Notes

## Open questions about the spec
- It gives no units. The thread is taken in centimeters, as it's cut, and the jump in squares of the
  chart, as it's counted. The cloth's count joins the two.
- It doesn't say which way the top diagonal slants. It's `\` unless the stitcher asks for `/`.
- "A thread count" is taken to mean how many lengths to cut, and not the cloth's threads to the inch.
- It doesn't ask for the fewest threads, so the route aims to be neat and thrifty, and not optimal.

## Rules that must always hold
1. Every cross on my chart gets exactly two diagonals, in its own color, and blank squares get none.
2. The diagonal on top always slants the same way.
3. The needle never comes up through the hole that it just went down, even with a new thread.
4. No thread runs out: there's always enough left to fasten it off.
5. No jump behind the cloth is longer than I allowed.
6. The picture and the thread count both show the route that was planned, on the front and the back.

## Other rules
- Colors are stitched in the key's order, and each is finished before the next begins. A color that
  the grid doesn't use is listed with no threads.
- A thread finishes every cross that it starts. One too short for a cross and two tails is refused.
- A thread's first diagonal is sewn left to right, unless it would come up where the last went down.
- A jump may pass behind blank squares. Running a thread under other stitches isn't planned for.
- What's left of an ended thread isn't used again, so "To cut" is never less than "Used".
- Each length in the table is rounded up by itself, so a total can be less than its column's sum.
- Empty lines and the spaces around a line are skipped, even inside the grid. A blank row is all `.`.
- A grid whose rows aren't all indented alike is refused, since a space isn't a blank square.
- A long title or name is set smaller to fit, by a guess at its width, since the viewer picks the font.
- A chart with no crosses is refused, and so is saving the SVG over the chart.
- The same chart and options always give the same route.
- The upper bounds in `--help`, and a million squares on a side, only keep the arithmetic exact.
