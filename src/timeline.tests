import ./chart
import ./supplies { Supplies }

test "one thing happens at a time, and only the first thread is slowed" {
  supplies = Supplies { thread: 45, tail: 4, count: 14 }
  planned = plan.make(chart.parse("r = red\nu = blue\ng = green\nrg"), supplies, 3, :backslash)
  [red, green] = turns(planned, 10) else panic("there are two threads")
  expect red.part.floss.name == "red" and green.part.floss.name == "green"
  expect red.number == 1 and green.number == 1

  beats = [red.first_tail(), red.stitch(0), red.after_stitch(0), red.stitch(1), red.after_stitch(1)]
  expect beats.map(span => span.start.ms()) == [1000, 1250, 1500, 1750, 2000]
  expect red.sewing().end() == red.after_stitch(1).end()
  expect green.first_tail() == Span { start: 4250ms, length: 50ms }
}
