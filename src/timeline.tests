import ./samples { plan_of }

test "one thing happens at a time, and only the first thread is slowed" {
  planned = plan_of("r = red\nu = blue\ng = green\nrg")
  [red, green] = turns(planned, 10) else panic("there are two threads")
  expect red.part.floss.name == "red" and green.part.floss.name == "green"
  expect red.number == 1 and green.number == 1

  beats = [red.first_tail(), red.stitch(0), red.after_stitch(0), red.stitch(1), red.after_stitch(1)]
  expect beats.map(span => span.start.ms()) == [1000, 1250, 1500, 1750, 2000]
  expect red.sewing().end() == red.after_stitch(1).end()
  expect green.first_tail() == Span { start: 4250ms, length: 50ms }
}

test "backstitch comes after every cross, and only its first thread is slowed" {
  text = "g = green\nr = red\nb = blue\nrb\nbackstitch r: 0,0 1,0\nbackstitch g: 0,1 1,1"
  all = turns(plan_of(text), 10)
  expect all.map(turn => turn.part.floss.name) == ["red", "blue", "green", "red"]
  expect all.map(turn => turn.is_backstitch) == [false, false, true, true]
  expect all.map(turn => turn.number) == [1, 1, 1, 2]
  expect all.map(turn => turn.beat.ms()) == [250, 50, 250, 50]
}

test "the rest of a slow first thread keeps its number, and is sewn at the usual speed" {
  text = "r = red\nr....r....r\nbackstitch r: 0,0 1,0\nbackstitch r: 9,0 10,0"
  all = turns(plan_of(text, reuse: 30), 10)
  expect all.map(turn => turn.number) == [1, 1, 2, 3, 3]
  expect all.map(turn => turn.beat.ms()) == [250, 50, 50, 250, 50]
}
