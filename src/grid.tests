expect distance(Hole { x: 0, y: 0 }, Hole { x: 3, y: 4 }) == 5000
expect distance(Hole { x: 1, y: 0 }, Hole { x: 0, y: 1 }) == 1415
expect distance(Hole { x: 0, y: 0 }, Hole { x: max_side, y: max_side }) == 1_414_213_563

test "a stitch joins opposite corners of its square" {
  square = Square { x: 2, y: 5 }
  slash = Stitch { stroke: :diagonal(square, :slash), is_rightward: true }
  expect (slash.up(), slash.down()) == (Hole { x: 2, y: 6 }, Hole { x: 3, y: 5 })

  backslash = Stitch { stroke: :diagonal(square, :backslash), is_rightward: false }
  expect (backslash.up(), backslash.down()) == (Hole { x: 3, y: 6 }, Hole { x: 2, y: 5 })
}

expect segments_along(Hole { x: 0, y: 0 }, Hole { x: 3, y: 0 }).size == 3
expect segments_along(Hole { x: 0, y: 0 }, Hole { x: 4, y: 2 }).size == 2
expect segments_along(Hole { x: 0, y: 0 }, Hole { x: 7, y: 1 }).size == 1

type Near = Int where 0 <= it <= 8

test "a line is split at just the holes that it passes exactly through" (ends: [Near; 4]) {
  (from, to) = (Hole { x: ends[0], y: ends[1] }, Hole { x: ends[2], y: ends[3] })
  if from == to { return }

  var passed = List<Hole>()
  for x in min(from.x, to.x)..=max(from.x, to.x) {
    for y in min(from.y, to.y)..=max(from.y, to.y) {
      if (x - from.x) * (to.y - from.y) == (y - from.y) * (to.x - from.x) {
        passed.push(Hole { x, y })
      }
    }
  }

  passed.sort_by(hole => squared_distance(from, hole))
  expect segments_along(from, to)
    == List.filled_by(passed.size - 1, i => Segment.between(passed[i + 1], passed[i]))
}
