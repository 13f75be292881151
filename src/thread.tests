import ./grid { Square, SquareIndex }

fn trip_from(x: SquareIndex, y: SquareIndex) -> Trip {
  Trip { start: Square { x, y }, top: :backslash, is_rightward: true }
}

// Its one cross is at (1, 1), and the needle last went down at that square's top left.
fn started(length: UsableLength, jump: Jump) -> Thread {
  var thread = Thread.new(Limits { length, jump })
  thread.sew(0, trip_from(1, 1), 1)
  thread
}

test "has room for a cross only if it can finish it" {
  expect Thread.new(Limits { length: 4630, jump: 1 }).room_for(0, trip_from(0, 0)) == 1
  expect Thread.new(Limits { length: 10_259, jump: 1 }).room_for(0, trip_from(0, 0)) == 1
  expect Thread.new(Limits { length: 10_260, jump: 1 }).room_for(0, trip_from(0, 0)) == 2
}

test "counts the jump to a trip" {
  expect started(11_259, 2).room_for(2, trip_from(1, 2)) == 0

  var thread = started(11_260, 2)
  thread.sew(2, trip_from(1, 2), 1)
  expect thread.left() == 0
}

test "won't come up through the hole that it just went down" {
  expect started(99_000, 3).room_for(2, trip_from(1, 0)) == 0
  expect started(99_000, 3).room_for(2, Trip { ..trip_from(1, 0), flips_first: true }) > 0
}

test "allows a jump of just the limit, and no more" {
  expect started(99_000, 5).joining_length(2, trip_from(4, 4)) == 5000
  expect started(99_000, 5).joining_length(2, trip_from(5, 4)) is none
}

test "a trip in the middle replaces one jump with two" {
  var thread = started(99_000, 1)
  thread.sew(1, Trip { ..trip_from(2, 1), flips_last: true }, 2)
  expect thread.stitches.map(stitch => stitch.square.x) == [1, 2, 3, 3, 2, 1]
  expect thread.used == 6 * stitch_length + 5 * square_side
}
