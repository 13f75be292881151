import ./grid { Hole, HoleIndex, Segment, Square, SquareIndex }

fn trip_from(x: SquareIndex, y: SquareIndex) -> Trip {
  Trip { start: Square { x, y }, top: :backslash, is_rightward: true }
}

// Its one cross is at (1, 1), and the needle last went down at that square's top left.
fn started(length: UsableLength, jump: Jump) -> Thread {
  var thread = Thread.new(Limits { length, jump })
  thread.sew(0, trip_from(1, 1), 1)
  thread
}

test "has room for a cross only if it can finish it" {
  expect Thread.new(Limits { length: 4630, jump: 1 }).room_for(0, trip_from(0, 0)) == 1
  expect Thread.new(Limits { length: 10_259, jump: 1 }).room_for(0, trip_from(0, 0)) == 1
  expect Thread.new(Limits { length: 10_260, jump: 1 }).room_for(0, trip_from(0, 0)) == 2
}

test "counts the jump to a trip" {
  expect started(11_259, 2).room_for(2, trip_from(1, 2)) == 0

  var thread = started(11_260, 2)
  thread.sew(2, trip_from(1, 2), 1)
  expect thread.left() == 0
}

test "won't come up through the hole that it just went down" {
  expect started(99_000, 3).room_for(2, trip_from(1, 0)) == 0
  expect started(99_000, 3).room_for(2, Trip { ..trip_from(1, 0), flips_first: true }) > 0
}

test "allows a jump of just the limit, and no more" {
  expect started(99_000, 5).joining_length(2, trip_from(4, 4)) == 5000
  expect started(99_000, 5).joining_length(2, trip_from(5, 4)) is none
}

test "a trip in the middle replaces one jump with two" {
  var thread = started(99_000, 1)
  thread.sew(1, Trip { ..trip_from(2, 1), flips_last: true }, 2)
  expect thread.stitches.map(stitch => min(stitch.up().x, stitch.down().x)) == [1, 2, 3, 3, 2, 1]
  expect thread.used == 6 * diagonal_length + 5 * square_side
}

// A backstitch from the top edge down to the right.
fn backstitch_from(x: HoleIndex, across: HoleIndex, down: HoleIndex) -> Stitch {
  segment = Segment { left: Hole { x, y: 0 }, right: Hole { x: x + across, y: down } }
  Stitch { stroke: :backstitch(segment), is_rightward: true }
}

test "a backstitch takes its straight length, with a diagonal's allowance and rounding" {
  expect stitch_length(backstitch_from(0, 1, 0)) == 1400
  expect stitch_length(backstitch_from(0, 1, 1)) == diagonal_length
  expect stitch_length(backstitch_from(0, 7, 1)) == 7072 + 400
}

test "takes a backstitch only from another hole, within a jump, and with thread enough" {
  var thread = Thread.new(Limits { length: 4800, jump: 2 })
  thread.add(backstitch_from(0, 1, 0))
  expect thread.length_to_add(backstitch_from(1, 1, 0)) is none
  expect thread.length_to_add(backstitch_from(3, 1, 1)) is none

  thread.add(backstitch_from(3, 1, 0))
  expect thread.left() == 0

  var long = Thread.new(Limits { length: 99_000, jump: 2 })
  long.add(backstitch_from(0, 1, 0))
  expect long.length_to_add(backstitch_from(3, 1, 1)) == 2000 + 1815
  expect long.length_to_add(backstitch_from(4, 1, 0)) is none
}
