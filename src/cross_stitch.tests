import ./chart
import ./samples { fox, usual_limits }
import ./supplies { Supplies }

fn crosses_of(rows: Str) -> Set<Square> { chart.parse("x = red\n{rows}").flosses[0].crosses }

// Shows each thread as the squares that its stitches are on, such as "00 10 10 00".
fn visits(threads: [Thread]) -> List<Text> {
  threads.map(thread => thread.stitches.map(stitch => square_under(stitch)).join(" "))
}

fn square_under(stitch: Stitch) -> Text {
  :diagonal(square, _) = stitch.stroke else panic("crosses have only diagonals")
  "{square.x}{square.y}"
}

fn squares_between(from: Hole, to: Hole) -> F64 {
  (F64(to.x - from.x).powi(2) + F64(to.y - from.y).powi(2)).sqrt()
}

// Follows the needle from hole to hole, and checks the spec's rules by what lands on the cloth.
fn expect_good_route(crosses: Set<Square>, limits: Limits, top: Slant) {
  var cloth = Map<Square, Text>()
  for thread in threads_for(crosses, limits, top) {
    var needle: Hole? = none, length = 0.0
    for stitch in thread.stitches {
      (up, down) = (stitch.up(), stitch.down())
      if needle is some(hole) {
        expect 0.0 < squares_between(hole, up) <= F64(limits.jump)
        length += squares_between(hole, up)
      }

      expect (up.x - down.x).abs() == 1 and (up.y - down.y).abs() == 1
      mark = if up.x - down.x == up.y - down.y { "\\" } else { "/" }
      cloth.get_or_insert(Square { x: min(up.x, down.x), y: min(up.y, down.y) }, "").add(mark)
      length += squares_between(up, down) + 0.4
      needle = down
    }

    expect 0.0 < length * 1000.0 <= F64(thread.used) <= F64(limits.length)
    expect F64(thread.used) <= length * 1000.0 + 2.0 * F64(thread.stitches.size)
  }

  expect Set.of(cloth.keys()) == crosses
  for _, marks in cloth {
    expect marks == if top == :backslash { "/\\" } else { "\\/" }
  }
}

type Row = u8
type ShortLength = Int where 4630 <= it <= 200_000
type AnyLength = Int where 4630 <= it <= 1_000_000_000_000
type ShortJump = Int where 1 <= it <= 9

test "any chart is stitched by the rules" (
  rows: [Row; 8],
  length: ShortLength,
  jump: ShortJump,
  top: Slant,
) {
  var crosses = Set<Square>()
  for y, row in rows {
    for x in 0..8 {
      if (row >> x) & 1 == 1 { crosses.add(Square { x, y }) }
    }
  }

  expect_good_route(crosses, Limits { length, jump }, top)
}

test "crosses anywhere, with any limits, are stitched by the rules" (
  squares: List<Square>,
  length: AnyLength,
  jump: thread.Jump,
  top: Slant,
) {
  expect_good_route(Set.of(squares), Limits { length, jump }, top)
}

test "the fox is stitched by the rules" {
  limits = Limits { length: each(4630, 200_000), jump: each(1, 3, 40) }
  for floss in chart.parse(fox).flosses { expect_good_route(floss.crosses, limits, :backslash) }
}

test "a block is stitched row by row, with only upright jumps behind it" {
  [thread] = threads_for(crosses_of("xxx\nxxx"), Limits { length: 99_000, jump: 2 }, :backslash)
    else panic("one thread is enough")
  expect visits([thread]) == ["00 10 20 20 10 00 01 11 21 21 11 01"]
  for i in 1..12 {
    expect thread.stitches[i].up().x == thread.stitches[i - 1].down().x
  }
}

test "a short thread turns back in time to finish its crosses" {
  threads = threads_for(crosses_of("xxx"), Limits { length: 11_000, jump: 3 }, :backslash)
  expect visits(threads) == ["00 10 10 00", "20 20"]
}

test "a thread ends where the next cross is too far to jump to" {
  crosses = crosses_of("x\n.\n.\n.\nx")
  expect threads_for(crosses, Limits { length: 99_000, jump: 5 }, :backslash).size == 1
  expect threads_for(crosses, Limits { length: 99_000, jump: 2 }, :backslash).size == 2
}

test "the far side of a gap is stitched before the row is finished" {
  threads = threads_for(crosses_of("xx.xx"), Limits { length: 99_000, jump: 2 }, :backslash)
  expect visits(threads) == ["00 10 30 40 40 30 10 00"]
}

test "a second ear doesn't need a second thread" {
  ears = crosses_of("x.....x\nx.....x\nxxxxxxx")
  expect threads_for(ears, Limits { length: 99_000, jump: 2 }, :backslash).size == 1
}

test "one long thread stitches a ring with the shortest of jumps" {
  ring = crosses_of(".xxx.\nxx.xx\nx...x\nxxxxx")
  expect threads_for(ring, Limits { length: 99_000, jump: 1 }, each(Slant.all)).size == 1
}

test "the fox's orange takes few more threads than its length alone would" {
  // 293 crosses with a jump of one square after each stitch would fill 8.1 of these threads.
  orange = chart.parse(fox).flosses[0].crosses
  expect threads_for(orange, usual_limits, :backslash).size <= 11
}

test "a leftover is worked like any other thread, for as far as it lasts" {
  // 3 cm between the tails are enough for three crosses in a row. One leaves 11 mm, for one more.
  given = Supplies { thread: 4, tail: 0.5, count: 14 }
  limits = Limits { length: 16_535, jump: 3 }
  crosses = crosses_of("x.....xxxx")
  expect visits(threads_for(crosses, limits, :backslash)) == ["00 00", "60 70 80 80 70 60", "90 90"]

  threads = threads_for(crosses, limits, :backslash, reuse: Reuse { shortest: 0, supplies: given })
  expect visits(threads) == ["00 00", "60 60", "70 80 90 90 80 70"]
  expect threads.map(each_one => each_one.leftover) == [none, 2.1, none]
}
