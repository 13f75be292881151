import random
import ./drawing { Drawing, expect_neat_lines }
import ./grid { max_side, segments_along }
import ./needle { follow_needle, stitch_thousandths }
import ./samples { usual_supplies }
import ./supplies { Centimeters, Supplies }

// Numbers the lines' stitches as a chart does, but skips a hole that's given twice running.
fn segments_through(lines: [List<Hole>]) -> Backstitches {
  var segments = Backstitches()
  for number, holes in lines {
    for i in 1..holes.size {
      if holes[i - 1] == holes[i] { continue }
      for segment in segments_along(holes[i - 1], holes[i]) {
        if not segments.has(segment) { segments[segment] = number }
      }
    }
  }

  segments
}

fn hex_digit(digit: u8) -> Int { digit.to_digit(16) else panic("a hole is two hex digits") }

// Reads lines such as "00 30 32, 11 c2", where each hole is a hex digit for its column and its row.
fn segments_of(lines: Str) -> Backstitches {
  segments_through(lines.split(',').map(line => {
    line.words().map(word => Hole { x: hex_digit(word[0]), y: hex_digit(word[1]) })
  }))
}

fn moves_of(stitch: Stitch) -> Text {
  [stitch.up(), stitch.down()].map(hole => "{hole.x.hex(1)}{hole.y.hex(1)}").join(">")
}

// Shows each thread as the holes where its stitches come up and go down, such as "10>00 20>10".
fn moves(lines: Str, length: Int = 99_000, jump: Int = 3, last_hole: Hole? = none) -> List<Text> {
  threads_for(segments_of(lines), Limits { length, jump }, last_hole)
    .map(thread => thread.stitches.map(stitch => moves_of(stitch)).join(" "))
}

fn expect_good_route(segments: Backstitches, limits: Limits, last_hole: Hole?) {
  threads = threads_for(segments, limits, last_hole)
  expect threads.all(thread => thread.limits == limits)
  _ = follow_needle(threads, Set.of(segments.keys()), limits.jump, last_hole)
}

// Returns the millimeters that each start begins with, when every leftover is wanted.
fn starts_with_reuse(lines: Str, cut: Centimeters) -> List<Int> {
  given = Supplies { ..usual_supplies, thread: cut }
  limits = Limits { length: given.usable_length() else panic("a cross fits"), jump: 1 }
  threads_for(segments_of(lines), limits, reuse: Reuse { shortest: 0, supplies: given })
    .map(each_one => each_one.starting_length(given).units)
}

// ---- Working one line ----

test "the needle comes up one stitch ahead, and goes down where it last came up" {
  expect moves("00 30 32") == ["10>00 20>10 30>20 31>30 32>31"]
  expect moves("32 30 00") == ["31>32 30>31 20>30 10>20 00>10"]
  expect moves("00 10 11 01 00") == ["10>00 11>10 01>11 00>01"]
}

test "a stitch is flipped if coming up ahead would be too long a jump" {
  expect moves("00 40", jump: 1) == ["10>00 10>20 30>20 30>40"]
  expect moves("00 42") == ["21>00 21>42"]
  expect moves("00 22", jump: 1) == ["11>00", "22>11"]
}

test "a thread's last stitch is flipped if that's all that it has room for" {
  expect moves("00 40", length: 7199) == ["10>00 20>10", "30>20 40>30"]
  expect moves("00 40", length: 7200) == ["10>00 20>10 20>30", "40>30"]
}

// ---- Going from line to line ----

test "the next line is worked from the end that's nearer" {
  expect moves("00 40, 02 42") == ["10>00 20>10 30>20 40>30 32>42 22>32 12>22 02>12"]
}

test "a line is followed to its end past another that crosses it" {
  expect moves("01 31, 10 12") == ["11>01 21>11 31>21 11>10 12>11"]
}

test "a line is followed past another that begins on it, whichever way that's written" {
  expect moves("61 60, 00 50, {each("40 43", "43 40")}")
    == ["61>60 40>50 30>40 20>30 10>20 00>10 40>41 42>41 43>42"]
}

test "a line is begun at its end, though the last line ended in its middle" {
  expect moves("10 12, {each("02 62", "62 02")}")
    == ["11>10 12>11 12>02 22>12 32>22 42>32 52>42 62>52"]
}

test "a thread joins a line in the middle only if it can't reach an end" {
  expect moves("41 42, 00 90", jump: 5)
    == ["42>41 10>00 20>10 30>20 40>30 50>40 60>50 70>60 80>70 90>80"]
  expect moves("41 42, 00 90", jump: 2)
    == ["42>41 40>30 50>40 60>50 70>60 80>70 90>80", "10>00 20>10 30>20"]
}

test "a loop that's joined in the middle is followed round, past a line at its first hole" {
  expect moves("66 65, 23 22 92 94 24 23, 23 03", jump: 2)[0]
    .ends_with("22>32 23>22 24>23 34>24 44>34 54>44")
}

test "a line that's joined in the middle is followed the other way, if the next stitch won't fit" {
  expect moves("53 52, 01 51 88 08, 30 40", length: 9600, jump: 2)[0] == "53>52 51>41 31>41 21>31"
}

test "an outline that's written as a chain of lines is followed like one line" {
  expect moves("30 20, 20 10, 10 00") == moves("30 00")
  expect moves("00 20, 20 42, 01 11", jump: 2) == moves("00 20 42, 01 11", jump: 2)
  expect moves("90 80, 00 30, 30 60, 60 70", length: 4800) == moves("90 80, 00 70", length: 4800)
  expect moves("41 42, 00 40, 40 90", jump: 5) == moves("41 42, 00 90", jump: 5)
}

// ---- Starting a thread ----

test "the first stitch is flipped if the needle just went down at the hole ahead" {
  expect moves("00 30", last_hole: Hole { x: 1, y: 0 }) == ["00>10 20>10 30>20"]
}

test "a new thread carries on from where the last one stopped" {
  expect moves("50 60, 01 61", length: 8300) == ["60>50 51>61 41>51", "31>41 21>31 11>21", "01>11"]
}

test "a new thread finishes the line that the last one joined in the middle" {
  expect moves("50 51, c0 c1, 02 a2")
    == ["51>50 52>42 62>52 72>62 82>72 92>82 a2>92", "12>02 22>12 32>22 42>32", "c1>c0"]
}

test "a start heads along its line, or else toward its chain, or else to the right" {
  expect moves("10 30, 10 11")[0].starts_with("20>10")
  expect moves("10 20, 10 11")[0].starts_with("10>20")
  expect moves("20 10") == ["20>10"]
}

test "a leftover that's too short for a cross is still used for a backstitch" {
  // A backstitch of one square takes 2.54 mm.
  expect starts_with_reuse("00 10, 50 60", 16.6) == [166, 83]
  expect starts_with_reuse("00 10, 50 60", 16.5) == [165, 165]
}

test "a leftover that's too short for the next backstitch isn't kept for a shorter one" {
  // The long stitch takes 13.6 mm.
  expect starts_with_reuse("00 10, 04 75, 09 19", 17.6) == [176, 176, 176]
  expect starts_with_reuse("00 10, 04 75, 09 19", 17.7) == [177, 94, 177]
}

// ---- The rules, on generated and extreme lines ----

type Near = Int where 0 <= it <= 12
type Spare = Int where 0 <= it <= 60_000
type ShortJump = Int where 1 <= it <= 15

test "any lines are sewn by the rules" (
  lines: List<[(Near, Near); 3]>,
  spare: Spare,
  jump: ShortJump,
  last: (Near, Near),
) {
  segments = segments_through(lines.map(line => line.map(((x, y)) => Hole { x, y })))
  longest =
    segments.map((segment, _) => stitch_thousandths(segment.left, segment.right)).max() else 0
  limits = Limits { length: max(longest, 4630) + spare, jump }
  expect_good_route(segments, limits, Hole { x: last.0, y: last.1 })
}

test "a mesh of more stitches than a jump can reach is sewn by the rules" {
  var lines = List<List<Hole>>()
  for i in 0..=12 {
    lines.push([Hole { x: 0, y: i }, Hole { x: 12, y: 12 - i }])
    lines.push([Hole { x: i, y: 0 }, Hole { x: i, y: 12 }])
    lines.push([Hole { x: 12, y: i }, Hole { x: 0, y: i }])
  }

  limits = Limits { length: each(16_000, 200_000), jump: each(1, 2, 3, 5, 40) }
  expect_good_route(segments_through(lines), limits, none)
}

test "a backstitch can cross the largest cloth, and end at its far corner" {
  corner = Hole { x: max_side, y: max_side }
  ends = [Hole { x: 1, y: 0 }, Hole { x: 0, y: 1 }]
  segments = segments_through([[ends[0], corner, ends[1]]])
  expect_good_route(segments, Limits { length: 5_000_000_000, jump: each(1, 2 * max_side) }, none)
}

type Move = Int where -3 <= it <= 3

test "a line that meets no other is worked from end to end, if no rule stops that" (
  moves_down: List<Move>,
  is_leftward: Bool,
) {
  var holes: List<Hole> = [Hole { x: 0, y: max_side / 2 }]
  for x, down in moves_down { holes.push(Hole { x: x + 1, y: holes[x].y + down }) }
  if is_leftward { holes.reverse() }
  if holes.size < 3 { return }

  [thread] = threads_for(segments_through([holes]), Limits { length: 1_000_000_000, jump: 7 })
    else panic("one thread is enough")
  expect thread.stitches.map(stitch => stitch.up()) == holes[1..]
  expect thread.stitches.map(stitch => stitch.down()) == holes[..holes.size - 1]
}

type LineCount = Int where 1 <= it <= 8
type TightJump = Int where 1 <= it <= 5

test "lines that touch, cross or close are each worked from end to end, if no rule stops that" (
  seed: u64,
  line_count: LineCount,
  jump: TightJump,
) {
  // Few drawings have a line that's joined in the middle, so each run makes several.
  var dice = random.new(seed)
  for _ in 0..10 {
    var drawing = Drawing {}
    while drawing.lines.size < line_count { drawing.scribble(edit dice) }

    given = Supplies { thread: Centimeters.units(9 + dice.below(150)), tail: 0, count: 14 }
    expect_neat_lines(drawing, given, jump, if dice.below(2) == 0 { none } else { 0 })
  }
}
