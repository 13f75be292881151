// The tests' own model of lines of backstitch. It makes random drawings, and checks each stitch of
// their routes against README.md's rules for lines.
import random
import ./chart
import ./grid { Hole, Segment, Stitch }
import ./needle { Needle, Sewn, follow_needle }
import ./plan
import ./supplies { Centimeters, Supplies }

const drawing_side = 10

// A color's lines as the chart draws them, each from hole to hole, and what's still to sew of them.
// No two have a stitch in common.
pub data Drawing { lines: List<List<Hole>> = [], unsewn: Set<Segment> = Set() }

// The stitch of a line that runs from its hole at `index` to the next.
data Place { line: Int, index: Int }

fn Drawing.places_on(self, line: Int) -> List<Place> {
  List.filled_by(@lines[line].size - 1, index => Place { line, index })
}

fn Drawing.segment_at(self, place: Place) -> Segment {
  Segment.between(@lines[place.line][place.index], @lines[place.line][place.index + 1])
}

fn Drawing.place_of(self, stitch: Stitch) -> Place {
  List
      .filled_by(@lines.size, line => @places_on(line))
      .flat_map(places => places)
      .first_where(place => stitch.stroke == :backstitch(@segment_at(place)))
    else panic("only what's drawn is sewn")
}

fn Drawing.left_of(self, line: Int) -> List<Place> {
  @places_on(line).filter(place => @unsewn.has(@segment_at(place)))
}

fn Drawing.unsewn_beside(self, place: Place) -> List<Place> {
  @left_of(place.line).filter(other => (other.index - place.index).abs() == 1)
}

// The stitches that the line goes on to from this one, even round a loop's first hole.
fn Drawing.next_after(self, place: Place) -> List<Place> {
  holes = @lines[place.line]
  round = @left_of(place.line).filter(other => (other.index - place.index).abs() == holes.size - 2)
  @unsewn_beside(place) + if holes.first() == holes.last() { round } else { [] }
}

// Checks the first stitch of a newly cut thread or a leftover. `last` is the stitch before it.
fn Drawing.expect_neat_start(self, last: Stitch?, stitch: Stitch) {
  place = @place_of(stitch)

  // It goes back to the line that the last start was on. If that's finished, it goes on along the
  // chain, or else to the first line that isn't finished.
  if last is some(before) and not @left_of(@place_of(before).line).is_empty() {
    expect place.line == @place_of(before).line
  } else {
    is_chained = last is some(before)
      and (@place_of(before).line - place.line).abs() == 1
      and [before.up(), before.down()].any(hole => hole == stitch.up() or hole == stitch.down())
    expect is_chained
      or List.filled_by(place.line, line => @left_of(line)).all(rest => rest.is_empty())
  }

  // A start can reach any hole, so it's never in the middle.
  expect @unsewn_beside(place).size < 2
}

// Checks a stitch that a thread goes on to after the one at `last`.
fn Drawing.expect_neat_step(self, needle: Needle, last: Place, stitch: Stitch) {
  place = @place_of(stitch)

  // A thread follows its line for as long as it can sew the next stitch.
  onward = @next_after(last).filter(next => needle.can_reach(@segment_at(next)))
  expect onward.is_empty() or onward.has(place)

  match @unsewn_beside(place) {
    // It joins a line in the middle only if it can't reach an end of what's left of it.
    [_, _] => {
      ends = @left_of(place.line).filter(other => @unsewn_beside(other).size < 2)
      expect not ends.any(end => needle.can_reach(@segment_at(end)))
    }

    // From an end it works inward, and comes up at the hole ahead if it can.
    [next] => {
      ahead = @lines[place.line][max(place.index, next.index)]
      expect stitch.up() == ahead or not needle.can_sew(ahead, stitch.up())
    }

    else => {}
  }
}

// Plans the drawing from its chart, and follows the needle along the lines.
pub fn expect_neat_lines(take drawing: Drawing, given: Supplies, jump: Int, reuse: Centimeters?) {
  var text = "k = black\n" + "{".".repeat(drawing_side)}\n".repeat(drawing_side)
  for holes in drawing.lines {
    text.add("backstitch k: {holes.map(hole => "{hole.x},{hole.y}").join(" ")}\n")
  }

  planned = plan.make(chart.parse(text), given, jump, :backslash, reuse)
  threads = planned.flosses[0].backstitch_threads
  var last: Stitch? = none
  for Sewn { stitch, needle } in follow_needle(threads, drawing.unsewn, jump, none) {
    if needle is some(threaded) and last is some(before) {
      drawing.expect_neat_step(threaded, drawing.place_of(before), stitch)
    } else {
      drawing.expect_neat_start(last, stitch)
    }

    drawing.unsewn.swap_remove(Segment.between(stitch.up(), stitch.down()))
    last = stitch
  }
}

// Adds a line of a few straight legs, which may begin on the last line, and may close into a loop.
// It stops at the edge, or where it would share a stitch.
pub fn Drawing.scribble(edit self, edit dice: random.Rng) {
  var at = Hole { x: dice.below(drawing_side + 1), y: dice.below(drawing_side + 1) }
  if dice.below(2) == 0 and @lines.last() is some(holes) { at = holes[dice.below(holes.size)] }

  headings = [(1, 0), (0, 1), (-1, 0), (0, -1), (1, 1), (-1, 1), (2, -1), (-1, -1)]
  legs =
    List.filled_by(1 + dice.below(2), _ => List.filled(1 + dice.below(6), headings[dice.below(8)]))
  var steps = legs.flat_map(leg => leg)
  if dice.below(2) == 0 { steps += steps.map(((across, down)) => (-across, -down)) }

  var holes: List<Hole> = [at]
  for (across, down) in steps {
    if not (0 <= at.x + across <= drawing_side and 0 <= at.y + down <= drawing_side) { break }
    next = Hole { x: at.x + across, y: at.y + down }
    if not @unsewn.add(Segment.between(at, next)) { break }
    holes.push(next)
    at = next
  }

  if dice.below(2) == 0 { holes.reverse() }
  if holes.size > 1 { @lines.push(holes) }
}
