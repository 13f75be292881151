// When each thread is sewn. A thread's time is a run of equal beats, which alternate between the
// sides: its first tail on the back, a stitch on the front, a jump, and so on to its last tail.
import ./plan { FlossPlan, Plan }
import ./thread { Thread }

pub type Speed = Int where 1 <= it <= 10_000  // Diagonals a second.

// The first thread teaches the method, so it's sewn no faster than this.
const teaching_speed = 2

const opening_pause = 1s
const beats_between_threads = 8

pub data Span { start: Duration, length: Duration }

pub fn Span.end(self) -> Duration { @start + @length }

// One thread's turn. `number` counts its color's threads from 1.
pub data Turn {
  part: read FlossPlan,
  number: Int,
  thread: read Thread,
  start: Duration,
  beat: Duration,
}

fn Turn.beat_at(self, index: Int) -> Span { Span { start: @start + @beat * index, length: @beat } }

pub fn Turn.first_tail(self) -> Span { @beat_at(0) }

pub fn Turn.stitch(self, index: Int) -> Span { @beat_at(2 * index + 1) }

// The jump after a stitch, or the last tail after the last one.
pub fn Turn.after_stitch(self, index: Int) -> Span { @beat_at(2 * index + 2) }

// From the first tail to the last.
pub fn Turn.sewing(self) -> Span {
  Span { start: @start, length: @beat * (2 * @thread.stitches.size + 1) }
}

// The sewing, and then the pause for threading the needle again.
pub fn Turn.whole(self) -> Span {
  Span { start: @start, length: @sewing().length + @beat * beats_between_threads }
}

pub fn turns(plan: Plan, speed: Speed) -> List<Turn> {
  var all = List<Turn>(), start = opening_pause
  for part in plan.flosses {
    for index, thread in part.cross_threads {
      beat = 500ms / if all.is_empty() { min(speed, teaching_speed) } else { speed }
      turn = Turn { part, number: index + 1, thread, start, beat }
      start = turn.whole().end()
      all.push(turn)
    }
  }

  all
}
