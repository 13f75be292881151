// When each thread is sewn. A thread's time is a run of equal beats, which alternate between the
// sides: its first tail on the back, a stitch on the front, a jump, and so on to its last tail.
import ./plan { FlossPlan, Plan }
import ./thread { Thread, count_newly_cut }

pub type Speed = Int where 1 <= it <= 10_000  // Stitches a second.

// The first thread of each kind teaches its method, so it's sewn no faster than this.
const teaching_speed = 2

const opening_pause = 1s
const beats_between_threads = 8

pub data Span { start: Duration, length: Duration }

pub fn Span.end(self) -> Duration { @start + @length }

// One thread's turn. `number` counts its color's newly cut threads from 1, with those for crosses
// first. A leftover has the number of the thread that it's the rest of.
pub data Turn {
  part: read FlossPlan,
  number: Int,
  threads_to_cut: Int,  // The color's, so that each caption doesn't count them again.
  is_backstitch: Bool,
  thread: read Thread,
  start: Duration,
  beat: Duration,
}

fn Turn.beat_at(self, index: Int) -> Span { Span { start: @start + @beat * index, length: @beat } }

pub fn Turn.first_tail(self) -> Span { @beat_at(0) }

pub fn Turn.stitch(self, index: Int) -> Span { @beat_at(2 * index + 1) }

// The jump after a stitch, or the last tail after the last one.
pub fn Turn.after_stitch(self, index: Int) -> Span { @beat_at(2 * index + 2) }

// From the first tail to the last.
pub fn Turn.sewing(self) -> Span {
  Span { start: @start, length: @beat * (2 * @thread.stitches.size + 1) }
}

// The sewing, and then the pause for threading the needle again.
pub fn Turn.whole(self) -> Span {
  Span { start: @start, length: @sewing().length + @beat * beats_between_threads }
}

// Whether the turn is "of" as many threads as the thread count has, and is numbered as one of them.
spec fn is_numbered_as_counted(turn: Turn) -> Bool {
  turn.threads_to_cut == turn.part.threads_to_cut() and 1 <= turn.number <= turn.threads_to_cut
}

pub fn turns(plan: Plan, speed: Speed) -> List<Turn> {
  claim every turn in result { is_numbered_as_counted(turn) }

  var all = List<Turn>(), start = opening_pause
  for is_backstitch in [false, true] {
    teaching_turn = all.size
    for part in plan.flosses {
      threads = if is_backstitch { part.backstitch_threads[..] } else { part.cross_threads[..] }
      threads_to_cut = part.threads_to_cut()
      var number = if is_backstitch { count_newly_cut(part.cross_threads) } else { 0 }
      spec earlier = number
      for index, thread in threads {
        invariant every turn in all { is_numbered_as_counted(turn) }
        invariant number == earlier + count_newly_cut(threads[..index])

        if thread.is_newly_cut() { number += 1 }
        beat = 500ms / if all.size == teaching_turn { min(speed, teaching_speed) } else { speed }
        turn = Turn { part, number, threads_to_cut, is_backstitch, thread, start, beat }
        start = turn.whole().end()
        all.push(turn)
      }
    }
  }

  all
}
