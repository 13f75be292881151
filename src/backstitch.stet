// Chooses the order of one color's backstitches. A thread follows a line of the chart to its end,
// and then goes on to another, until it can sew no backstitch that's within a jump.
// README.md's rules for lines are in `next_step`, and in `first_step` for the start of a thread.
import ./chart { Backstitches }
import ./grid { Hole, Segment, Stitch, Stroke }
import ./leftovers { Reuse, are_reused_as_asked, has_limits, next_thread }
import ./lines { Lines, Step }
import ./nearby { reaches }
import ./route { always_changes_hole, last_hole_after, starts_clear_of, stitches_from }
import ./thread { Limits, Thread, backstitch_length, jump_length }

const next_line_reach = 3  // The next line is the best of those this near, if there's a neat one.

fn can_sew(thread: Thread, step: Step) -> Bool { thread.length_to_add(step.stitch()) is not none }

// Returns the step if the thread can sew it, or else the flipped step if it can sew that.
fn fit_to(thread: Thread, step: Step) -> Step? {
  claim if result is some(fitted) { fitted.segment == step.segment and can_sew(thread, fitted) }

  if can_sew(thread, step) { return step }
  flipped = Step { ..step, is_flipped: true }
  if can_sew(thread, flipped) { flipped } else { none }
}

// What counts against a step, worst first. A later field only breaks a tie in the earlier ones.
data Flaws {
  // A thread joins a line in the middle only if it can't reach an end, so this outranks the rest.
  entry: Int,

  // The needle should come up one stitch ahead, which is the method that the video teaches.
  is_flipped: Bool,

  // The front looks like one line if each stitch meets the last, which is worth a longer jump.
  leaves_gap: Bool,

  // Of steps that look alike on the front, the one with the shortest jump takes the least thread.
  jump: Int,

  // What's still tied goes in reading order, by row and then by column.
  place: (Int, Int),
}

Flaws is Ordered

fn flaws_of(lines: Lines, last: Step, step: Step) -> Flaws {
  Flaws {
    entry: Int(lines.entry_of(step)),
    is_flipped: step.is_flipped,
    leaves_gap: step.behind() != last.ahead(),
    jump: jump_length(last.stitch(), step.stitch()),
    place: (step.behind().y, step.behind().x),
  }
}

// Returns the neatest step on any of the segments that the thread could sew after `last`.
fn neatest_step(lines: Lines, thread: Thread, last: Step, segments: [Segment]) -> Step? {
  claim if result is some(step) { segments.has(step.segment) and can_sew(thread, step) }

  var steps = List<Step>()
  for segment in segments {
    for heads_right in [true, false] {
      if fit_to(thread, Step { segment, heads_right }) is some(step) { steps.push(step) }
    }
  }

  steps.min_by(step => flaws_of(lines, last, step))
}

// Returns the step that's straight ahead on the chain, unless it's in the middle of a line.
fn step_along_chain(lines: Lines, last: Step) -> Step? {
  claim if result is some(step) { lines.unsewn.has(step.segment) }

  step = try lines.next_on_chain(last)
  if lines.entry_of(step) == :middle_of_line { none } else { step }
}

// Whether the step, if there is one, is still to be sewn and the thread can sew it.
spec fn is_possible(choice: Step?, lines: Lines, thread: Thread) -> Bool {
  if choice is some(step) { lines.unsewn.has(step.segment) and can_sew(thread, step) }
}

// A thread follows its line for as long as it can sew the next stitch.
fn follow_line(lines: Lines, thread: Thread, last: Step) -> Step? {
  claim is_possible(result, lines, thread)

  fit_to(thread, try lines.next_on_line(last))
}

// It also stays on its line if another end of it touches the last stitch. That happens where a loop
// closes, and behind a stitch that joined the line in the middle.
fn rejoin_line(lines: Lines, thread: Thread, last: Step) -> Step? {
  claim is_possible(result, lines, thread)

  touching = lines.segments_near(last.ahead(), 0) + lines.segments_near(last.behind(), 0)
  on_line = touching.filter(segment => lines.are_on_one_line(segment, last.segment))
  step = try neatest_step(lines, thread, last, on_line)
  if lines.entry_of(step) == :middle_of_line { none } else { step }
}

// A chain is worked like one line, as far as the rules for each of its lines allow.
fn follow_chain(lines: Lines, thread: Thread, last: Step) -> Step? {
  claim is_possible(result, lines, thread)

  fit_to(thread, try step_along_chain(lines, last))
}

// A thread isn't ended while it could go on to another backstitch. The search widens until it finds
// an end that can be sewn the right way round, so it settles for less only if none is in reach.
fn jump_to_any_line(lines: Lines, thread: Thread, last: Step) -> Step? {
  claim is_possible(result, lines, thread)

  var best: Step? = none
  for reach in reaches(thread, next_line_reach, thread.limits.jump) {
    best = neatest_step(lines, thread, last, lines.segments_near(last.stitch().down(), reach))
    if best is some(step) and not step.is_flipped and lines.entry_of(step) == :end_of_chain {
      break
    }
  }

  best
}

// Returns the step to take after `last`, by the first rule that gives one. Returns none if the
// thread can sew no more backstitches.
fn next_step(lines: Lines, thread: Thread, last: Step) -> Step? {
  claim is_possible(result, lines, thread)

  follow_line(lines, thread, last)
    else rejoin_line(lines, thread, last)
    else follow_chain(lines, thread, last)
    else jump_to_any_line(lines, thread, last)
}

// Returns the step along this segment that heads into the rest of the work. The segment is the
// first of what's left of its line.
fn heading_inward(lines: Lines, segment: Segment) -> Step {
  claim result.segment == segment

  rightward = Step { segment, heads_right: true }
  leftward = rightward.turned_round()

  // Its own line comes first, and then its chain. A chain includes the line, and a step with no
  // reason to head left heads right, so these two questions settle it.
  if lines.next_on_line(rightward) is not none { return rightward }
  if lines.next_on_chain(leftward) is not none { leftward } else { rightward }
}

// A start goes back to the line that the last one was on, if any of it is unsewn. It carries on
// from the last stitch if it can.
fn return_to_line(edit lines: Lines, last: Step) -> Step? {
  claim if result is some(step) { lines.unsewn.has(step.segment) }

  rest = try lines.first_unsewn_on_line(last.segment)
  lines.next_on_line(last) else heading_inward(lines, rest)
}

// Returns the first step of a newly cut thread or a leftover. It goes back to the last one's line,
// or else on along its chain, or else to `earliest`, the chart's first unsewn segment.
fn first_step(edit lines: Lines, last: Step?, earliest: Segment, last_hole: Hole?) -> Step {
  claim lines.unsewn.has(result.segment) or result.segment == earliest
  claim last_hole != result.stitch().up()

  step = if last is some(before) {
    return_to_line(edit lines, before)
      else step_along_chain(lines, before)
      else heading_inward(lines, earliest)
  } else {
    heading_inward(lines, earliest)
  }

  // The needle can't come up where the last thread went down.
  Step { ..step, is_flipped: last_hole == step.ahead() }
}

pub spec fn times_sewn(stroke: Stroke, stitches: [Stitch]) -> Int {
  stitches.count(stitch => stitch.stroke == stroke)
}

spec fn is_among(stroke: Stroke, segments: Set<Segment>) -> Bool {
  stroke is :backstitch(segment) and segments.has(segment)
}

// Whether the stitches are one backstitch on each segment that's no longer unsewn, and no others.
spec fn is_progress(stitches: [Stitch], was_unsewn: Set<Segment>, unsewn: Set<Segment>) -> Bool {
  (every segment in unsewn { was_unsewn.has(segment) }) and every stroke: Stroke {
    times_sewn(stroke, stitches)
      == if is_among(stroke, was_unsewn) and not is_among(stroke, unsewn) { 1 } else { 0 }
  }
}

// Whether the stitches are one backstitch on each of the segments, and no others.
pub spec fn sews_exactly(stitches: [Stitch], segments: Backstitches) -> Bool {
  every stroke: Stroke {
    times_sewn(stroke, stitches)
      == if stroke is :backstitch(segment) and segments.has(segment) { 1 } else { 0 }
  }
}

// Returns the thread once it's sewn from this step on, and the step that it ends with.
fn plan_thread(edit lines: Lines, unused: Thread, first: Step) -> (Thread, Step) {
  proved require unused.stitches.size == 0, backstitch_length(first.segment) <= unused.limits.length
  proved require lines.unsewn.has(first.segment)
  claim result.0.limits == unused.limits and result.0.leftover == unused.leftover
  claim result.0.stitches.first() == first.stitch()
  claim is_progress(result.0.stitches, old lines.unsewn, lines.unsewn)
  claim lines.unsewn.size < old lines.unsewn.size

  var thread = copy unused, step = first
  loop {
    invariant lines.unsewn.has(step.segment) and can_sew(thread, step)
    invariant is_progress(thread.stitches, old lines.unsewn, lines.unsewn)
    invariant lines.unsewn.size <= old lines.unsewn.size
    decreases lines.unsewn.size

    thread.add(step.stitch())
    lines.mark_sewn(step.segment)
    step = next_step(lines, thread, step) else return (thread, step)
  }
}

// Returns the threads that backstitch these segments, in the order that they're used. `last_hole`
// is where the needle went down before them.
pub fn threads_for(
  segments: Backstitches,
  limits: Limits,
  last_hole: Hole? = none,
  reuse: Reuse? = none,
) -> List<Thread> {
  proved require every segment, _ in segments { backstitch_length(segment) <= limits.length }
  claim always_changes_hole(stitches_from(result))
  claim starts_clear_of(last_hole, stitches_from(result))
  claim are_reused_as_asked(result, reuse)
  claim every thread in result {
    has_limits(thread, limits, reuse) and thread.stitches.size > 0
  }

  claim sews_exactly(stitches_from(result), segments)

  var lines = Lines(segments), threads = List<Thread>(), last: Step? = none
  spec given = lines.unsewn
  for earliest, _ in segments {
    invariant every segment in lines.unsewn { _rest.has(segment) }
    invariant is_progress(stitches_from(threads), given, lines.unsewn)
    invariant always_changes_hole(stitches_from(threads))
    invariant starts_clear_of(last_hole, stitches_from(threads))

    spec unsewn_before = lines.unsewn
    while lines.unsewn.has(earliest) {
      invariant every segment in lines.unsewn { unsewn_before.has(segment) }
      invariant is_progress(stitches_from(threads), given, lines.unsewn)
      invariant always_changes_hole(stitches_from(threads))
      invariant starts_clear_of(last_hole, stitches_from(threads))
      decreases lines.unsewn.size

      first = first_step(edit lines, last, earliest, last_hole_after(threads, last_hole))
      unused = next_thread(threads, backstitch_length(first.segment), limits, reuse)
      (thread, ending) = plan_thread(edit lines, unused, first)
      threads.push(thread)
      last = ending
    }
  }

  threads
}
