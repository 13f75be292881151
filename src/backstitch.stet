// Chooses the order of one color's backstitches. A thread follows a line of the chart to its end,
// and then goes on to another, until it can sew no backstitch that's within a jump.
import ./chart { Backstitches }
import ./grid { Hole, Segment, Stitch, Stroke }
import ./leftovers { Reuse, are_reused_as_asked, has_limits, next_thread }
import ./nearby { Reach, Window, reaches }
import ./route { always_changes_hole, last_hole_after, starts_clear_of, stitches_from }
import ./thread { Limits, Thread, backstitch_length, jump_length }

const next_line_reach = 3  // The next line is the best of those this near, if there's a neat one.

// One stitch's way along a line. The needle comes up at the hole ahead and goes down at the one
// behind, unless the step is flipped.
data Step { segment: Segment, heads_right: Bool, is_flipped: Bool = false }

fn Step.ahead(self) -> Hole {
  if @heads_right { @segment.right } else { @segment.left }
}

fn Step.behind(self) -> Hole {
  if @heads_right { @segment.left } else { @segment.right }
}

fn Step.stitch(self) -> Stitch {
  Stitch { stroke: :backstitch(@segment), is_rightward: @heads_right == @is_flipped }
}

// The segments are in the chart's order, so those that follow each other on a line are neighbors.
data Lines {
  segments: read Backstitches,
  by_hole: Map<Hole, List<Segment>>,
  sewn_up_to: Map<Int, Size>,  // For each line, a position that none of it is unsewn before.
}

fn Lines.new(segments: Backstitches) -> Lines {
  var by_hole = Map<Hole, List<Segment>>(), sewn_up_to = Map<Int, Size>()
  for position in 0..segments.size {
    (segment, line) = (segments.key_at(position), segments.value_at(position))
    if not sewn_up_to.has(line) { sewn_up_to[line] = position }
    by_hole.get_or_insert(segment.left, []).push(segment)
    by_hole.get_or_insert(segment.right, []).push(segment)
  }

  Lines { segments, by_hole, sewn_up_to }
}

// Returns the first unsewn segment on this one's line. It searches on from where it last stopped,
// since many threads may come back to one long line.
fn Lines.first_unsewn(edit self, on_line: Segment, unsewn: Set<Segment>) -> Segment? {
  claim if result is some(segment) { unsewn.has(segment) }

  line = try @segments.get(on_line)
  edit position = try @sewn_up_to.get(line)
  while position < @segments.size and @segments.value_at(position) == line {
    segment = @segments.key_at(position)
    if unsewn.has(segment) { return segment }
    position += 1
  }

  none
}

// A long outline is often written as a chain of lines, each of which meets the one before it. The
// rules are about lines, and a chain is followed only as far as they allow.
type Along = line | chain

// Returns the step that carries on from this end of the segment, if there's an unsewn one.
fn Lines.step_beyond(
  self,
  segment: Segment,
  end: Hole,
  along: Along,
  unsewn: Set<Segment>,
) -> Step? {
  claim if result is some(step) { unsewn.has(step.segment) }

  position = try @segments.position(segment)
  for index in [position + 1, position - 1] {
    if not 0 <= index < @segments.size { continue }
    if along == :line and @segments.value_at(index) != @segments.value_at(position) { continue }
    next = @segments.key_at(index)
    if unsewn.has(next) and (next.left == end or next.right == end) {
      return Step { segment: next, heads_right: next.left == end }
    }
  }

  none
}

// Whether the step leaves none of its line, or of its chain, unsewn just behind it.
fn Lines.starts_at_end(self, step: Step, along: Along, unsewn: Set<Segment>) -> Bool {
  @step_beyond(step.segment, step.behind(), along, unsewn) is none
}

// Returns the step that carries straight on from the last. It enters another line only at an end.
fn Lines.step_after(self, last: Step, along: Along, unsewn: Set<Segment>) -> Step? {
  claim if result is some(step) { unsewn.has(step.segment) }

  step = try @step_beyond(last.segment, last.ahead(), along, unsewn)
  if along == :line or @starts_at_end(step, :line, unsewn) { step } else { none }
}

// Returns the unsewn segments that have an end within `reach` columns and rows of the hole.
fn Lines.segments_near(self, hole: Hole, reach: Reach, unsewn: Set<Segment>) -> List<Segment> {
  claim every segment in result { unsewn.has(segment) }

  window = Window.around(hole, reach)
  window.search(
    unsewn,
    is_inside: segment => window.has(segment.left) or window.has(segment.right),
    offer_all_at: (end, offer) => {
      segments = @by_hole.get(end) else return
      for segment in segments { offer(segment) }
    },
  )
}

fn can_sew(thread: Thread, step: Step) -> Bool { thread.length_to_add(step.stitch()) is not none }

// Returns the step if the thread can sew it, or else the flipped step if it can sew that.
fn fit_to(thread: Thread, step: Step) -> Step? {
  claim if result is some(fitted) { fitted.segment == step.segment and can_sew(thread, fitted) }

  if can_sew(thread, step) { return step }
  flipped = Step { ..step, is_flipped: true }
  if can_sew(thread, flipped) { flipped } else { none }
}

// Returns the neatest step on any of the segments that the thread could sew after `last`.
fn Lines.best_step(
  self,
  thread: Thread,
  last: Step,
  segments: [Segment],
  unsewn: Set<Segment>,
) -> Step? {
  claim if result is some(step) { segments.has(step.segment) and can_sew(thread, step) }

  var steps = List<Step>()
  for segment in segments {
    for heads_right in [true, false] {
      if fit_to(thread, Step { segment, heads_right }) is some(step) { steps.push(step) }
    }
  }

  steps.min_by(step => {
    splits_line = not @starts_at_end(step, :line, unsewn)
    splits_chain = not @starts_at_end(step, :chain, unsewn)
    leaves_gap = step.behind() != last.ahead()
    jump = jump_length(last.stitch(), step.stitch())
    (splits_line, splits_chain, step.is_flipped, leaves_gap, jump, step.behind().y, step.behind().x)
  })
}

// Returns the step to take after `last`, or none if the thread can sew no more backstitches.
fn Lines.next_step(self, thread: Thread, last: Step, unsewn: Set<Segment>) -> Step? {
  claim if result is some(step) { unsewn.has(step.segment) and can_sew(thread, step) }

  if @step_after(last, :line, unsewn) is some(onward) and fit_to(thread, onward) is some(step) {
    return step
  }

  // The line may also go on behind a stitch that joined it in the middle, or round a closed loop.
  adjoining = @segments_near(last.ahead(), 0, unsewn) + @segments_near(last.behind(), 0, unsewn)
  on_line = adjoining.filter(segment => @segments.get(segment) == @segments.get(last.segment))
  if @best_step(thread, last, on_line, unsewn) is some(step)
      and @starts_at_end(step, :line, unsewn) {
    return step
  }

  if @step_after(last, :chain, unsewn) is some(onward) and fit_to(thread, onward) is some(step) {
    return step
  }

  var best: Step? = none
  for reach in reaches(thread, next_line_reach, thread.limits.jump) {
    segments = @segments_near(last.stitch().down(), reach, unsewn)
    best = @best_step(thread, last, segments, unsewn)
    if best is some(step) and not step.is_flipped and @starts_at_end(step, :chain, unsewn) { break }
  }

  best
}

// Returns a step that begins on this segment, which is the first of what's left of its line.
fn Lines.step_from(self, segment: Segment, unsewn: Set<Segment>) -> Step {
  claim result.segment == segment

  goes_on_right = @step_beyond(segment, segment.right, :line, unsewn) is not none
  goes_on_left = @step_beyond(segment, segment.left, :chain, unsewn) is not none
  Step { segment, heads_right: goes_on_right or not goes_on_left }
}

// Returns the step that a new thread takes up the last one's work with. It leaves that thread's
// line for the next in its chain only once all of it is sewn.
fn Lines.step_to_resume(edit self, last: Step, unsewn: Set<Segment>) -> Step? {
  claim if result is some(step) { unsewn.has(step.segment) }

  rest = @first_unsewn(last.segment, unsewn) else return @step_after(last, :chain, unsewn)
  @step_after(last, :line, unsewn) else @step_from(rest, unsewn)
}

// Returns a new thread's first step, which doesn't come up where the last thread went down. It
// takes up that thread's work if it can, and otherwise begins a line at `start`.
fn Lines.first_step(
  edit self,
  last: Step?,
  start: Segment,
  last_hole: Hole?,
  unsewn: Set<Segment>,
) -> Step {
  claim unsewn.has(result.segment) or result.segment == start
  claim last_hole != result.stitch().up()

  resumed = if last is some(before) { @step_to_resume(before, unsewn) } else { none }
  step = resumed else @step_from(start, unsewn)
  Step { ..step, is_flipped: last_hole == step.ahead() }
}

pub spec fn times_sewn(stroke: Stroke, stitches: [Stitch]) -> Int {
  stitches.count(stitch => stitch.stroke == stroke)
}

spec fn is_among(stroke: Stroke, segments: Set<Segment>) -> Bool {
  stroke is :backstitch(segment) and segments.has(segment)
}

// Whether the stitches are one backstitch on each segment that's no longer unsewn, and no others.
spec fn is_progress(stitches: [Stitch], was_unsewn: Set<Segment>, unsewn: Set<Segment>) -> Bool {
  (every segment in unsewn { was_unsewn.has(segment) }) and every stroke: Stroke {
    times_sewn(stroke, stitches)
      == if is_among(stroke, was_unsewn) and not is_among(stroke, unsewn) { 1 } else { 0 }
  }
}

// Whether the stitches are one backstitch on each of the segments, and no others.
pub spec fn sews_exactly(stitches: [Stitch], segments: Backstitches) -> Bool {
  every stroke: Stroke {
    times_sewn(stroke, stitches)
      == if stroke is :backstitch(segment) and segments.has(segment) { 1 } else { 0 }
  }
}

// Returns the thread once it's sewn from this step on, and the step that it ends with.
fn Lines.plan_thread(
  self,
  unused: Thread,
  first: Step,
  edit unsewn: Set<Segment>,
) -> (Thread, Step) {
  proved require unused.stitches.size == 0, backstitch_length(first.segment) <= unused.limits.length
  proved require unsewn.has(first.segment)
  claim result.0.limits == unused.limits and result.0.leftover == unused.leftover
  claim result.0.stitches.first() == first.stitch()
  claim is_progress(result.0.stitches, old unsewn, unsewn) and unsewn.size < old unsewn.size

  var thread = copy unused, step = first
  loop {
    decreases unsewn.size

    thread.add(step.stitch())
    unsewn.swap_remove(step.segment)
    step = @next_step(thread, step, unsewn) else return (thread, step)
  }
}

// Returns the threads that backstitch these segments, in the order that they're used. `last_hole`
// is where the needle went down before them.
pub fn threads_for(
  segments: Backstitches,
  limits: Limits,
  last_hole: Hole? = none,
  reuse: Reuse? = none,
) -> List<Thread> {
  proved require every segment, _ in segments { backstitch_length(segment) <= limits.length }
  claim always_changes_hole(stitches_from(result))
  claim starts_clear_of(last_hole, stitches_from(result))
  claim are_reused_as_asked(result, reuse)
  claim every thread in result {
    has_limits(thread, limits, reuse) and thread.stitches.size > 0
  }

  claim sews_exactly(stitches_from(result), segments)

  var lines = Lines(segments)
  var unsewn = Set.of(segments.keys()), threads = List<Thread>(), last: Step? = none
  spec given = unsewn
  for start, _ in segments {
    invariant every segment in unsewn { _rest.has(segment) }
    invariant is_progress(stitches_from(threads), given, unsewn)
    invariant always_changes_hole(stitches_from(threads))
    invariant starts_clear_of(last_hole, stitches_from(threads))

    spec unsewn_before = unsewn
    while unsewn.has(start) {
      invariant every segment in unsewn { unsewn_before.has(segment) }
      invariant is_progress(stitches_from(threads), given, unsewn)
      invariant always_changes_hole(stitches_from(threads))
      invariant starts_clear_of(last_hole, stitches_from(threads))
      decreases unsewn.size

      first = lines.first_step(last, start, last_hole_after(threads, last_hole), unsewn)
      unused = next_thread(threads, backstitch_length(first.segment), limits, reuse)
      (thread, ending) = lines.plan_thread(unused, first, edit unsewn)
      threads.push(thread)
      last = ending
    }
  }

  threads
}
